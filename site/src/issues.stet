// Starting another issue, and keeping one in a file.
import browser
import widgets/dialog
import widgets/toasts
import ./copies { read_copy, write_copy }
import ./desk
import ./plan { Plan }
import ./sample { sample_plan }

pub fn download() {
  Files.download(File([write_copy(desk.plan)], "page-plan.json"))
}

pub action start_blank() {
  skip if running

  if await may_replace("Start an empty issue?", "Start") { desk.replace_plan(emptied(desk.plan)) }
}

pub action load_sample() {
  skip if running

  if await may_replace("Load the sample issue?", "Load") { desk.replace_plan(sample_plan()) }
}

pub action open_file(file: File) {
  skip if running

  match read_copy((await Files.read_text(file)) else "") {
    :plan(plan) => if await may_replace("Open “{plan.title}”?", "Open") { desk.replace_plan(plan) }
    :not_a_plan =>
      toasts.show("That file isn't a plan from Common Pages, so nothing has changed.", kind: :error)
    :refused(objection) => toasts.show(
      "That file wasn't opened, so nothing has changed. {objection.in_words()}",
      kind: :error,
    )
  }
}

fn may_replace(question: Str, accept: Str) -> Bool {
  detail = "It replaces the plan in every tab, so save a copy first if you'll need it. Undo can bring it back only until you close or reload this tab, or change the plan in another."
  await dialog.confirm(question, detail: detail, accept: accept)
}

// The same paper and pages, with no stories or ads.
fn emptied(plan: Plan) -> Plan {
  var next = Plan(plan.title, plan.town_names)
  for page in plan.pages { next.add_page(page.section, page.layout, page.is_color) }

  next
}
