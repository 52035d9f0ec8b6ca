// What has to be put right before the plates are made.
import icons { Icon }
import ./badges { ItemMarks }
import ./desk
import ./problems { Problem, towns_with_holes }
import ./session
import ./wording { piece_name, towns_in_words }

pub view FlagList() {
  <section id="flags" aria-labelledby="flags-title" tabindex="-1">
    <h2 id="flags-title">"Flags"</h2>
    if desk.problems.is_empty() {
      <p class="all-clear">
        <Icon name={icons.circle_check}/>"Nothing is missing, repeated or cut short."
      </p>
    }
    <ul class="notes">
      for problem in desk.problems key (problem.item, problem.fault) {
        <ProblemNote problem={problem}/>
      }
      for index, page in desk.plan.pages key page.id {
        towns = towns_with_holes(page)
        if towns.is_empty() { continue }
        <li class="note hole">
          <p>"Page {index + 1} has empty space in {towns_in_words(desk.plan, towns)}."</p>
        </li>
      }
    </ul>
  </section>
}

view ProblemNote(problem: Problem) {
  item = desk.plan.items.get(problem.item) else return

  <li class="note problem">
    <h3>{item.title}</h3>
    <ItemMarks item={problem.item}/>
    <p>{problem.in_words(desk.plan)}</p>
    <div class="row">
      if problem.wanted_piece() is some(piece) {
        <button
          class="small"
          aria-label="Find a slot for {piece_name(desk.plan, piece)}"
          on.click={session.pick_up(:piece(piece))}
        >
          "Find a slot"
        </button>
      }
      if desk.plan.first_spot_of(problem.item, problem.towns) is not none {
        <button
          class="small"
          aria-label="Show {item.title}"
          on.click={session.trace(problem.item, problem.towns)}
        >
          "Show"
        </button>
      }
      <button
        class="small ghost"
        aria-label="Edit flagged {item.title}"
        on.click={session.open(:item(problem.item))}
      >
        "Edit"
      </button>
    </div>
  </li>
}
