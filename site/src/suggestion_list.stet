// The suggested swaps, and what each would save.
import icons { Icon }
import widgets/toasts
import ./desk
import ./gathering { gather_all, suggestions_for }
import ./losses { ads_losing_color }
import ./plan { Plan }
import ./session
import ./swaps { Suggestion, Swap }
import ./versions { Cost, cost_of }
import ./wording { contents_in_words, listed, spot_name }

pub view SuggestionList() {
  live suggestions = suggestions_for(desk.plan)

  <section id="suggestions" aria-labelledby="suggestions-title" tabindex="-1">
    <header class="row">
      <h2 id="suggestions-title">"Suggestions"</h2>
      if @suggestions.size > 1 {
        <button class="small primary end" on.click={adopt(gather_all(desk.plan))}>
          <Icon name={icons.combine}/>"Gather all"
        </button>
      }
    </header>
    if @suggestions.is_empty() {
      <p class="hint">
        "No swap was found that would save a plate or a local page. Swaps are between unpinned slots of the same size."
      </p>
    }
    <ul class="notes">
      for index, suggestion in @suggestions key index {
        <SuggestionNote number={index + 1} suggestion={suggestion}/>
      }
    </ul>
  </section>
}

view SuggestionNote(number: Int, suggestion: Suggestion) {
  live spots = suggestion.swaps.flat_map(swap => [swap.from, swap.to])

  // The next suggestion takes this one's place, so a double click mustn't count twice.
  fn apply(click_count: Int) {
    if click_count <= 1 { adopt(suggestion.after) }
  }

  <li class="note suggestion">
    <h3>{saving_in_words(desk.cost, suggestion.cost)}</h3>
    for swap in suggestion.swaps key swap.from { <SwapLine swap={swap}/> }
    if color_warning(desk.plan, suggestion.after) is some(warning) {
      <p class="caution">{warning}</p>
    }
    <div class="row">
      <button
        class="small"
        aria-label="Apply suggestion {number}"
        on.click={apply(event.click_count)}
      >
        "Apply"
      </button>
      <button
        class="small ghost"
        aria-label="Show suggestion {number}"
        on.click={session.point_out(@spots)}
      >
        "Show"
      </button>
    </div>
  </li>
}

view SwapLine(swap: Swap) {
  plan = desk.plan

  if not plan.has_spot(swap.from) or not plan.has_spot(swap.to) { return }

  <div class="swap">
    <p>{contents_in_words(plan, swap.from)}<small>{spot_name(plan, swap.from)}</small></p>
    <span role="img" aria-label="swaps with"><Icon name={icons.arrow_left_right}/></span>
    <p>{contents_in_words(plan, swap.to)}<small>{spot_name(plan, swap.to)}</small></p>
  </div>
}

fn adopt(gathered: Plan) {
  saving = saving_in_words(desk.cost, cost_of(gathered))
  warning = color_warning(desk.plan, gathered)
  desk.replace_plan(gathered)
  toasts.show("Gathered: {saving}.", kind: :success)
  if warning is some(text) { toasts.show(text, kind: :warning, duration: 12s) }
}

fn color_warning(before: Plan, after: Plan) -> Text? {
  names = ads_losing_color(before, after).filter_map(id => before.items.get(id)?.title)
  if names.is_empty() { none } else { "This takes {listed(names)} from color to black only." }
}

fn saving_in_words(before: Cost, after: Cost) -> Text {
  (plates, pages) = (before.plates - after.plates, before.local_pages - after.local_pages)
  var gains = List<Text>()
  if plates > 0 { gains.push(plates.with_noun("plate fewer", "plates fewer")) }
  if pages > 0 {
    gains.push(pages.with_noun("more page in common", "more pages in common"))
  }

  listed(gains)
}
