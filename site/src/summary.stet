// The figures at the top of the page.
import ./desk
import ./towns { town_count }
import ./versions { plates_per_version }
import ./wording { towns_in_words }

pub view Summary() {
  live page_count = desk.plan.pages.size
  live least_plates = desk.plan.pages.sum(plates_per_version)

  <dl class="summary">
    <div id="plates-figure">
      <dt>"Plates to make"</dt>
      <dd>{desk.cost.plates}</dd>
      <dd>"{@least_plates} if all were shared, {@least_plates * town_count} if none"</dd>
    </div>
    <div id="common-figure">
      <dt>"Pages in common"</dt>
      <dd>"{@page_count - desk.cost.local_pages} of {@page_count}"</dd>
      <dd>"The same in all five towns"</dd>
    </div>
    <div id="flags-figure" class.flagged={not desk.problems.is_empty()}>
      <dt>"Flags"</dt>
      <dd>{desk.problems.size}</dd>
      <dd>
        if desk.flags.is_empty() {
          "No mistakes found"
        } else {
          "In {towns_in_words(desk.plan, desk.flags.map(flag => flag.town))}"
        }
      </dd>
    </div>
  </dl>

  // On a phone, these sections come after the pages.
  <nav class="jumps" aria-label="Sections">
    <a href="#flags">"Flags"</a>
    <a href="#suggestions">"Suggestions"</a>
    <a href="#waiting">"Stories and ads"</a>
  </nav>
}
