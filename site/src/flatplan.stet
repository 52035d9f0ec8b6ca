// Every page of the issue, side by side.
import icons { Icon }
import extra/sortable { Sortable }
import ./badges { TownBadge, TownBadges }
import ./desk
import ./pages { Page }
import ./plan { Spot }
import ./session
import ./sharing_map { SharingMap }
import ./slot_view { SlotView }
import ./towns { all_towns }
import ./versions { plates_for, versions_of }
import ./wording { towns_in_words }

pub view Flatplan() {
  <SharingMap/>
  <EditionPicker/>
  <PagesIntro/>
  <Sortable
    class="pages"
    label="Pages"
    items={desk.plan.pages}
    id={page => page.id}
    name={page => "{page.section} page"}
    flow={:across}
    by_handle_only
    on.move={desk.change(plan => plan.move_page(value.from.index, value.to.index))}
  >
    view row(page) {
      if desk.plan.pages.find_where(other => other.id == page.id) is some(index) {
        <PageCard index={index} page={page}/>
      }
    }
  </Sortable>
}

view PagesIntro() {
  live towns = towns_in_words(desk.plan, session.shown_towns)

  fn add_page() {
    desk.change(plan => plan.add_page("News", :lead_left, is_color: false))
    Window.scroll_into_view("page-{desk.plan.pages.size - 1}")
  }

  <div class="pages-intro">
    <p class="hint">
      "Click a slot to fill it, or drag it onto another to swap them in {@towns}. "
      <mark>"Yellow slots"</mark>" differ."
    </p>
    <button class="small" on.click={add_page()}><Icon name={icons.plus}/>"Add a page"</button>
  </div>
}

view EditionPicker() {
  <div class="editions" role="group" aria-label="Edition to show">
    <button aria-pressed={session.edition is none} on.click={session.show_edition(none)}>
      "All editions"
    </button>
    for town in all_towns {
      <button aria-pressed={session.edition == town} on.click={session.show_edition(town)}>
        <TownBadge town={town}/>
        {desk.plan.town_names[town]}
      </button>
    }
  </div>
}

view PageCard(index: Size, page: Page) {
  live versions = versions_of(desk.plan, page)

  <article id="page-{index}" class="page" aria-label="Page {index + 1}">
    <header>
      <h3><span class="folio">{index + 1}</span>" {page.section}"</h3>
      <Inks is_color={page.is_color}/>
      <button
        class="ghost icon small"
        aria-label="Versions and setup of page {index + 1}"
        data-tip="Versions and setup"
        on.click={session.open(:page(index))}
      >
        <Icon name={icons.layers}/>
      </button>
    </header>
    <div class="sheet">
      for slot, frame in page.layout.frames() key slot {
        <SlotView spot={Spot { page: index, slot }} slot={page.slots[slot]} frame={frame}/>
      }
    </div>
    <footer>
      <span class="versions">
        for towns in @versions key towns[0] { <TownBadges towns={towns}/> }
      </span>
      <span class="plate-count">{plates_for(desk.plan, page).with_noun("plate", "plates")}</span>
    </footer>
  </article>
}

pub view Inks(is_color: Bool) {
  live label = if is_color { "Color" } else { "Black only" }

  <span class="inks" class.color={is_color} role="img" aria-label={@label} data-tip={@label}></span>
}
