// All of the issue's stories, ads and fillers.
import icons { Icon }
import text_search
import ./badges { ItemMarks, TownBadges }
import ./desk
import ./import_preview { ImportButton }
import ./items { Item, Kind }
import ./names { compared_form }
import ./session
import ./towns { all_towns }

pub view Tray() {
  var query = ""

  live wanted = text_search.fold(compared_form(@query))
  live matching = desk.plan.items
    .map((id, item) => (id, item))
    .filter(((_, item)) => text_search.contains(compared_form(item.title), @wanted))

  <section aria-labelledby="items-title">
    <header class="row">
      <h2 id="items-title">"Stories and ads"</h2>
      <button class="small end" aria-label="New item" on.click={session.open(:new_item)}>
        <Icon name={icons.plus}/>"New"
      </button>
    </header>
    <ImportButton/>
    if desk.plan.items.is_empty() {
      <p class="hint">"There are none yet. Add a story or an ad, and say which towns it's for."</p>
    } else {
      <input type="search" aria-label="Find an item" placeholder="Find" value={edit @query}/>
      if @matching.is_empty() { <p class="hint">"Nothing has that in its name."</p> }
    }
    for kind in Kind.all {
      alike = @matching.filter(((_, item)) => item.kind == kind)
      if alike.is_empty() { continue }
      <h3>{kind.plural}<small>" {alike.size}"</small></h3>
      <ul class="items" tabindex="-1">
        for (id, item) in alike key id { <ItemRow id={id} item={item}/> }
      </ul>
    }
  </section>
}

view ItemRow(id: Int, item: Item) {
  live has_flag = desk.problems.any(problem => problem.item == id)

  <li class.flagged={@has_flag}>
    <button
      class="plain item-title"
      aria-pressed={session.traced == id}
      on.click={
        if session.traced == id {
          session.clear_hand_and_marks()
        } else {
          session.trace(id, item.towns)
        }
      }
    >
      {item.title}
      if @has_flag {
        <span role="img" aria-label="flagged"><Icon name={icons.flag}/></span>
      }
      <ItemMarks item={id}/>
    </button>
    if item.kind != :filler and item.towns != all_towns { <TownBadges towns={item.towns}/> }
    <button
      class="ghost icon small"
      aria-label="Edit {item.title}"
      on.click={session.open(:item(id))}
    >
      <Icon name={icons.pencil}/>
    </button>
  </li>
}
