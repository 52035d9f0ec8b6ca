// Small parts that several dialogs share.
import icons { Icon }
import widgets/dialog
import ./badges { TownBadge }
import ./desk
import ./session
import ./towns { Town, all_towns }

pub view Editor(title: Str, subtitle: Str = "", is_wide: Bool = false, children: view()) {
  <dialog.Dialog aria-label={title} class="editor" class.roomy={is_wide} on.close={session.close()}>
    <header>
      <hgroup>
        <h2>{title}</h2>
        if not subtitle.is_empty() { <p>{subtitle}</p> }
      </hgroup>
      <button class="ghost icon" aria-label="Close" on.click={session.close()}>
        <Icon name={icons.x}/>
      </button>
    </header>
    children()
  </dialog.Dialog>
}

pub view TownPicker(legend: Str, edit towns: List<Town>) {
  fn set(town: Town, is_chosen: Bool) {
    @towns = all_towns.filter(other => if other == town { is_chosen } else { @towns.has(other) })
  }

  <fieldset class="choices">
    <legend>{legend}</legend>
    for town in all_towns {
      <label>
        <input type="checkbox" checked={@towns.has(town)} on.change={set(town, checked)}/>
        <TownBadge town={town}/>
        {desk.plan.town_names[town]}
      </label>
    }
    if @towns == all_towns {
      <button type="button" class="link" on.click={@towns = []}>"None"</button>
    } else {
      <button type="button" class="link" on.click={@towns = all_towns}>"All"</button>
    }
  </fieldset>
}
