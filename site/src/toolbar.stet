// The bar along the top of the page.
import icons { Icon }
import uploads
import widgets/menus { Menu, MenuItem }
import ./desk
import ./issues
import ./session

pub view Toolbar() {
  <header class="masthead">
    <span class="brand">"Common Pages"</span>
    <h1>{desk.plan.title}</h1>
    <div class="tools">
      <button
        class="ghost icon"
        aria-label="Undo"
        data-tip="Undo"
        disabled={not desk.can_undo}
        on.click={desk.undo_change()}
      >
        <Icon name={icons.undo_2}/>
      </button>
      <button
        class="ghost icon"
        aria-label="Redo"
        data-tip="Redo"
        disabled={not desk.can_redo}
        on.click={desk.redo_change()}
      >
        <Icon name={icons.redo_2}/>
      </button>
      <uploads.FileButton
        class="ghost icon"
        aria-label="Open a saved copy"
        data-tip="Open a saved copy"
        accept=".json"
        multiple={false}
        on.files={for file in value { issues.open_file(file) }}
      >
        <Icon name={icons.folder_open}/>
      </uploads.FileButton>
      <button
        class="ghost icon"
        aria-label="How it works"
        data-tip="How it works"
        on.click={session.open(:help)}
      >
        <Icon name={icons.info}/>
      </button>
      <IssueMenu/>
    </div>
  </header>
}

view IssueMenu() {
  <Menu>
    view label() { "Issue" <Icon name={icons.chevron_down}/> }
    <MenuItem on.click={session.open(:paper)}>"Title and towns"</MenuItem>
    <MenuItem on.click={issues.download()}>"Save a copy"</MenuItem>
    <MenuItem on.click={issues.start_blank()}>"Start an empty issue"</MenuItem>
    <MenuItem on.click={issues.load_sample()}>"Load the sample"</MenuItem>
  </Menu>
}
