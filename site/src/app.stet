import widgets/dialog
import widgets/tabs
import widgets/toasts
import widgets/tooltips
import ./checklist { Checklist }
import ./desk
import ./dragged { DragArea, Ghost }
import ./flag_list { FlagList }
import ./flatplan { Flatplan }
import ./hand { HandBar }
import ./help { Help }
import ./import_preview { ImportPreview }
import ./issues
import ./item_editor { ItemEditor }
import ./items { Item }
import ./keys
import ./objections { objection_to_plan }
import ./page_editor { PageEditor }
import ./paper_editor { PaperEditor }
import ./placing_preview { PlacingPreview }
import ./plate_table { PlateTable }
import ./saving
import ./session { Subject, Tab }
import ./slot_editor { SlotEditor }
import ./suggestion_list { SuggestionList }
import ./summary { Summary }
import ./toolbar { Toolbar }
import ./tray { Tray }
import ./waiting_list { WaitingList }

// Whatever is stored, and by whichever handler, the tab has first waited to hear from the others.
claim before Storage.set { saving.wait_for_fresh_storage returned _ }

view Page() {
  <DragArea class="app" class.holding={session.held is not none} on.keydown={keys.press(event)}>
    <Toolbar/>
    <aside class="tray" aria-label="Stories and ads">
      <WaitingList/>
      <Tray/>
    </aside>
    <main>
      <StorageTrouble/>
      <NameTrouble/>
      <Summary/>
      <Workspace/>
    </main>
    <aside class="review" aria-label="Review">
      <FlagList/>
      <SuggestionList/>
    </aside>
    if session.held is some(held) {
      <HandBar held={held}/>
      <Ghost held={held}/>
    }
    if session.editing is some(subject) { <OpenEditor subject={subject}/> }
    <dialog.ConfirmDialog/>
    <toasts.ToastList/>
    <tooltips.Tooltips/>
  </DragArea>
}

view StorageTrouble() {
  if saving.trouble is some(:conflict) {
    <div id="conflict" class="alert danger storage-trouble" role="alert">
      <p>
        "This tab has unsaved changes, and another tab has saved since. Nothing here is stored until you choose a plan, and the other one will then be lost."
      </p>
      <div class="row">
        <button class="small" on.click={saving.keep_own_plan()}>"Keep this tab's plan"</button>
        <button class="small" on.click={saving.take_other_plan()}>
          "Take the other tab's plan"
        </button>
        <button class="small" on.click={issues.download()}>"Save a copy of this tab's"</button>
      </div>
    </div>
  } else if saving.trouble is some(:not_kept) {
    <p id="unsaved" class="alert danger storage-trouble" role="alert">
      "This browser couldn't keep your last change. Save a copy from the Issue menu."
    </p>
  } else if saving.is_unreadable {
    <p id="unreadable" class="alert warning storage-trouble" role="alert">
      "The plan that was saved in this browser couldn't be read, so this is the sample."
    </p>
  }
}

// The browser may hold a plan that was opened before files were checked. It's kept, to be mended.
view NameTrouble() {
  live objection = objection_to_plan(desk.plan)

  if @objection is some(objection) {
    <p id="misnamed" class="alert warning name-trouble" role="alert">
      "{objection.in_words()} Until that's mended, a saved copy of this plan won't open."
    </p>
  }
}

view Workspace() {
  <tabs.Tabs
    id="views"
    aria-label="Views"
    items={Tab.all}
    selected={session.tab}
    on.select={session.show_tab(value)}
  >
    view label(tab) { {tab.label} }
  </tabs.Tabs>
  <tabs.Panel id="views">
    match session.tab {
      :pages => <Flatplan/>
      :checklist => <Checklist/>
      :plates => <PlateTable/>
    }
  </tabs.Panel>
}

view OpenEditor(subject: Subject) {
  match subject {
    :slot(spot) => <SlotEditor spot={spot}/>
    :page(index) => <PageEditor index={index}/>
    :paper => <PaperEditor/>
    :help => <Help/>
    :placing => <PlacingPreview/>
    :sheet(sheet) => <ImportPreview sheet={sheet}/>
    :new_item => <ItemEditor
      id={none}
      first={Item { kind: :story, title: "", towns: session.shown_towns }}
    />
    :item(id) => if desk.plan.items.get(id) is some(item) { <ItemEditor id={id} first={item}/> }
  }
}
