import icons { Icon }
import widgets/dialog
import widgets/tabs
import widgets/tooltips
import ./caseload/new_roof { NewRoofButton }
import ./caseload/roof_list { CaseloadScreen }
import ./commands
import ./inspect/screen { InspectScreen }
import ./report/sheet { ReportScreen }
import ./state/editor
import ./state/notices { Notices }
import ./state/roofs
import ./state/screens { Screen }
import ./state/taps

// Deleting can't be undone, so no handler does it without asking.
claim before roofs.remove(_) { dialog.confirm returned true }

// No roof takes the open one's place unseen, since two may have the same address.
claim never uses roofs.open except [screens.inspect, roofs.open_first]

// Addresses and claim numbers are never sent anywhere.
claim never uses network

// Undo mustn't change a roof that's out of sight.
live is_on_a_roof = screens.current is not :caseload

view Page() {
  fn press(event: KeyEvent) {
    if @is_on_a_roof { commands.press(event) }
  }

  <div class="app" on.keydown={press(event)} on.pointerup={taps.note_lift(event)}>
    if not roofs.is_loading {
      <TopBar/>
      <main><tabs.Panel id="screens"><CurrentScreen/></tabs.Panel></main>
    }
    <dialog.ConfirmDialog/>
    <Notices/>
    <tooltips.Tooltips/>
  </div>
}

view CurrentScreen() {
  if @is_on_a_roof and editor.shown is some(roof) {
    <title>"{roof.details.address} · Hail Marks"</title>
    if screens.current is :report {
      <ReportScreen roof={roof}/>
    } else {
      <InspectScreen key={roofs.open_id} roof={roof}/>
    }
  } else {
    <CaseloadScreen/>
  }
}

view TopBar() {
  live closed_tabs: List<Int> = if roofs.current is none {
    [Int(Screen.inspect), Int(Screen.report)]
  } else {
    []
  }

  <header class="row">
    <span class="name">
      <Icon name={icons.cloud_hail}/><span class="wide-only">"Hail Marks"</span>
    </span>
    <tabs.Tabs
      id="screens"
      aria-label="Screens"
      items={Screen.all}
      disabled={@closed_tabs}
      selected={screens.current}
      on.select={screens.show(value)}
    >
      view label(screen) { {screen.label} }
    </tabs.Tabs>
    <div class="end actions">
      if @is_on_a_roof { <UndoButtons/> }
      <NewRoofButton/>
    </div>
  </header>
}

view UndoButtons() {
  <button
    class="ghost icon"
    aria-label="Undo"
    data-tip="Undo"
    disabled={not roofs.can_undo}
    on.click={roofs.undo()}
  >
    <Icon name={icons.undo_2}/>
  </button>
  <button
    class="ghost icon"
    aria-label="Redo"
    data-tip="Redo"
    disabled={not roofs.can_redo}
    on.click={roofs.redo()}
  >
    <Icon name={icons.redo_2}/>
  </button>
}
