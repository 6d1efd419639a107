import icons { Icon }
import widgets/shortcuts
import widgets/tabs
import widgets/toasts
import widgets/tooltips
import ./caseload/new_roof { NewRoofButton }
import ./commands
import ./inspect/screen { InspectScreen }
import ./report/sheet { ReportScreen }
import ./state/editor
import ./state/roofs
import ./state/screens { Screen }

view Page() {
  var listener = shortcuts.Listener()

  <div class="app" on.keydown={commands.run(@listener.press(event, commands.all) else return)}>
    <TopBar/>
    <main><tabs.Panel id="screens"><CurrentScreen/></tabs.Panel></main>
    <toasts.ToastList/>
    <tooltips.Tooltips/>
  </div>
}

view CurrentScreen() {
  roof = editor.shown else return

  <title>"{roof.details.address} · Hail Marks"</title>
  match screens.current {
    :inspect => <InspectScreen key={roofs.open_id} roof={roof}/>
    :report => <ReportScreen roof={roof}/>
  }
}

view TopBar() {
  <header class="row">
    <span class="name">
      <Icon name={icons.cloud_hail}/><span class="wide-only">"Hail Marks"</span>
    </span>
    <tabs.Tabs
      id="screens"
      aria-label="Screens"
      items={Screen.all}
      selected={screens.current}
      on.select={screens.show(value)}
    >
      view label(screen) { {screen.label} }
    </tabs.Tabs>
    <div class="end actions">
      <button
        class="ghost icon"
        aria-label="Undo"
        disabled={not roofs.can_undo}
        on.click={roofs.undo()}
      >
        <Icon name={icons.undo_2}/>
      </button>
      <button
        class="ghost icon"
        aria-label="Redo"
        disabled={not roofs.can_redo}
        on.click={roofs.redo()}
      >
        <Icon name={icons.redo_2}/>
      </button>
      <NewRoofButton/>
    </div>
  </header>
}
