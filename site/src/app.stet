import icons { Icon }
import widgets/shortcuts
import widgets/toasts
import widgets/tooltips
import ./commands
import ./inspect/screen { InspectScreen }
import ./state/editor
import ./state/roofs

view Page() {
  var listener = shortcuts.Listener()

  <div class="app" on.keydown={commands.run(@listener.press(event, commands.all) else return)}>
    <TopBar/>
    <main>
      if editor.shown is some(roof) { <InspectScreen key={roofs.open_id} roof={roof}/> }
    </main>
    <toasts.ToastList/>
    <tooltips.Tooltips/>
  </div>
}

view TopBar() {
  <header class="row">
    <span class="name">
      <Icon name={icons.cloud_hail}/><span class="wide-only">"Hail Marks"</span>
    </span>
    <div class="end history">
      <button
        class="ghost icon"
        aria-label="Undo"
        disabled={not roofs.can_undo}
        on.click={roofs.undo()}
      >
        <Icon name={icons.undo_2}/>
      </button>
      <button
        class="ghost icon"
        aria-label="Redo"
        disabled={not roofs.can_redo}
        on.click={roofs.redo()}
      >
        <Icon name={icons.redo_2}/>
      </button>
    </div>
  </header>
}
