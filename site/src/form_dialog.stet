// What the forms have in common: their frame, and following what other tabs save.
import widgets/dialog
import ./rules/forms { FormDraft }
import ./state/taps

// `save` returns whether it saved, and the form then closes. Otherwise it stays, and from then on
// shows any `problem`. A form that `is_tall` keeps that in sight as it's scrolled.
pub view FormDialog(
  title: Str,
  accept: Str = "Save",
  is_tall: Bool = false,
  problem: Text?,
  save: later nonblocking fn() -> Bool,
  children: view(),
  on.close,
  ...form,
) {
  var has_tried = false

  fn submit() {
    @has_tried = true
    if save() { close() }
  }

  fn close() {
    taps.pause()
    on.close()
  }

  <dialog.AlertDialog class="frame" aria-label={title} on.close={close()}>
    <form autocomplete="off" class.tall={is_tall} on.submit={submit()} ...>
      <h2>{title}</h2>
      children()
      if @has_tried and problem is some(reason) {
        <p class="alert danger" role="alert">{reason}</p>
      }
      <footer>
        <button type="button" on.click={close()}>"Cancel"</button>
        <button class="primary">{accept}</button>
      </footer>
    </form>
  </dialog.AlertDialog>
}

// This draws nothing. Without it, saving would put back what another tab has changed since the form
// was opened.
pub view FollowOtherTabs<D: FormDraft + Equal + Copy>(saved: D, edit draft: D) {
  var last_saved = saved

  task follow {
    restart on saved

    @draft.follow(@last_saved, saved)
    @last_saved = saved
  }
}
