import ./editor
import ./roofs
import ./taps

pub table Screen | label: Str {
  inspect        | "Inspect"
  report         | "Report"
  caseload       | "All roofs"
}

var wanted = Screen.inspect

// The open roof may have been deleted, here or in another tab.
pub live current = if roofs.current is none { Screen.caseload } else { @wanted }

pub fn inspect(roof_id: Str) {
  taps.pause()
  roofs.open(roof_id)
  show(:inspect)
}

pub fn show(screen: Screen) {
  if screen != @current { taps.pause() }
  editor.cancel_drag()
  @wanted = screen
  Window.scroll("html", 0, 0)
}
