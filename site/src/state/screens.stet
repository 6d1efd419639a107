pub table Screen | label: Str {
  inspect        | "Inspect"
  report         | "Report"
}

pub var current = Screen.inspect

pub fn show(screen: Screen) {
  @current = screen
  Window.scroll("html", 0, 0)
}
