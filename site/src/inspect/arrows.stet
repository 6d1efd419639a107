// How many feet east and south an arrow key moves something. Shift makes the step finer.
pub fn arrow_step(event: KeyEvent) -> (F64, F64)? {
  step = if event.shift { 0.1 } else { 0.5 }
  match event.key {
    "ArrowLeft" => (-step, 0.0)
    "ArrowRight" => (step, 0.0)
    "ArrowUp" => (0.0, -step)
    "ArrowDown" => (0.0, step)
    else => none
  }
}
