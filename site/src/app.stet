import locale
import ./drawing/roof { RoofDrawing }
import ./rules/example { example }

var roof = example(locale.local_date(Clock.now()) else panic("today has a date"))

view Page() {
  <main><RoofDrawing roof={@roof} role="img" aria-label="Annotated roof"/></main>
}
