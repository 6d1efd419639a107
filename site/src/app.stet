import ./drawing/roof { RoofDrawing }
import ./state/roofs

view Page() {
  <main>
    if roofs.current is some(roof) {
      <RoofDrawing roof={roof} role="img" aria-label="Annotated roof"/>
    }
  </main>
}
