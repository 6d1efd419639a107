import ../rules/pitch { slope_factor }
import ../rules/slope { Facing }
import ../rules/survey { Survey }
import ./shapes { OutlineShape, PatchShape }

// A slope as it's seen from above. Its courses crowd together as it gets steeper, as real ones do.
// `pattern_number` has to be unique on the page.
pub view Shingles(survey: Survey, pattern_number: Int) {
  slope = survey.slope
  squeeze = 1.0 / slope_factor(survey.pitch else 0.0)

  <pattern
    id="shingles-{pattern_number}"
    width="3"
    height="2"
    patternUnits="userSpaceOnUse"
    patternTransform="rotate({turn(slope.facing)}) scale(1 {squeeze})"
  >
    <path class="tabs" d="M0 0h1.5v1h-1.5zM0.75 1h1.5v1h-1.5z"/>
    <path class="courses" d="M0 0h3M0 1h3M0 2h3"/>
  </pattern>
  <OutlineShape outline={slope.outline} class="surface"/>
  <OutlineShape outline={slope.outline} class="shade {slope.facing.name}"/>
  <OutlineShape outline={slope.outline} class="seams" fill="url(#shingles-{pattern_number})"/>
  for index, fixture in slope.fixtures key index {
    <PatchShape patch={fixture.patch} class="fixture {fixture.kind.name}"/>
  }
}

table turn(facing: Facing) -> Int {
  :north or :south => 0
  :east or :west   => 90
}
