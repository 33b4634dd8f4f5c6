// The story in chalk, in a space of 900 by 540.
import ../details { Detail, Part }
import ../script/parent
import ../cast { Cast }
import ../names { Names }
import ../wall { Mark }
import ./chalk { Shape, Solid, Stroke, star }
import ./companions { Companion }
import ./dangers { Danger }
import ./endings { Ending }
import ./places { Place }
import ./reasons { Reason }
import ./rescues { Rescue, Sitting }
import ./suggestions { Suggested }

// This gives the wall's lines their grain and their wobble. Nell's hand is shakier than yours.
pub view ChalkFilter(is_by_nell: Bool) {
  <filter id="chalk" filterUnits="userSpaceOnUse" x="0" y="0" width="900" height="540">
    <feTurbulence type="fractalNoise" baseFrequency="0.035" numOctaves="1" result="tremor"/>
    <feDisplacementMap
      in="SourceGraphic"
      in2="tremor"
      scale={if is_by_nell { 15 } else { 6 }}
      xChannelSelector="R"
      yChannelSelector="G"
      result="shaky"
    />
    <feTurbulence type="fractalNoise" baseFrequency="0.75" numOctaves="1"/>
    <feColorMatrix values="0 0 0 0 0  0 0 0 0 0  0 0 0 0 0  2.4 0 0 0 -0.3"/>
    <feComposite in="shaky" operator="in"/>
  </filter>
}

pub view Mural(marks: List<Mark>, names: Names) {
  look = dangers.expression(drawn_over(marks, :reason))
  rescue = drawn_over(marks, :rescue)

  // The braver she is, the smaller the danger gets.
  danger_size = 1.0 - 0.14 * F64(rescue?.boldness else 0)

  <g class="mural" filter="url(#chalk)" role="img" aria-label={description(marks, names)}>
    <Sky/>
    <Layer marks={marks} part={:place} at="translate(26 522)">
      view drawing(detail) { <Place detail={detail}/> }
    </Layer>
    <Layer marks={marks} part={:danger} at="translate(610 236) scale({danger_size.to_fixed(2)})">
      view drawing(detail) { <Danger detail={detail} look={look}/> }
    </Layer>
    <Layer marks={marks} part={:reason} at="translate(806 78)">
      view drawing(detail) { <Reason detail={detail}/> }
    </Layer>
    <g transform="translate(250 285) rotate(-5)">
      <Layer marks={marks} part={:companion} at="translate(52 -6)">
        view drawing(detail) { <Companion detail={detail}/> }
      </Layer>
      if rescue is none {
        <Sitting/>
      } else {
        <Layer marks={marks} part={:rescue} at="">
          view drawing(detail) { <Rescue detail={detail}/> }
        </Layer>
      }
      <FlyingBed/>
    </g>
    <Layer marks={marks} part={:ending} at="translate(796 462)">
      view drawing(detail) { <Ending detail={detail}/> }
    </Layer>
  </g>
}

// A small copy of a night's wall.
pub view Thumbnail(marks: List<Mark>, names: Names) {
  <svg class="thumbnail" viewBox="0 0 900 540"><Mural marks={marks} names={names}/></svg>
}

// The detail that has been drawn for this part tonight.
fn drawn_over(marks: [Mark], part: Part) -> Detail? {
  marks.first_where(mark => mark.detail.part == part and mark.finish != :faint)?.detail
}

// The chalk shows which animal a name belongs to, so this says it too.
fn description(marks: [Mark], names: Names) -> Text {
  details = marks.filter(mark => mark.finish != :faint).map(mark => mark.detail)
  cast = Cast.of(details, names)
  labels = details.map(detail => {
    label = cast.fill(parent.label(detail))
    is_name = detail.part == :companion and names.is_named(cast.companion)
    if is_name { "{label} the {cast.companion.name}" } else { label }
  })

  (["A flying bed, drawn in chalk"] + labels).join(". ") + "."
}

// One part's drawing. A new key makes the chalk draw itself again.
view Layer(marks: List<Mark>, part: Part, at: Str, drawing: view(Detail)) {
  mark = marks.first_where(it => it.detail.part == part) else return

  <g key="{mark.detail} {mark.finish}" class={mark.finish} data-detail={mark.detail} transform={at}>
    match mark.drawn_from {
      :your_line => drawing(mark.detail)
      :her_idea => <Suggested detail={mark.detail}>drawing(mark.detail)</Suggested>
    }
  </g>
}

const stars: [(Int, Int, Int); 9] = [
  (190, 48, 10), (300, 30, 6), (455, 48, 9), (42, 180, 7), (660, 36, 6),
  (850, 230, 9), (790, 290, 6), (430, 372, 7), (24, 400, 7),
]

view Sky() {
  <Shape color={:yellow} d="M104 34a46 46 0 1 0 26 72 38 38 0 0 1-26-72Z"/>
  for i, (x, y, size) in stars key i { <Solid color={:yellow} d={star(x, y, size)}/> }
}

view FlyingBed() {
  <Stroke color={:white} d="M-150 62h-50m70 18h-44m-2-122h-36"/>
  <Shape color={:brown} d="M-132 62V-56q0-14 10-14t10 14V62ZM116 62V-14q0-12 9-12t9 12v76Z"/>
  <Shape color={:pink} d="M-112-4q56-12 114-2t114-2v44{"q-19 16-38 0".repeat(6)}Z"/>
  <Stroke color={:pink} d="M-20-4v40M24-2v38M70-2v36M-40 17H114"/>
  <Shape
    color={:white}
    d="M-52 24C-76-6-140-14-196-2q8 18 30 16 2 18 26 14 6 16 30 12 34 14 58-16Z"
  />
  <Stroke color={:white} d="M-166 14q30-6 56-2M-140 28q22-6 46-4"/>
}
