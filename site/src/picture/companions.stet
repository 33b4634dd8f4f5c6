// The companions. Each sits on the origin.
import ../details { Detail }
import ./chalk { Shape, Solid, Stroke, circle, oval }

pub view Companion(detail: Detail) {
  match detail {
    :fox => <Fox/>
    :bear => <Bear/>
    else => <Owl/>
  }
}

view Fox() {
  <Shape color={:orange} d="M18-6q46 4 44-52-26 8-30 26-4 10-16 12Z"/>
  <Solid color={:white} d="M62-58q-14 4-21 12l8 2 2 8 9-2q2-8 2-20Z"/>
  <Shape color={:orange} d="M-24 4q-2-40 24-52 26 12 24 52Z"/>
  <Solid color={:white} d="M-9-36q9 34 18 0Z"/>
  <Shape color={:orange} d="M-26-76l-2-30 22 18h12l22-18-2 30 10 14Q20-44 0-36-20-44-36-62Z"/>
  <Solid color={:white} d={circle(-11, -66, 3) + circle(11, -66, 3) + oval(0, -46, 4, 3)}/>
}

view Bear() {
  <Shape color={:brown} d="M-34 4q-8-56 34-60 42 4 34 60Z"/>
  <Stroke color={:brown} d="M-16 0q-2-30 16-30t16 30"/>
  <Shape color={:brown} d={circle(-25, -100, 11) + circle(25, -100, 11)}/>
  <Shape color={:brown} d={oval(0, -74, 33, 30)}/>
  <Stroke color={:white} d="M0-68v7m-8 2q8 7 16 0"/>
  <Solid color={:white} d={circle(-13, -80, 3) + circle(13, -80, 3) + oval(0, -70, 5, 3)}/>
}

view Owl() {
  <Shape color={:violet} d="M-28-94l16 10q12-4 24 0l16-10q14 60 2 84Q20 4 0 4t-30-14q-12-24 2-84Z"/>
  <Stroke color={:white} d={circle(-13, -62, 12) + circle(13, -62, 12)}/>
  <Solid color={:white} d={circle(-12, -62, 4) + circle(12, -62, 4)}/>
  <Solid color={:yellow} d="M-5-50h10L0-39Z"/>
  <Stroke
    color={:violet}
    d="M-34-44q14 14 6 34M34-44q-14 14-6 34M-12-28q6 7 12 0 6 7 12 0M-6-16q6 7 12 0"
  />
}
