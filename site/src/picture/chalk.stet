// Chalk strokes, which draw themselves as they appear, and some outlines to draw with them.
import math { pi }

pub type Color = white | yellow | orange | pink | green | blue | violet | brown

// A line with nothing inside it.
pub view Stroke(color: Color, d: Str) {
  <path class="chalk {color.name}" pathLength="1" d={d}/>
}

// An outline that's lightly colored in, and hides what's behind it.
pub view Shape(color: Color, d: Str) {
  <path class="chalk shaded {color.name}" pathLength="1" d={d}/>
}

// A patch where the chalk was pressed hard.
pub view Solid(color: Color, d: Str) {
  <path class="chalk solid {color.name}" pathLength="1" d={d}/>
}

pub view Writing(color: Color, x: Int, y: Int, words: Str, size: Int = 26) {
  <text class="writing {color.name}" x={x} y={y} font-size={size}>{words}</text>
}

// Says what these strokes show, so that a test can hold Nell's chalk to what was said. The drawing
// for a detail that she can suggest has to be a row of these, and any Writing.
pub view Thing(name: Str, children: view()) {
  <g data-thing={name}>children()</g>
}

pub fn oval(x: Int, y: Int, half_width: Int, half_height: Int) -> Text {
  arc = "a{half_width} {half_height} 0 1 0"
  "M{x - half_width} {y}{arc} {2 * half_width} 0{arc} {-2 * half_width} 0Z"
}

pub fn circle(x: Int, y: Int, radius: Int) -> Text { oval(x, y, radius, radius) }

pub fn star(x: Int, y: Int, radius: Int) -> Text {
  corners = List.filled_by(10, i => {
    reach = F64(radius) * (if i % 2 == 0 { 1.0 } else { 0.46 })
    angle = F64(i) * pi / 5.0
    "{(F64(x) + reach * angle.sin()).to_fixed(1)} {(F64(y) - reach * angle.cos()).to_fixed(1)}"
  })

  "M{corners.join("L")}Z"
}

// (x, y) is the point at the bottom.
pub fn heart(x: Int, y: Int, size: Int) -> Text {
  "M{x} {y}c{-2 * size} {-size} {-size / 2} {-2 * size} 0 {-size}c{size / 2} {-size} {2 * size} 0 0 {size}Z"
}
