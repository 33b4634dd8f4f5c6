// What the bed flies over. Each is a strip about 660 wide and 110 high, standing on the origin.
import ../details { Detail }
import ./chalk { Color, Shape, Solid, Stroke, Thing, circle }

pub view Place(detail: Detail) {
  match detail {
    :sea => <Sea/>
    :forest => <Forest/>
    :rooftops => <Rooftops/>
    :socks => <Socks/>
    :jellies => <Jellies/>
    else => <Umbrellas/>
  }
}

pub const rainbow: [Color; 5] = [:pink, :yellow, :green, :violet, :orange]
pub const sock = "M-13 0h26v40l18 12q8 14-6 18-8 0-34-18-4-4-4-12Z"

view Sea() {
  <Shape
    color={:violet}
    d="M120-30q0-56 62-56 50 0 66 36 20 4 24-18l-14-16 22 4 18-12-4 26q-4 34-40 38Z"
  />
  <Solid color={:white} d={circle(150, -56, 3)}/>
  <Stroke color={:white} d="M128-42q14 8 28 0M176-92q-2-22-20-20M180-92q4-24 22-18"/>
  <Stroke color={:brown} d="M470-48l12 16h54l14-16ZM508-48v-56"/>
  <Shape color={:pink} d="M514-56v-44l32 44Z"/>
  <Stroke color={:blue} d="M0-34{"q22 20 44 0".repeat(15)}"/>
  <Stroke color={:blue} d="M66-12{"q22 20 44 0".repeat(12)}"/>
}

view Forest() {
  for i in 0..10 {
    <g transform="translate({34 + i * 65} 0) scale({0.72 + F64(i * 3 % 4) * 0.11})">
      <Stroke color={:brown} d="M0 0v-16"/>
      <Shape color={:green} d="M0-108l22 34h-11l21 30h-13l21 28h-80l21-28h-13l21-30h-11Z"/>
    </g>
  }
}

view Rooftops() {
  for i in 0..7 {
    height = 38 + i * 2 % 3 * 12
    <g transform="translate({48 + i * 92} 0)">
      <Stroke color={:white} d="M18 {-height - 14}v-16h9v22m-4-30q-8-8 2-12t4-12"/>
      <Shape color={if i % 2 == 0 { :violet } else { :pink }} d="M-36 0v{-height}l36-28 36 28V0Z"/>
      <Solid color={:yellow} d="M-20 {6 - height}h11v13h-11ZM9 {6 - height}h11v13H9Z"/>
    </g>
  }
}

view Socks() {
  <Thing name="washing line">
    <Stroke color={:white} d="M0 0v-100M660 0v-100M0-92q165 24 330 0 165 24 330 0"/>
  </Thing>
  <Thing name="socks, and not one matches">
    for i in 0..8 {
      <g transform="translate({44 + i * 80} {if i % 4 is 1 | 2 { -80 } else { -86 }}) rotate({i * 7 % 5 * 6 - 12})">
        <Shape color={rainbow[i % 5]} d={sock}/>
        <Stroke
          color={rainbow[(i + 2) % 5]}
          d={if i % 2 == 0 { "M-11 12h22m-22 13h22" } else { "M-3 14v1m8 12v1m-6 14v1m14 12v1" }}
        />
      </g>
    }
  </Thing>
}

view Jellies() {
  <Thing name="jelly mountains wobbling, with cherries">
    for i in 0..5 {
      <g transform="translate({66 + i * 131} 0) scale({if i % 2 == 0 { 1.0 } else { 0.8 }})">
        <Shape
          color={rainbow[i]}
          d="M-62 0q0-44 18-46 0-42 22-38 22-14 44 0 22-4 22 38 18 2 18 46Z"
        />
        <Stroke
          color={rainbow[i]}
          d="M-18-70q-8 30-8 58M18-70q8 30 8 58M-58-72q-8 8-8 18M58-72q8 8 8 18"
        />
        <Solid color={:pink} d={circle(0, -100, 7)}/>
      </g>
    }
  </Thing>
}

view Umbrellas() {
  <Thing name="fields of umbrellas">
    <Stroke color={:green} d="M0 0{"h30l5-12 5 12h20".repeat(11)}"/>
    for i in 0..7 {
      <g transform="translate({50 + i * 93} 0) rotate({i * 2 % 3 * 9 - 9})">
        height = 46 + i % 2 * 20
        <Stroke color={:green} d="M0 0v{-height}M0-10q4-16 18-16"/>
        <Shape
          color={rainbow[i % 5]}
          d="M-42 {-height}a42 38 0 0 1 84 0{"q-14-12-28 0".repeat(3)}Z"
        />
      </g>
    }
  </Thing>
}
