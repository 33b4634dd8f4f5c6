// The bedroom. Its children are drawn on the wall, in the top 900 by 540.
import ../pose { Pose }
import ./child { Child }

pub view Room(nell: Pose, children: view()) {
  is_dark = nell is :drowsy | :turned_away

  <svg
    class="room"
    class.unlit={is_dark}
    class.daylit={nell == :at_school}
    viewBox="0 0 900 770"
    preserveAspectRatio="xMidYMax meet"
  >
    <defs>
      <radialGradient id="lamplight">
        <stop offset="0" stop-color="#ffc878" stop-opacity="0.6"/>
        <stop offset="0.35" stop-color="#f09a6a" stop-opacity="0.2"/>
        <stop offset="1" stop-color="#c06a9a" stop-opacity="0"/>
      </radialGradient>
      <pattern
        id="patchwork"
        width="120"
        height="120"
        patternUnits="userSpaceOnUse"
        patternTransform="rotate(-8) skewX(-14) scale(1 0.62)"
      >
        <path fill="#3f7f8f" d="M0 0h120v120H0Z"/>
        <path fill="#c9687a" d="M0 0h60v60H0Z"/>
        <path fill="#dfa95c" d="M60 60h60v60H60Z"/>
        <path fill="#5a5fa6" d="M0 60h60v60H0Z"/>
        <path
          class="stitches"
          d="M6 6h48v48H6ZM66 66h48v48H66ZM90 14l16 16-16 16-16-16ZM30 74v32M14 90h32"
        />
      </pattern>
      <linearGradient id="quilt-shade" x2="0.5" y2="1">
        <stop offset="0" stop-color="#14142e" stop-opacity="0"/>
        <stop offset="1" stop-color="#14142e" stop-opacity="0.6"/>
      </linearGradient>
    </defs>
    <path class="panelling" d="M-1500 660h3900v200h-3900Z"/>
    <path class="sunbeam" d="M1100 -500h500L500 780H-40Z"/>
    <circle class="glow" cx="95" cy="610" r="620" fill="url(#lamplight)"/>
    <Bunting/>
    children()
    <g class="furniture" role="img" aria-label={pose.description(nell)}>
      <Lamp/>
      <Bed nell={nell}/>
    </g>
  </svg>
}

const flag_colors: [Literal; 4] = ["#c9687a", "#dfa95c", "#3f7f8f", "#5a5fa6"]

// This hangs above the picture's frame, and fills the top of a tall window.
view Bunting() {
  for swag in -1..3 {
    <g class="bunting" transform="translate({swag * 450} -104)">
      <path class="string" d="M0 0q225 100 450 0"/>
      for i in 1..8 {
        x = i * 450 / 8
        <path
          fill={flag_colors[i % 4]}
          transform="translate({x} {200 * x * (450 - x) / (450 * 450)}) rotate({(4 - i) * 6})"
          d="M-19 0h38L0 42Z"
        />
      }
    </g>
  }
}

view Lamp() {
  <path fill="#6d4a48" d="M28 722h124v60H28Z"/>
  <rect fill="#a0705a" x="18" y="710" width="144" height="14" rx="5"/>
  <circle fill="#dfa95c" cx="90" cy="750" r="5"/>
  <path fill="#3f7f8f" d="M72 640h12v22q22 10 18 32-3 16-24 16t-24-16q-4-22 18-32Z"/>
  <path class="lampshade" d="M52 578h52l22 62q-48 12-96 0Z"/>
  <path class="chalks" stroke="#f58fa8" d="M126 692l-5-20"/>
  <path class="chalks" stroke="#f9e08a" d="M135 692v-25"/>
  <path class="chalks" stroke="#96e0be" d="M144 692l6-19"/>
  <rect fill="#d9cdb8" x="119" y="686" width="32" height="24" rx="4"/>
}

view Bed(nell: Pose) {
  quilt = "M196 712q40-26 110-20t130 2q60-24 130-12 50 10 90-4 60-22 110 2 40 14 92 16v90H196Z"

  <path fill="#a0705a" d="M176 780V596a13 13 0 0 1 26 0v184Z"/>
  <circle fill="#b98566" cx="189" cy="576" r="15"/>
  <path fill="#efdfcf" d="M202 720q-12-60 6-96 100-22 196 8 18 40 6 88Z"/>
  <path class="crease" d="M216 636q10 8 14 22M396 642q-10 6-14 18"/>
  <Rabbit/>
  if nell != :at_school { <Child pose={nell}/> }
  <path fill="url(#patchwork)" d={quilt}/>
  <path fill="url(#quilt-shade)" d={quilt}/>
  <path class="sheet" d="M206 712q36-24 100-19t122 2"/>
  <path fill="#7d5650" d="M852 780V672a12 12 0 0 1 24 0v108Z"/>
  <circle fill="#8f6458" cx="864" cy="654" r="14"/>
}

view Rabbit() {
  <g transform="translate(424 676) rotate(14)">
    <path fill="#cfc6dd" d="M-16-14q-14-44 0-46 12 4 12 42ZM4-18q8-42 22-36 8 8-10 42Z"/>
    <ellipse fill="#cfc6dd" rx="25" ry="23"/>
    <path class="toy-face" d="M-10-4v1M10-4v1M-3 4l3 3 3-3"/>
  </g>
}
