// How Nell draws an idea of hers that you never told. Each has only what's in nell.suggestion, and
// signs such as a heart.
import ../details { Detail }
import ./chalk { Color, Shape, Solid, Stroke, Thing, Writing, circle, heart, oval }
import ./endings { House, Person, SmallNell }
import ./places { rainbow, sock }
import ./reasons { Bubble }
import ./rescues { Head, Torch, Waving }

// `children` is your drawing, which will do for her if it has no more than that.
pub view Suggested(detail: Detail, children: view()) {
  match detail {
    :socks => <SockLand/>
    :jellies => <JellyMountains/>
    :showing_off => <FeelingBig/>
    :searching => <Looking/>
    :lonely => <New/>
    :sad => <Sad/>
    :peek => <Peeking/>
    :wave => <Waving/>
    :letter => <SentPicture/>
    :mend => <Mended/>
    else => children()
  }
}

view SockLand() {
  <Thing name="land"><Shape color={:green} d="M0 0{"q110-64 220 0".repeat(3)}Z"/></Thing>
  <Thing name="socks">
    for i in 0..5 {
      (y, size) = if i % 2 == 0 { (-92, 1.0) } else { (-52, 0.66) }
      <g transform="translate({110 + i * 110} {y}) scale({size})">
        for side in [-1, 1] {
          <g transform="scale({side} 1) translate(20 0)">
            <Shape color={rainbow[(i + 1) % 5]} d={sock}/>
            <Stroke color={:white} d="M-11 12h22m-22 13h22"/>
          </g>
        }
      </g>
    }
  </Thing>
  for x in [220, 440] {
    <Writing color={:white} x={x} y={-66} words="?" size={40}/>
  }
}

view JellyMountains() {
  <Thing name="mountains of jelly">
    for i in [1, 3, 0, 2, 4] {
      <g transform="translate({80 + i * 125} 0) scale({if i % 2 == 0 { 1.0 } else { 0.8 }})">
        <Shape
          color={rainbow[i]}
          d="M-78-6q22-20 36-88{"q14-22 28 0".repeat(3)}q14 68 36 88{"q-26 16-52 0".repeat(3)}Z"
        />
        <Stroke color={rainbow[i]} d="M-14-94q-2 54-12 88M14-94q2 54 12 88"/>
        <Stroke color={:white} d="M-31-82q-2 16-6 28M-41-40v1"/>
      </g>
    }
  </Thing>
}

view FeelingBig() {
  <Bubble/>
  <Thing name="crown">
    <Shape color={:yellow} d="M-36 10l-8-38 26 18L0-38l18 28 26-18-8 38Z"/>
    <Solid color={:pink} d={circle(-44, -30, 5) + circle(0, -41, 5) + circle(44, -30, 5)}/>
  </Thing>
  <Writing color={:white} x={0} y={43} words="BIG" size={30}/>
}

view Looking() {
  <Bubble/>
  <Thing name="eyes looking">
    <Shape color={:blue} d={oval(-37, 8, 17, 21) + oval(1, 8, 17, 21)}/>
    <Solid color={:white} d={circle(-30, 14, 6) + circle(8, 14, 6)}/>
    <Stroke color={:white} d="M-52-20l22-9M16-20L-6-29"/>
  </Thing>
  <Writing color={:pink} x={44} y={24} words="?" size={58}/>
}

view New() {
  <Bubble/>
  <Thing name="heart">
    <g transform="translate(0 16) scale(0.72)"><SadHeart color={:violet}/></g>
  </Thing>
  <Writing color={:white} x={0} y={-24} words="new"/>
}

view Sad() {
  <Bubble/>
  <Thing name="heart"><SadHeart color={:pink}/></Thing>
  <Thing name="tears">
    for start in ["M-52 8", "M52 8", "M-34 26", "M34 26"] {
      <Solid color={:blue} d="{start}q-11 16 0 17 11-1 0-17Z"/>
    }
  </Thing>
}

view SadHeart(color: Color) {
  <Shape color={color} d="M0 42C-84-10-30-66 0-28 30-66 84-10 0 42Z"/>
  <Solid color={:white} d={circle(-15, -8, 3) + circle(15, -8, 3)}/>
  <Stroke color={:white} d="M-27-16l13-7M27-16l-13-7M-10 16q10-12 20 0"/>
}

// The bed is drawn over her, and hides all but the top of her head.
view Peeking() {
  <Thing name="Nell">
    <Stroke color={:yellow} d="M-14-4q12-24-2-52"/>
    <g transform="scale(1.25)"><Head y={-17}/></g>
    <Solid color={:orange} d={circle(-18, -60, 6)}/>
  </Thing>
  <Thing name="torch"><g transform="translate(18 -6) rotate(-12 -36 -56)"><Torch/></g></Thing>
}

view SentPicture() {
  <House/>
  <Thing name="picture of a heart, sent">
    <g transform="translate(16 2) rotate(-10)">
      <Shape color={:white} d="M-40-36h80v72h-80Z"/>
      <Solid color={:pink} d={heart(0, 22, 36)}/>
      <Stroke color={:blue} d="M-52-20h-18M-52 0h-28M-52 20h-18"/>
    </g>
  </Thing>
}

view Mended() {
  <House/>
  <Thing name="mended heart">
    <Shape color={:pink} d={heart(0, 26, 52)}/>
    <g transform="translate(0 -10) rotate(-20)">
      <Shape color={:yellow} d="M-22-11h44a11 11 0 0 1 0 22h-44a11 11 0 0 1 0-22Z"/>
      <Solid color={:white} d="M-8-9H8V9H-8Z"/>
    </g>
  </Thing>
  <Thing name="us">
    <SmallNell x={-52}/>
    <Stroke color={:yellow} d="M-38 30l22-14"/>
    <Person x={52} color={:orange}/>
    <Stroke color={:orange} d="M38 30L16 16"/>
  </Thing>
}
