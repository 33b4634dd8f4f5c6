// Nell in chalk, and what she does when the danger comes. The origin is the middle of the mattress.
import ../details { Detail }
import ./chalk { Shape, Solid, Stroke, Thing, Writing, circle, heart, oval, star }

pub view Rescue(detail: Detail) {
  match detail {
    :hide => {
      <Lump/>
      <Writing color={:white} x={-56} y={-84} words="shh"/>
    }
    :peek => {
      <Lump/>
      <Thing name="eyes">
        <Solid color={:white} d={oval(-44, -30, 5, 7) + oval(-28, -30, 5, 7)}/>
      </Thing>
      <Thing name="torch"><Torch/></Thing>
    }
    :pillow => {
      <Sitting/>
      <Shape color={:white} d="M104-128q36-2 66-26 2 34 22 56-36 0-64 24-4-30-24-54Z"/>
      <Stroke color={:white} d="M80-46l46-34M112-152l-4-14M196-140l14-6"/>
      <Writing color={:yellow} x={110} y={-174} words="whump!"/>
    }
    :flee => {
      <Sitting arms="M-36-34L26-26"/>
      <Stroke color={:blue} d="M146-30h64M152 0h84M146 30h52M130-62h44"/>
      <Writing color={:blue} x={0} y={-134} words="whoosh"/>
    }
    :wave => {
      <Waving/>
      <Writing color={:yellow} x={-6} y={-134} words="hi" size={22}/>
    }
    :hold_hands => {
      <Standing arms="M-38-70Q-8-36 26-34M-62-70l-22 26"/>
      <Thing name="heart"><Solid color={:pink} d={heart(4, -112, 17)}/></Thing>
    }
    :own_up => <Speaking words="it was me" arms="M-38-70l10 30M-62-70l-10 30"/>
    :say_stop => <Speaking words="STOP" arms="M-38-72l40-14m0 8v-20M-62-70l-22 16 16 12"/>
    else => <Speaking words="play?" arms="M-38-70l42-8M-62-70l-34-14"/>
  }
}

pub view Sitting(arms: Str = "M-38-34l22 20") {
  <Thing name="Nell">
    <Shape color={:yellow} d="M-74-6q2-42 24-42t24 42Z"/>
    <Stroke color={:yellow} d={arms}/>
    <Head y={-68}/>
  </Thing>
}

pub view Waving() {
  <Sitting arms="M-38-36q26-8 30-52"/>
  <Thing name="wave">
    <Stroke color={:yellow} d="M-24-104q-6-8-2-16M6-100q8-6 6-16M-8-106v-14"/>
  </Thing>
}

view Standing(arms: Str) {
  <Thing name="Nell">
    <Stroke color={:yellow} d="M-59-36v28M-41-36v28{arms}"/>
    <Shape color={:yellow} d="M-74-36q4-48 24-48t24 48Z"/>
    <Head y={-104}/>
  </Thing>
}

view Speaking(words: Str, arms: Str) {
  <Standing arms={arms}/>
  <Thing name="bubble">
    <Stroke color={:white} d="M8-148l-26 24 8-28q-22-8-22-24 0-32 90-32t90 32q0 32-140 28Z"/>
  </Thing>
  <Writing color={:white} x={58} y={-167} words={words} size={27}/>
}

pub view Head(y: Int) {
  <Shape color={:orange} d={circle(-50, y, 21)}/>
  <Hair x={-50} y={y} radius={21}/>
  <Stroke color={:white} d="M-56 {y}v1M-42 {y}v1M-54 {y + 9}q5 5 10 0"/>
}

// The real Nell's two buns, fringe and bobbles, for a head of this radius.
pub view Hair(x: Int, y: Int, radius: Int) {
  <g class="buns" transform="translate({x} {y}) scale({(F64(radius) / 21.0).to_fixed(2)})">
    <Solid color={:brown} d={circle(-24, -19, 11) + circle(24, -19, 11)}/>
    <Solid color={:brown} d="M-21-3a21 20 0 0 1 42 0q-14-2-21-12-7 10-21 12Z"/>
    <Stroke color={:pink} d="M-22-9l9-11M22-9l-9-11"/>
  </g>
}

pub view Torch() {
  <Shape color={:yellow} d="M-24-80l24-98q52-2 76 40l-90 66Z"/>
  <Solid color={:blue} d="M-42-60l14-22 16 12-18 18Z"/>
}

view Lump() {
  <Thing name="quilt">
    <Shape color={:pink} d="M-108-4q4-66 52-64 48 0 58 62Z"/>
    <Stroke color={:pink} d="M-78-60q-8 26-6 54"/>
  </Thing>
}
