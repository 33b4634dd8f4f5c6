// Why the danger is like that, as a thought that floats above it.
import ../details { Detail }
import ./chalk { Shape, Solid, Stroke, Thing, Writing, circle, heart, oval, star }

pub view Reason(detail: Detail) {
  <Bubble/>
  match detail {
    :wicked => {
      <Shape color={:violet} d={heart(0, 36, 44)}/>
      <Solid color={:pink} d="M-34-14l-6-26 22 16ZM34-14l6-26-22 16Z"/>
    }
    :greedy => {
      <Solid color={:pink} d={heart(0, 26, 22)}/>
      <Stroke color={:yellow} d="M-36 36V0a36 34 0 0 1 72 0v36ZM-13 36V-32M13 36V-32M0-34v-10"/>
    }
    :furious => {
      <Shape
        color={:orange}
        d="M-52-8l22-6-6-24 26 12 12-20 10 22 28-10-8 24 22 12-24 8 6 24-26-10-12 20-10-22-26 8 6-22Z"
      />
      <Writing color={:white} x={0} y={12} words="!!" size={34}/>
    }
    :showing_off => {
      <Thing name="crown">
        <Shape color={:yellow} d="M-40 6l-8-40 28 18L0-44l20 28 28-18-8 40Z"/>
      </Thing>
      <Thing name="small creature">
        <Stroke color={:white} d="{circle(0, 18, 7)}M0 25v12m-8 9l8-9 8 9M-10 30h20"/>
      </Thing>
    }
    :watching => {
      <Thing name="eyes">
        <Shape color={:blue} d={oval(-24, 0, 21, 26) + oval(24, 0, 21, 26)}/>
        <Solid color={:white} d={circle(-33, 6, 8) + circle(15, 6, 8)}/>
      </Thing>
    }
    :searching => {
      <Thing name="star"><Stroke color={:yellow} d={star(-16, 2, 36)}/></Thing>
      <Writing color={:white} x={38} y={18} words="?" size={50}/>
    }
    :no_fault => {
      <Thing name="shield">
        <Shape color={:blue} d="M0-44q18 12 38 10Q40 24 0 46-40 24-38-34q20 2 38-10Z"/>
      </Thing>
      <Thing name="heart"><Solid color={:pink} d={heart(0, 20, 24)}/></Thing>
    }
    :lonely => {
      <Thing name="suitcase">
        <Shape color={:brown} d="M-42-18h84v54h-84Z"/>
        <Stroke color={:brown} d="M-14-18v-16h28v16"/>
      </Thing>
      <Writing color={:white} x={0} y={18} words="new"/>
    }
    else => {
      <Thing name="broken star">
        <Solid color={:yellow} d="M-7-40l-11 27-29 2 22 19-7 28 23-15 6-14-10-14 10-12Z"/>
        <Solid color={:yellow} d="M11-34l9 26 29 3-23 18 5 29-22-17 6-14-9-14 10-12Z"/>
      </Thing>
    }
  }
}

pub view Bubble() {
  <Thing name="bubble">
    <Stroke color={:white} d={oval(0, 0, 78, 60) + circle(-92, 38, 9) + circle(-116, 52, 5)}/>
  </Thing>
}
