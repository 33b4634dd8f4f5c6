// How the story ends, seen through the wall of a house.
import ../details { Detail }
import ./chalk { Color, Shape, Solid, Stroke, Thing, Writing, circle, heart, star }
import ./rescues { Hair }

pub view Ending(detail: Detail) {
  <House/>
  match detail {
    :just_two => {
      <SmallNell x={-26}/>
      <Person x={26} color={:orange}/>
      <Solid color={:pink} d={heart(0, -16, 16)}/>
    }
    :dream => {
      <Shape color={:blue} d="M-52 44V8m0 14h104v22m0-8H-52"/>
      <Shape color={:orange} d={circle(-32, 9, 11)}/>
      <Hair x={-32} y={9} radius={11}/>
      <Writing color={:white} x={16} y={-2} words="z z Z"/>
    }
    :lock_door => {
      <Stroke color={:white} d="M-19-6v-14a19 19 0 0 1 38 0v14"/>
      <Shape color={:yellow} d="M-31-6h62v48h-62Z"/>
      <Solid color={:yellow} d="{circle(0, 13, 6)}M-3 16h6v15h-6Z"/>
    }
    :open_window => {
      <Thing name="window, not shut">
        <Shape color={:yellow} d="M-44-36h70v76h-70Z"/>
        <Stroke color={:yellow} d="M-9-36v76M-44 2H-9"/>
        <Shape color={:blue} d="M26-36l28-8v92l-28-8Z"/>
      </Thing>
    }
    :letter => {
      <Thing name="envelope">
        <Shape color={:white} d="M-48-28h96v64h-96Z"/>
        <Stroke color={:white} d="M-48-28L0 8l48-36"/>
      </Thing>
      <Thing name="star"><Solid color={:yellow} d={star(0, 9, 14)}/></Thing>
    }
    :light_on => {
      <Thing name="light">
        <Solid color={:yellow} d="M-14-28h28l14 30h-56Z"/>
        <Stroke
          color={:yellow}
          d="M0-52v24M0 16v24M-22 14l-12 22M22 14l12 22M-40 4l-18 12M40 4l18 12"
        />
      </Thing>
    }
    :make_room => {
      <Thing name="three of them">
        <Person x={-44} color={:orange}/>
        <SmallNell x={0}/>
        <Person x={44} color={:green}/>
      </Thing>
      <Thing name="hearts">
        <Solid color={:pink} d={heart(-22, -20, 12) + heart(22, -20, 12)}/>
      </Thing>
    }
    :mend => {
      <Thing name="star"><Shape color={:yellow} d={star(0, 6, 44)}/></Thing>
      <Thing name="mended cracks">
        <Stroke color={:white} d="M2-22l-8 16 12 10-8 20M-14-10l16 6M-4 12l16 4"/>
      </Thing>
      <Thing name="shine">
        <Stroke color={:yellow} d="M-36-26l-12-12M36-26l12-12M-46 26l-14 6M46 26l14 6"/>
      </Thing>
    }
    else => {
      <Thing name="Nell with a grown-up">
        <Shape color={:blue} d="M8 46q2-56 26-56t26 56Z{circle(34, -24, 15)}"/>
        <SmallNell x={-36}/>
        <Stroke color={:white} d="M-16-10q6 6 2 14M-6-20q12 12 4 28M18 14Q0 32-22 30"/>
      </Thing>
    }
  }
}

pub view House() {
  <Thing name="house">
    <Stroke color={:white} d="M-76-54V58H76V-54"/>
    <Shape color={:pink} d="M-90-54L0-112l34 22v-20h20v33l36 23Z"/>
  </Thing>
}

pub view Person(x: Int, color: Color) {
  <Shape color={color} d="M{x - 17} 46q2-30 17-30t17 30Z{circle(x, 3, 13)}"/>
}

pub view SmallNell(x: Int) {
  <Person x={x} color={:yellow}/>
  <Hair x={x} y={3} radius={13}/>
}
