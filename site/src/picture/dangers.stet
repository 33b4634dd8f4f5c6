// The dangers. Each faces left, and reaches about 130 from the origin.
import ../details { Detail }
import ./chalk { Shape, Solid, Stroke, circle, star }

// Its face changes once the story says why it's like that.
pub table Expression | brows: Str                      | mouth: Str {
  fierce             | "M-30-22l22 11M30-22L8-11"      | "M-24 28l8-9 8 9 8-9 8 9 8-9 8 9"
  smug               | "M-30-16l20 3M10-18q10-12 22-4" | "M-16 26q20 6 36-10"
  unsure             | "M-30-16h20M10-20l20 4"         | "M-14 26q7-6 14 0t14 0"
  sorrowful          | "M-30-13l20-9M30-13l-20-9"      | "M-14 30q14-14 28 0"
}

pub table expression(reason: Detail?) -> Expression {
  some(:showing_off)          => :smug
  some(:watching) or some(:searching) or some(:no_fault) => :unsure
  some(:lonely) or some(:sad) => :sorrowful
  else                        => :fierce
}

pub view Danger(detail: Detail, look: Expression) {
  match detail {
    :dragon => <Dragon look={look}/>
    :giant => <Giant look={look}/>
    else => <Storm look={look}/>
  }
}

view Face(look: Expression, at: Str) {
  <g key={look} data-look={look} transform={at}>
    <Solid color={:white} d={circle(-17, -1, 5) + circle(17, -1, 5)}/>
    <Stroke color={:white} d={look.brows + look.mouth}/>
    if look == :sorrowful { <Solid color={:blue} d="M30 6q-10 16 0 17 10-1 0-17Z"/> }
  </g>
}

view Dragon(look: Expression) {
  <Shape color={:violet} d="M34 10L72-84q26 26 62 28-20 16-16 42-22-4-30 22-26-12-54 2Z"/>
  <Stroke color={:violet} d="M72-84l16 92M72-84l46 70"/>
  <Shape color={:orange} d="M128 56l-8-22 34-12-6 38Z"/>
  <Shape
    color={:green}
    d="M-42-20C-70 34-52 106 20 110c62 4 104-16 120-62-26 24-54 24-68 8C66 12 44-22 12-44Z"
  />
  <Stroke color={:yellow} d="M-48 14q18 8 32 2M-50 42q22 10 40 2M-40 70q22 10 42 0"/>
  <Stroke color={:green} d="M-12 108l-8 20h-16M42 110l-2 20H24"/>
  <Shape color={:orange} d="M-52-102l2-34 22 28ZM-10-104l20-28 4 42Z"/>
  <Shape
    color={:green}
    d="M-132-48q-4-28 22-28h24q10-36 54-34 54 4 52 50-2 46-62 46h-62q-26-4-28-34Z"
  />
  <Stroke color={:white} d="M-118-56v3M-104-58v3"/>
  if look == :fierce {
    <Stroke color={:orange} d="M-116-86q-14-12-2-22t-2-24M-98-88q-10-8-1-16t0-18"/>
  }
  <Face look={look} at="translate(-38 -62)"/>
}

view Giant(look: Expression) {
  <Shape
    color={:pink}
    d="M-40-18q-58 14-78 78l28 12 26-40-6 88H70l-6-88 26 40 28-12q-20-64-78-78Z"
  />
  <Shape color={:blue} d={circle(-108, 80, 19) + circle(108, 80, 19)}/>
  <Stroke color={:yellow} d="M-66 76H-14m28 0h52M-14 64h28v24h-28ZM0 20v1m0 20v1"/>
  <Shape color={:blue} d={circle(-58, -62, 11) + circle(58, -62, 11)}/>
  <Shape color={:blue} d={circle(0, -62, 56)}/>
  <Shape
    color={:violet}
    d="M-54-84l-14-34 26 6 2-30 24 16 16-24 16 24 24-16 2 30 26-6-14 34q-54-30-108 0Z"
  />
  <Solid color={:yellow} d={star(-28, -116, 9) + star(26, -120, 8)}/>
  <Shape
    color={:white}
    d="M-104 142q-18-26 12-30 10-22 38-8 22-16 46 0 26-16 48 0 30-12 42 10 34 2 18 28Z"
  />
  <Face look={look} at="translate(0 -56)"/>
}

view Storm(look: Expression) {
  <Stroke
    color={:blue}
    d="M-104 56l-10 26M-20 60l-10 28M-6 100l-8 22M84 58l-10 28M112 52l-8 22M92 102l-7 20M-98 100l-7 20"
  />
  <Shape
    color={:yellow}
    d="M-62 30l-22 54h20l-14 52 48-70h-22l20-36ZM36 30L20 76h18l-10 46 40-62H48l16-30Z"
  />
  <Shape
    color={:violet}
    d="M-92 38q-50-4-44-46 4-28 32-30-2-50 48-52 26-40 72-18 20 10 26 30 52-6 58 40 40 8 34 44-6 32-46 32Z"
  />
  <Stroke color={:violet} d="M-104-38q14 0 22 10M42-78q2 12-4 22M100-38q-12-2-20 4"/>
  <Face look={look} at="translate(-14 -28) scale(1.25)"/>
}
