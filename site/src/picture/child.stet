// Nell herself, drawn round the middle of her face.
import ../pose { Pose }

pub view Child(pose: Pose) {
  <g transform="translate(305 628)">
    <g class="child {pose.name}">
      if pose == :telling { <RaisedArm/> }
      <path class="pyjamas" d="M-52 150V78q4-38 52-38t52 38v72Z"/>
      <path class="collar" d="M-20 44q4 22 20 10 16 12 20-10M0 72v1M0 90v1"/>
      <g class="head">
        <circle class="hair" cx="-49" cy="-34" r="23"/>
        <circle class="hair" cx="49" cy="-34" r="23"/>
        <circle class="skin" cx="-46" cy="8" r="8"/>
        <circle class="skin" cx="46" cy="8" r="8"/>
        <circle class="hair" cy="-6" r="48"/>
        if pose == :turned_away {
          <path class="parting" d="M0-50v86"/>
        } else {
          <path class="skin" d="M-44 0q26-8 40-32 18 24 48 32 2 46-44 46T-44 0Z"/>
          <Face pose={pose}/>
        }
        <path class="bobbles" d="M-44-24l12-16M44-24L32-40"/>
      </g>
    </g>
  </g>
}

view RaisedArm() {
  <g class="arm">
    <path class="held-chalk" d="M100 6l12-22"/>
    <path class="sleeve" d="M36 72q40-6 56-48"/>
    <circle class="skin" cx="98" cy="10" r="12"/>
  </g>
}

view Face(pose: Pose) {
  <circle class="cheek" cx="-28" cy="23" r="7.5"/>
  <circle class="cheek" cx="28" cy="23" r="7.5"/>
  if pose == :drowsy {
    <path class="feature" d="M-25 9q8 7 16 0M9 9q8 7 16 0"/>
  } else {
    <g class="eyes">
      for x in [-17, 17] {
        <ellipse fill="#fffaf0" cx={x} cy="8" rx="8" ry={if pose == :struck { 9.5 } else { 8.0 }}/>
        <circle class="hair pupil" cx={x} cy="8" r="5"/>
      }
    </g>
  }
  <path class="feature" d={brows(pose)}/>
  <path class="feature" class.open={pose is :cross | :struck | :telling} d={mouth(pose)}/>
}

table brows(pose: Pose) -> Str {
  :cross   => "M-25-6l16 5M25-6L9-1"
  :huddled => "M-25-2l14-5M25-2L11-7"
  :struck  => "M-23-7q6-5 12-3M23-7q-6-5-12-3"
  else     => "M-23-4q6-4 12-2M23-4q-6-4-12-2"
}

table mouth(pose: Pose) -> Str {
  :pleased => "M-11 28q11 11 22 0"
  :struck  => "M-3 32a3 4 0 1 0 6 0 3 4 0 1 0-6 0"
  :cross   => "M-9 36q9-17 18 0Z"
  :huddled => "M-6 33q6-4 12 0"
  :telling => "M-9 28q9 17 18 0Z"
  else     => "M-6 31q6 4 12 0"
}
