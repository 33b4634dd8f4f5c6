// What Nell does and says while you tell the story.
import ../beats { Beat, Correction }
import ../calendar { Night }
import ../details { Detail, Part, Trouble }
import ../temper { Change, Day }

// Either half may be empty.
pub data Reaction { does: Str = "", says: Str = "" }

// Her answer to a line that she lets you tell.
pub fn reaction(beat: Beat, trouble: Trouble) -> Reaction {
  detail = beat.line.detail
  if beat.reply is :accepts(change) {
    if detail.speaks_to(trouble) { return when_it_strikes_home(detail) }
    does = if change.step == :her_idea { "She glows with authorship." } else { "" }
    return Reaction { does, says: remark(detail) }
  }

  if beat.line.night == 1 { return Reaction { says: remark(detail) } }

  // Mostly she just listens to what she knows. This picks two different parts each night.
  is_noticed = beat.reply is :listens and (beat.line.night + Int(detail.part)) % 3 == 0
  Reaction { does: if is_noticed { habit(detail.part) } else { "" } }
}

table habit(part: Part) -> Str {
  :companion => "She moves her feet over, to leave room."
  :place     => "She leans out over the edge of the bed to look."
  :danger    => "She pulls the quilt up half a second before you get there."
  :reason    => "She nods, like someone hearing the minutes of a meeting."
  :rescue    => "Her lips move along with yours."
  :ending    => "She says “the end” with you, through a yawn."
}

// These are friendly, but they show that the detail is only a story to her.
table remark(detail: Detail) -> Str {
  :fox         => "[fox] is good. [fox] can have the cold end."
  :bear        => "[bear] has to sit in the middle, or we'll go round in circles."
  :owl         => "[owl]'s allowed up late anyway."
  :sea         => "Now the sheets are wet, and it wasn't me."
  :forest      => "Mind the pointy ones."
  :rooftops    => "I can see in everybody's bathrooms."
  :socks       => "There's my stripy one! It looks happy."
  :jellies     => "You can land on them, but you don't stop."
  :umbrellas   => "That's where they all go. That's why we haven't got one."
  :dragon      => "Bigger. It's bigger than that."
  :giant       => "Do its eyebrows. It's got those eyebrows."
  :storm       => "You can hear it before you see it. I always can."
  :wicked      => "Some things just are."
  :greedy      => "Well, it can't. I had [companion] first."
  :furious     => "Has it seen us yet?"
  :showing_off => "That's silly. It's big already."
  :watching    => "That's a bit nosy."
  :searching   => "Has it looked under things?"
  :no_fault    => "I know it wasn't. Why would it be?"
  :lonely      => "Oh. I suppose it could be."
  :sad         => "It should get another one. There's loads."
  :hide        => "Make sure my feet are in."
  :pillow      => "Whump. Do the whump."
  :flee        => "Faster than that."
  :peek        => "Is it my good torch?"
  :hold_hands  => "[companion] hasn't really got hands."
  :wave        => "Like the King does?"
  :own_up      => "Did I? All right. If I have to."
  :say_stop    => "That's quite loud for bedtime."
  :invite      => "With [danger]? If you say so."
  :just_two    => "For ever and ever. Good."
  :dream       => "So nobody's in trouble."
  :lock_door   => "And the bolt."
  :open_window => "Moths will get in."
  :letter      => "How many stamps is the sky?"
  :light_on    => "That's a waste of electric. You said."
  :make_room   => "It'll be a squash."
  :mend        => "Is it the glue I'm not allowed?"
  :tell_all    => "That would take ages. You'd want a cup of tea."
}

table when_it_strikes_home(detail: Detail) -> Reaction {
  :watching    => Reaction { does: "She stops fidgeting.", says: "All on its own? The whole time?" }
  :wave        => Reaction { does: "Under the quilt, her hand tries it.", says: "Did it wave back? No. Don't tell me." }
  :open_window => Reaction { does: "She looks at her own window for a while.", says: "Only a crack, though." }
  :lonely      => Reaction { does: "She sits right up.", says: "So it isn't stealing. It just hasn't got one of its own." }
  :invite      => Reaction { does: "She whispers it over to herself, twice.", says: "Is that all you have to say?" }
  :make_room   => Reaction { does: "She counts on her fingers.", says: "And I'm still on it? Nobody falls off?" }
  :showing_off => Reaction { does: "She stops fidgeting.", says: "So inside it's only small?" }
  :hold_hands  => Reaction { does: "Her hand finds your sleeve.", says: "You can still stand up if your knees wobble?" }
  :light_on    => Reaction { does: "She looks at you for rather a long time.", says: "Do they wait up every night?" }
  :no_fault    => Reaction { does: "She goes completely still.", says: "Say that bit again. The not my fault bit." }
  :say_stop    => Reaction { does: "She puts one hand out flat, to see how it looks.", says: "Stop. I don't like it. Like that?" }
  :tell_all    => Reaction { does: "Her eyes fill up, and she's cross about it.", says: "And it didn't get worse?" }
  :searching   => Reaction { does: "She stops fidgeting.", says: "It's noticed, then. That it's gone." }
  :peek        => Reaction { does: "One eye appears over the quilt.", says: "It's hot under there, if you stay a long time." }
  :letter      => Reaction { does: "She chews her cuff.", says: "Did I put my name on it?" }
  :sad         => Reaction { does: "She goes completely still.", says: "I thought it would be angry for ever." }
  :own_up      => Reaction { does: "She holds her breath until you've finished.", says: "It stayed up? All of it?" }
  :mend        => Reaction { does: "She looks and looks at the star.", says: "Even with the cracks?" }
  else         => Reaction {}
}

// What she says just before she quotes you. She gives the first of these objections that applies.
pub fn protest(correction: Correction, day: Day) -> Text {
  change = correction.change
  objection = if change.step == :her_idea {
    "I know it was my idea. Not tonight."
  } else if day.focus == :clings(change.part) {
    "No! Not that bit. You can't touch that bit."
  } else if day.mood == :hard {
    "No. Please. Tell it like last time."
  } else if change.tried_before > 0 {
    "You keep changing things!"
  } else if change.step == :big {
    "That's a whole different story!"
  } else {
    "That's not how it goes."
  }

  "{objection} {when(correction.quote.night, correction.tried.night)} you said,"
}

// A weekday's name is enough until that day has come round again.
fn when(then: Night, tonight: Night) -> Text {
  if then == tonight - 1 { return "Last night" }
  "On {if tonight - then < 7 { Text(calendar.weekday(then)) } else { calendar.full_name(then) }}"
}

// Even as she refuses it, you can see when a change has touched her trouble.
pub fn after_protest(correction: Correction, trouble: Trouble) -> Str {
  if correction.tried.detail.speaks_to(trouble) {
    "But she goes on looking at the place where you drew it."
  } else {
    ""
  }
}

// Everything besides her attachment that went into her answer.
pub fn circumstances(change: Change, day: Day) -> List<Text> {
  var found: List<Text> = [day.mood.title.lower_ascii()]
  if day.focus == :wonders(change.part) { found.push("curious about this part") }
  if day.focus == :clings(change.part) { found.push("clinging to this part") }
  if change.step == :big { found.push("a big leap") }
  if change.step == :her_idea { found.push("her own idea") }
  if change.tried_before > 0 { found.push("not tonight's first change") }
  found
}

pub table suggestion(detail: Detail) -> Str {
  :socks       => "Tomorrow the bed could go where the lost socks go. There's a whole land."
  :jellies     => "Tomorrow the bed could go over some mountains made of jelly. So it wouldn't hurt."
  :umbrellas   => "Tomorrow the bed could go where they grow umbrellas. In fields."
  :watching    => "What if [danger] has been watching us play? Just watching."
  :wave        => "What if I did a wave at [danger]? Only a small one."
  :open_window => "What if we didn't shut the window all the way, at the end?"
  :lonely      => "What if [danger] is new, and hasn't got anybody? I thought of that myself."
  :invite      => "What if I asked [danger] to play? I thought of that myself."
  :make_room   => "What if the bed had room for three? I thought of that myself."
  :showing_off => "What if [danger] only does it to feel big?"
  :hold_hands  => "What if me and [companion] both stood up, and held hands?"
  :light_on    => "What if somebody was waiting up when I got home? With the light on."
  :no_fault    => "What if it wasn't my fault? I thought of that myself."
  :say_stop    => "What if I told [danger] to stop, out loud? I thought of that myself."
  :tell_all    => "What if I told a grown-up, at the end? I thought of that myself."
  :searching   => "What if [danger] has lost something, and it's only looking?"
  :peek        => "What if I had a little peek out? With a torch."
  :letter      => "What if I sent [danger] a picture, at the end?"
  :sad         => "What if [danger] isn't angry, only sad? I thought of that myself."
  :own_up      => "What if I came out and said it was me? I thought of that myself."
  :mend        => "What if we went back and mended it? I thought of that myself."
  else         => ""
}

// The build works this out for the proof that she has words for every idea.
pub const can_suggest = Detail.all.filter(it => not suggestion(it).is_blank())
