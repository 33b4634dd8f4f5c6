// Each detail in Nell's own words, for the last night.
import ../details { Detail }
import ../retelling
import ../tale { Tale }

// Her words depend on what she has heard, and not on who gets the credit: an idea of hers that you
// went on to tell has all that you put in it.
pub fn line(tale: Tale, detail: Detail) -> Text {
  script = if tale.has_told(detail) { from_your_line(detail) } else { from_her_idea(detail) }
  retelling.her_cast(tale).fill(script)
}

// Each of these has only what's in parent.line.
table from_your_line(detail: Detail) -> Str {
  :fox         => "Once upon a time it was me. And my bed went out the window, and [fox] did the steering."
  :bear        => "Once upon a time it was me. And my bed went out the window, and [bear] made it go all tippy."
  :owl         => "Once upon a time it was me. And my bed went out the window, and [owl] had the map."
  :sea         => "And we went over the sea, and the whale did its spray."
  :forest      => "And we went over the forest, and it tickled."
  :rooftops    => "And we went over the roofs, and got warm toes."
  :socks       => "And we went over the Land of Lost Socks, which is real."
  :jellies     => "And we went over the Jelly Mountains, and they all went wobble."
  :umbrellas   => "And we went over the Umbrella Fields, and it rained upwards, because it was Thursday."
  :dragon      => "And then, you have to gasp, there was the Dragon."
  :giant       => "And then, you have to gasp, up stood the Giant."
  :storm       => "And then, you have to gasp, in came the Storm."
  :wicked      => "And it was wicked to the bottom, and you can't do anything about it."
  :greedy      => "And it wanted to take [companion] and not give [companion] back."
  :furious     => "And it was furious, and somebody was going to get punished."
  :showing_off => "And it only picks on small things so it can feel big."
  :watching    => "And it had been watching us the whole time, from a little way off."
  :searching   => "And it was looking and looking for its star."
  :no_fault    => "And it wasn't anything I did. It was not. My. Fault."
  :lonely      => "But it was only new. It didn't know anybody, and it didn't know how you ask."
  :sad         => "But really it was sad, underneath, because of its best star."
  :hide        => "So I went under the quilt, and I didn't make a sound."
  :pillow      => "So [companion] did the fighting with the pillow, and I didn't have to."
  :flee        => "So I held on to [companion] really tight, and we went away fast."
  :peek        => "So I got my torch, and I had a proper look."
  :hold_hands  => "So me and [companion] held hands, even with the knees."
  :wave        => "So I slowed down, and I did a wave. This big."
  :own_up      => "So I came out, and I said, it was me, I'm sorry. And the sky stayed up."
  :say_stop    => "So I stood up, like this, and I said STOP. I don't LIKE it."
  :invite      => "So I did a breath, and I said, do you want to play too?"
  :just_two    => "And we went home, just me and [companion], for ever. The end."
  :dream       => "And it was all a dream, so it didn't count. The end."
  :lock_door   => "And we locked the door, and we never told a soul. The end."
  :open_window => "And we left the window open a crack, just in case. The end."
  :letter      => "And I did it a picture, and posted it to the sky. The end."
  :light_on    => "And somebody had waited up, with the light on. The end."
  :make_room   => "And everybody budged up, and there was room for three. The end."
  :mend        => "And we went back with the glue, and it had cracks, and it still shone. The end."
  :tell_all    => "And I woke up a grown-up and told the whole thing, and they believed me. The end."
}

// Each of these has only what's in nell.suggestion. She never suggests the other details.
table from_her_idea(detail: Detail) -> Str {
  :socks       => "And we went over the Land of Lost Socks, which is real."
  :jellies     => "And we went over the mountains made of jelly, so it didn't even hurt."
  :umbrellas   => "And we went over where they grow the umbrellas. Fields and fields of them."
  :showing_off => "And it only does it so it can feel big."
  :watching    => "And it had been watching us play. Just watching and watching."
  :searching   => "And it had lost something, and it was only looking. Looking and looking."
  :no_fault    => "And it wasn't my fault. It was not. My. Fault."
  :lonely      => "But it was only new, and it hadn't got anybody. Not anybody at all."
  :sad         => "But it wasn't even angry. Really it was only sad."
  :peek        => "So I got a torch, and I had a peek out. Only a little peek."
  :hold_hands  => "So me and [companion] both stood up, and we held hands. Like this."
  :wave        => "So I did a wave at it. Only a small one. This big."
  :own_up      => "So I came out, and I said, it was me. It was ME."
  :say_stop    => "So I told it to STOP. Out loud, like this. STOP."
  :invite      => "So I asked it to play. I just went and asked it."
  :open_window => "And we didn't shut the window. Not all the way. The end."
  :letter      => "And I sent it a picture, just for it. The end."
  :light_on    => "And I got home, and somebody was waiting up, with the light on. The end."
  :make_room   => "And the bed had room for three. THREE. The end."
  :mend        => "And we went back, and we mended it. We really did. The end."
  :tell_all    => "And I told a grown-up. I really did. The end."
  else         => ""
}
