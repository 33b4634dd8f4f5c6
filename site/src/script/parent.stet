// Your side of the story: what you can choose, and the words in which you then tell it.
import ../cast
import ../details { Detail, Part }

pub table question(part: Part) -> Str {
  :companion => "Who flies with her?"
  :place     => "Where does the bed go?"
  :danger    => "What's waiting in the sky?"
  :reason    => "Why is [danger] like that?"
  :rescue    => "How are they saved?"
  :ending    => "How does it end?"
}

// These teach the game, each on the night when it starts to matter.
pub table tip(night: Int) -> Str {
  2    => "From tonight you can change the story. The hearts show how attached she is to the way it went last time."
  3    => "A good day leaves more room for change, and so does a part that she asks about. The reason, the rescue and the ending are where a story can help."
  4    => "After a hard day, she may just need it the same."
  7    => "You're starting to see what the story could say. A part that you've made braver can now be made braver still."
  12   => "She'll be telling it herself soon, and a change needs a couple of tellings to stick."
  else => ""
}

pub table label(detail: Detail) -> Str {
  :fox         => "[fox]"
  :bear        => "[bear]"
  :owl         => "[owl]"
  :sea         => "Over the sea"
  :forest      => "Over the forest"
  :rooftops    => "Over the rooftops"
  :socks       => "The Land of Lost Socks"
  :jellies     => "The Jelly Mountains"
  :umbrellas   => "The Umbrella Fields"
  :dragon      => "The Dragon"
  :giant       => "The Giant"
  :storm       => "The Storm"
  :wicked      => "It's just wicked"
  :greedy      => "It wants [companion]"
  :furious     => "It's furious"
  :showing_off => "It likes to feel big"
  :watching    => "It's been watching"
  :searching   => "It's lost something"
  :no_fault    => "It's not her fault"
  :lonely      => "It's new, and lonely"
  :sad         => "It's sad, not angry"
  :hide        => "She hides"
  :pillow      => "[companion] fights it"
  :flee        => "They fly away"
  :peek        => "She peeks out"
  :hold_hands  => "They hold hands"
  :wave        => "She waves"
  :own_up      => "She owns up"
  :say_stop    => "She says stop"
  :invite      => "She asks it to play"
  :just_two    => "Just the two of them"
  :dream       => "It was all a dream"
  :lock_door   => "They lock the door"
  :open_window => "A window left open"
  :letter      => "She sends a picture"
  :light_on    => "Someone waits up"
  :make_room   => "Room for three"
  :mend        => "They go back to help"
  :tell_all    => "She tells a grown-up"
}

pub table line(detail: Detail) -> Str {
  :fox         => "One night Nell's bed floated out of the window, with [fox] at the end of it, doing the steering."
  :bear        => "One night Nell's bed floated out of the window, with [bear] at the end of it, making it tip a bit."
  :owl         => "One night Nell's bed floated out of the window, with [owl] at the end of it, reading the map."
  :sea         => "They flew over the sea, so low that a whale blew spray on the sheets."
  :forest      => "They flew over the forest, so low that the pine trees tickled the mattress."
  :rooftops    => "They flew over the rooftops, and warmed their toes on the chimney smoke."
  :socks       => "They flew over the Land of Lost Socks, where not one of them matches and nobody minds."
  :jellies     => "They flew over the Jelly Mountains, which wobbled politely as they passed."
  :umbrellas   => "They flew over the Umbrella Fields, where it rains upwards on Thursdays."
  :dragon      => "Then out from behind the moon came the Dragon, with smoke in its teeth."
  :giant       => "Then up stood the Giant, so tall that it had stars stuck in its hair."
  :storm       => "Then in rolled the Storm, grumbling, with its pockets full of lightning."
  :wicked      => "[Danger] was wicked, right down to the bottom, and nothing could be done about it."
  :greedy      => "[Danger] wanted to snatch [companion] away, and never give [companion] back."
  :furious     => "[Danger] was furious, and was hunting for somebody to punish."
  :showing_off => "[Danger] picked on small things, because that was the only way it could feel big."
  :watching    => "[Danger] had been following them all night, a little way off, watching them have fun."
  :searching   => "[Danger] was searching for something: a star that used to hang just there."
  :no_fault    => "It was nothing that Nell had done. [Danger] had no right, and it was not her fault."
  :lonely      => "[Danger] was new to that sky, and didn't know anybody, and didn't know how to ask."
  :sad         => "[Danger]'s best star was broken. Underneath all the roaring, it was only sad."
  :hide        => "So Nell hid under the quilt, and kept very quiet until [danger] had gone by."
  :pillow      => "So [companion] jumped up with a pillow, and fought [danger] off all alone."
  :flee        => "So Nell held on tight to [companion], and the bed flew away faster than anything."
  :peek        => "So Nell lifted one corner of the quilt, switched on her torch, and had a proper look."
  :hold_hands  => "So Nell stood up beside [companion], with wobbly knees, and they held hands until it passed."
  :wave        => "So Nell slowed the bed right down, and gave [danger] a very small wave."
  :own_up      => "So Nell came out and said, ‘It was me who bumped your sky. I'm sorry.’ And the sky stayed up."
  :say_stop    => "So Nell stood up tall and said, in her biggest voice, ‘Stop. I don't like it.’"
  :invite      => "So Nell took a breath and said, ‘We're playing flying. Do you want to play too?’"
  :just_two    => "Then they flew home, just Nell and [companion] and nobody else, for ever. The end."
  :dream       => "Then Nell woke up, and it was all a dream, so none of it counted. The end."
  :lock_door   => "Then they flew home, and locked the door, and never told a soul. The end."
  :open_window => "Then they flew home, and left the window open a crack, in case anyone came by. The end."
  :letter      => "Then they flew home, and Nell drew [danger] a picture, and posted it to the sky. The end."
  :light_on    => "Then they flew home, where somebody had waited up with the landing light on. The end."
  :make_room   => "Then everybody budged up, and it turned out that the bed had room for three. The end."
  :mend        => "Then they went back with glue, and mended a star. The cracks showed, and it still shone. The end."
  :tell_all    => "Then Nell flew home, woke a grown-up and told the whole thing. And she was believed. The end."
}

// The build works this out for the proof that a night's first lines don't depend on its characters.
pub const without_characters = Detail.all.filter(it => not cast.has_characters(line(it)))
