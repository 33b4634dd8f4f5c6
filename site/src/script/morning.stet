// What you see through the school railings on the Monday after.
import ../details { Detail, Part, Trouble }
import ../people { Person }
import ../retelling

pub table title(needs_met: Int) -> Str {
  0    => "Somewhere safe to land"
  1    => "A window open a crack"
  2    => "Most of the way there"
  else => "She tells it her own way"
}

// Nobody is in more than one trouble.
pub table role(person: Person) -> Str {
  :priya   => "her best friend, who has been playing with someone else"
  :marnie  => "the new girl"
  :theo    => "her friend, who sees it all and is frightened too"
  :callum  => "the big boy who picks on her"
  :sam     => "her friend, who got the blame"
  :mr_bell => "the teacher whose snow globe she broke"
}

// Each of the three lessons decides one sentence, and they read in any combination.
pub fn sentence(detail: Detail, trouble: Trouble) -> Str {
  match retelling.progress(detail, trouble) {
    :whole_way => when_it_helped(trouble, detail.part)
    :first_step => when_it_was_a_start(trouble, detail.part)
    :neither => when_it_did_not(trouble, detail.part)
  }
}

table when_it_helped(trouble: Trouble, part: Part) -> Str {
  :left_out  | :reason => "Marnie is alone by the coats, and for the first time Nell seems to notice."
  :left_out  | :rescue => "When the two girls go out to play, she walks the whole way across the playground, and says six words."
  :left_out  | _       => "At home time the long rope comes back untied, and filthy at both ends."
  :picked_on | :reason => "She wears the yellow hat."
  :picked_on | :rescue => "By the water fountain a very small person says something so loudly that the pigeons leave, and Theo steps up beside her."
  :picked_on | _       => "Then she comes back for your hand, and takes you to the office, and tells it all from the beginning."
  :guilty    | :reason => "Mr Bell is on the gate, and Nell looks right at him. He's only a tired man with glasses on a string."
  :guilty    | :rescue => "You can't hear what she tells him, but you see him crouch down to listen, and then go to find Sam."
  :guilty    | _       => "By home time there's a jam jar on his desk. When you shake it, it snows."
}

table when_it_was_a_start(trouble: Trouble, part: Part) -> Str {
  :left_out  | :reason => "Marnie is by the coats, and Nell still goes round her, but she looks back twice."
  :left_out  | :rescue => "When the two girls go out to play, she gets halfway across the playground, and does a very small wave."
  :left_out  | _       => "At home time she says that Marnie could hold one end of the long rope some day, if she asked."
  :picked_on | :reason => "The yellow hat comes out of her bag, though it only gets as far as her pocket."
  :picked_on | :rescue => "She says nothing at the water fountain, but she goes the short way, holding Theo's hand."
  :picked_on | _       => "She doesn't ask you to come in, but when you say that you'll have a word at the office, she nods."
  :guilty    | :reason => "Mr Bell is on the gate, still very tall, but Nell can see that he's missing something."
  :guilty    | :rescue => "She only says good morning to him, but she says it to his face, and not to his shoes."
  :guilty    | _       => "The jam jar isn't ready, but by home time there's a picture of snow on his desk, with no name on it."
}

table when_it_did_not(trouble: Trouble, part: Part) -> Str {
  :left_out  | :reason => "Marnie is by the coats, and Nell goes round her as if she had spikes."
  :left_out  | :rescue => "When the two girls go out to play, she gets halfway across the playground, and the words don't come."
  :left_out  | _       => "At home time she wants to know who Priya likes best. You'll tell it again tonight."
  :picked_on | :reason => "The yellow hat stays in her bag, just in case it was the hat."
  :picked_on | :rescue => "She goes the long way round the water fountain, with Theo a step behind."
  :picked_on | _       => "She doesn't ask you to come in. You decide to have a word at the office anyway."
  :guilty    | :reason => "Mr Bell is on the gate, and to Nell he's still about forty feet tall."
  :guilty    | :rescue => "She stops in front of him, opens her mouth, and says good morning."
  :guilty    | _       => "The jam jar stays under her bed, half made. You'll tell it again tonight."
}

test "each part of each trouble has its own sentence for a miss, a first step and the whole way" {
  all = Detail.all.filter_map(detail => Text(sentence(detail, try detail.theme)))
  expect Set.of(all).size == 27
}
