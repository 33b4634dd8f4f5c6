// What Nell took from the story, in her own words.
import ../details { Detail, Trouble }
import ../people { stand_in }

// She says it outright only if the story has given her enough to go on.
pub table confession(trouble: Trouble) -> Str {
  :left_out  => "Priya plays with Marnie now. Every playtime. I just walk round the edge."
  :picked_on => "Callum takes my things and pushes me over. Nearly every day. Theo's seen."
  :guilty    => "It was me that broke Mr Bell's snow globe. Sam got in trouble, and I let him."
}

pub const keeping_it_in = "It's only a story. But I did think some things."

// The same detail can help with one trouble, and be just the wrong lesson for another.
pub fn lesson(detail: Detail, trouble: Trouble, was_told: Bool) -> Text {
  if not was_told and without_your_line(detail, trouble) is some(words) { return words }
  script(detail, trouble)
}

// By now she's talking about school, so she names the people whom the two characters stand for.
fn real_companion(trouble: Trouble) -> Str { people.name(stand_in(trouble, :companion)) }
fn real_danger(trouble: Trouble) -> Str { people.name(stand_in(trouble, :danger)) }

// The usual words for these lean on your line, which she hasn't heard if she only suggested them.
table without_your_line(detail: Detail, trouble: Trouble) -> Str? {
  :invite | :left_out => some("You can just ask. Can I play with you two? It's only six words. I counted.")
  :own_up | :guilty   => some("You can say it was you. And then it stops being Sam.")
  _       | _         => none
}

table script(detail: Detail, trouble: Trouble) -> Text {
  :wicked      | _          => "Some people are just horrible, and you have to wait until you're in a different class."
  :greedy      | _          => "If you've got a friend you have to watch out, because somebody will take them."
  :furious     | _          => "When people are cross, it has to land on somebody."
  :watching    | :left_out  => "Marnie does a lot of standing near people. I do that too."
  :watching    | _          => "{real_danger(trouble)} is always looking. So I have to be careful all the time."
  :showing_off | :picked_on => "Callum's brother is bigger than Callum. I think it goes down in a line."
  :showing_off | _          => "I expect {real_danger(trouble)} just likes making me feel small."
  :searching   | :guilty    => "Mr Bell keeps looking at the place on his desk. He misses it."
  :searching   | _          => "Maybe {real_danger(trouble)} has lost something. I don't see what that's got to do with me."
  :lonely      | :left_out  => "Marnie isn't stealing Priya. She just didn't have anybody. I know what that's like now."
  :lonely      | :picked_on => "Maybe Callum's lonely. So I suppose it's mean of me to mind."
  :lonely      | :guilty    => "Mr Bell might be lonely. That makes my tummy feel worse."
  :no_fault    | :left_out  => "It's not my fault. So it must be Marnie's."
  :no_fault    | :picked_on => "It isn't my hat, or how I talk. It's Callum that's doing it. It's not my fault."
  :no_fault    | :guilty    => "The story says it's not my fault. But the story wasn't there."
  :sad         | :left_out  => "Marnie might be sad about something. But she's still got Priya, and I haven't."
  :sad         | :picked_on => "If Callum's sad underneath, I'd better not get him in trouble."
  :sad         | :guilty    => "Mr Bell isn't hunting for me. He's sad, because it was his mum's. I'm not scared of sad."

  :hide        | _          => "If you keep really quiet, it goes past. You just have to do it every day."
  :pillow      | _          => "It's {real_companion(trouble)}'s job to do something. I'll wait until {real_companion(trouble)} does."
  :flee        | _          => "If I see {real_danger(trouble)} coming, I can go round by the bins."
  :wave        | :left_out  => "I could do a wave at Marnie. You don't have to say anything, with a wave."
  :wave        | _          => "If I wave and look cheerful, {real_danger(trouble)} might think everything's fine."
  :hold_hands  | :picked_on => "Theo's scared as well. We could be scared next to each other."
  :hold_hands  | _          => "If I hold on to {real_companion(trouble)} the whole time, nothing else can happen."
  :peek        | :guilty    => "I could look at Mr Bell when he does the register. I've been looking at his shoes."
  :peek        | _          => "I can see {real_danger(trouble)} from behind the shed, and nobody can see me."
  :invite      | :left_out  => "You can just ask. It's only six words. I counted."
  :invite      | :picked_on => "If I'm nice enough to Callum, and let him have a go of everything, he might stop."
  :invite      | :guilty    => "If I'm extra friendly to Mr Bell, it might sort of cancel out."
  :say_stop    | :left_out  => "I'm going to tell Marnie to STOP playing with Priya."
  :say_stop    | :picked_on => "I'm allowed to say stop. Even to a Year Four. I've been practising into my pillow."
  :say_stop    | :guilty    => "Next time Mr Bell asks who did it, I'll tell him to stop going on about it."
  :own_up      | :left_out  => "I could say sorry to Priya. I don't know what for, but it must be something."
  :own_up      | :picked_on => "I should say sorry to Callum, for being in the way."
  :own_up      | :guilty    => "You can say it was you, and the sky stays up. And then it stops being Sam."

  :just_two    | _          => "Two is the right number. You don't need anybody else, or to tell them things."
  :dream       | _          => "If you pretend it didn't happen, it nearly didn't."
  :lock_door   | _          => "Home's all right, because you can shut school out of it."
  :open_window | :left_out  => "If Marnie came over by herself, I wouldn't go away."
  :open_window | _          => "You never know who might come in. I'd like mine shut, please."
  :light_on    | :picked_on => "You'd be there, if I ever did want to say the rest."
  :light_on    | _          => "It's nice that you wait up. You can't come to school, though."
  :letter      | :guilty    => "You can say a bit of sorry with a picture, if you can't with your mouth."
  :letter      | _          => "I could do {real_danger(trouble)} a picture. Then I wouldn't have to talk about it."
  :make_room   | :left_out  => "Priya can have two friends, and I'm still one of them. Nobody falls off."
  :make_room   | :picked_on => "I have to let Callum join in, even when I don't want to."
  :make_room   | :guilty    => "Everybody can be friends at the end, and nobody needs to know who did what."
  :tell_all    | :left_out  => "You could ring Priya's mum and make her play with me."
  :tell_all    | :picked_on => "Telling isn't telltaling, if it's to make something stop. Will you come in with me?"
  :tell_all    | :guilty    => "If I tell a grown-up at home, then it's told, and I don't have to do anything else."
  :mend        | :left_out  => "If I make Priya something really good, she'll have to come back."
  :mend        | :picked_on => "It's up to me to fix it, by myself."
  :mend        | :guilty    => "It won't be the same, but you can still mend it a bit. I've made one out of a jam jar."
  _            | _          => ""
}

test "every lesson has words, with no blanks left in them" {
  detail = each(Detail.all.filter(it => it.theme is not none))
  words = lesson(detail, each(Trouble.all), each(true, false))
  expect not words.is_empty() and not words.has('[')
}
