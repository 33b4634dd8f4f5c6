// Callum, a bigger boy, picks on Nell while her friend Theo looks on. In the story, Theo is the
// companion and Callum is the danger.
import ../calendar { Evening }

pub const evenings: [Evening; 14] = [
  Evening {
    mood: :ordinary,
    note: "Nell came out of school without her yellow hat. You asked where it was. “Nowhere,” she said. You asked again at tea, and she left the table.",
    greeting: "I don't want a book. Make one up. One where my bed can fly. And draw it.",
    whisper: "Is the bed higher than a Year Four can reach?",
  },
  Evening {
    mood: :ordinary,
    focus: :clings(:danger),
    note: "She ate three slices of toast the minute she got in, though her lunch box had come home empty.",
    greeting: "Do the flying bed. Tell it like last time. With [danger]. I need to know where it is.",
    whisper: "[Danger] waits by the water fountain, mostly. There's one in the sky.",
  },
  Evening {
    mood: :good,
    focus: :wonders(:place),
    note: "The big ones were away on a trip, and the little ones had the whole playground. She came home muddy and loud.",
    greeting: "Does the bed only know one way? Or can it go to other places?",
    whisper: "[companion] has a wobbly tooth. Theo's got one too. Lots of people have.",
  },
  Evening {
    mood: :hard,
    focus: :clings(:rescue),
    note: "The hat turned up, on the roof of the bike shed. The caretaker got it down. Nell says she doesn't like yellow any more.",
    greeting: "When we get saved, it has to be the exact same way.",
    whisper: "[companion] saw. [companion] just stood there, being all quiet.",
  },
  Evening {
    mood: :ordinary,
    focus: :wonders(:ending),
    note: "She asked what a telltale is, and whether it goes on your record.",
    greeting: "At the end, is anybody at home? Do they know where I've been?",
    whisper: "[Danger] says if I tell, it'll be worse. In the story, I mean.",
  },
  Evening {
    mood: :good,
    focus: :wonders(:reason),
    note: "At the baths she jumped in by herself. On the way out you passed a big boy being shouted at by his brother, and she stared.",
    greeting: "Why does [danger] come after my bed? There's loads of beds.",
    whisper: "Callum looks smaller when he's wet. I expect [danger] does too.",
  },
  Evening {
    mood: :ordinary,
    focus: :wonders(:rescue),
    note: "She spent the afternoon being a lion at the bathroom mirror. Around five o'clock, she developed a tummy ache.",
    greeting: "When [danger] comes, what if there wasn't anybody to save me?",
    whisper: "I've got a big voice. It just goes in my tummy when I need it.",
  },
  Evening {
    mood: :hard,
    focus: :clings(:ending),
    note: "Mud all down the back of her coat. She fell over, she says. You've never known anyone fall over so exactly backwards.",
    greeting: "I just want to get to the end. The same end.",
    whisper: "Maybe if I wasn't so babyish, [danger] would leave the bed alone.",
  },
  Evening {
    mood: :ordinary,
    focus: :wonders(:rescue),
    note: "Theo's dad says that Theo has been having tummy aches too. The two of them walked to the corner without saying a word.",
    greeting: "Is [companion] scared as well, in the saving bit? What if we both did something?",
    whisper: "I tried giving [danger] my crisps to be nice. Now it wants them every day.",
  },
  Evening {
    mood: :good,
    note: "She was chosen to take the register to the office, and got to talk to Mrs Okafor, who has a jar of rubbers shaped like fruit.",
    greeting: "I'm ready. I've done my teeth and everything.",
    whisper: "Do grown-ups believe you if you haven't got a bruise?",
  },
  Evening {
    mood: :ordinary,
    focus: :wonders(:reason),
    note: "She wanted a different coat, different shoes and a different way of saying her Rs. You said you liked her Rs.",
    greeting: "Did I do something to [danger]? Before the story started?",
    whisper: "[Danger] does it to a boy in Reception too. And he hasn't even got a hat.",
  },
  Evening {
    mood: :hard,
    focus: :wonders(:ending),
    note: "She wouldn't go through the gate until the bell went. On the way home she said “You know…” twice, and then “Nothing.”",
    greeting: "At the end, when I get home. Would you be cross if I woke you up?",
    whisper: "I nearly told you something today. I'm keeping it in my cheek.",
  },
  Evening {
    mood: :good,
    note: "Pancakes, and nowhere to be. The yellow hat has come out from under the bed, and is being worn by a rabbit.",
    greeting: "Tell it really well tonight. I'm learning it.",
    whisper: "Tomorrow you have to be in the listening place.",
  },
  Evening {
    mood: :ordinary,
    note: "It's Sunday, and you've been waiting for the tummy ache. When you go up, she's sitting on top of the quilt with the chalks in her lap.",
    greeting: "No. You sit there. I'm telling it tonight, and you're not allowed to interrupt.",
  },
]
