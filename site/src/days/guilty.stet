// Nell broke her teacher's snow globe, and her friend Sam got the blame. In the story, Sam is the
// companion and Mr Bell, the teacher, is the danger.
import ../calendar { Evening }

pub const evenings: [Evening; 14] = [
  Evening {
    mood: :ordinary,
    note: "Nell came out of school with one cuff wet and glitter in the wool. You asked what they'd been making. “Nothing,” she said, and later she left her pudding.",
    greeting: "I don't want a book. Make one up. One where my bed can fly. And draw it.",
    whisper: "[companion] didn't do anything, you know. [companion] was only standing there.",
  },
  Evening {
    mood: :ordinary,
    focus: :clings(:companion),
    note: "She asked for two biscuits in her lunch box, because one is for Sam. It came home again, uneaten.",
    greeting: "Do the flying bed. Tell it like last time. [companion] has to be allowed to come.",
    whisper: "[Danger] has glasses on a string. It looks at everybody over the top, one at a time.",
  },
  Evening {
    mood: :good,
    focus: :wonders(:place),
    note: "They had a supply teacher, who did music all afternoon. Nell came home and played the saucepans.",
    greeting: "Does the bed only know one way? Or can it go to other places?",
    whisper: "[companion] isn't allowed out at playtime this week. Nor is Sam. It's going round.",
  },
  Evening {
    mood: :hard,
    focus: :clings(:rescue),
    note: "She was given a sticker for being sensible. You found it later in the bin, folded very small.",
    greeting: "When we get saved, it has to be the exact same way.",
    whisper: "[Danger] thinks I'm one of the good ones.",
  },
  Evening {
    mood: :ordinary,
    focus: :wonders(:reason),
    note: "Mr Bell was on the gate, and said good afternoon. Nell went round the far side of you, like a moon.",
    greeting: "What was [danger] doing before we came? Was it cross already?",
    whisper: "[Danger] had a thing on its desk that snowed. It hasn't now.",
  },
  Evening {
    mood: :good,
    focus: :wonders(:ending),
    note: "You knocked the handle off your favourite mug, said a word, and glued it back on. She watched the whole operation without blinking.",
    greeting: "After the end, could the bed ever go back? If it had left something?",
    whisper: "Did the mug mind? Do you still like it the same?",
  },
  Evening {
    mood: :ordinary,
    focus: :wonders(:rescue),
    note: "Hide and seek at Grandma's. Nell hid so well that everyone gave up, and she came out by herself, in tears.",
    greeting: "If [danger] never finds me, does that count as being saved?",
    whisper: "If you don't say anything at all, that's not a lie. Is it?",
  },
  Evening {
    mood: :hard,
    focus: :clings(:reason),
    note: "Sam's mum was called in after school. Nell saw them through the window, and was sick in the car.",
    greeting: "Don't say anything new about [danger]. I don't want to know.",
    whisper: "[companion] keeps saying it wasn't me, it wasn't me. And nobody believes it except one person.",
  },
  Evening {
    mood: :ordinary,
    focus: :wonders(:ending),
    note: "She emptied her money box on the carpet and asked what you could get for one pound forty. Something made of glass, say.",
    greeting: "At the end, is it too late? Is the end always too late?",
    whisper: "I only wanted to see it snow. In the story. I only wanted one go.",
  },
  Evening {
    mood: :good,
    note: "Sam was allowed out at playtime again, and picked Nell first for his team. She seems both delighted and appalled.",
    greeting: "I'm ready. I've done my teeth and everything.",
    whisper: "It's worse when [companion] is nice to me.",
  },
  Evening {
    mood: :ordinary,
    focus: :wonders(:rescue),
    note: "She was last out. Mr Bell says that she came up to his desk three times today, and each time asked to sharpen the same pencil.",
    greeting: "What if I went right up to [danger]? What would come out of my mouth?",
    whisper: "Would you still do my story if I was the baddie in it?",
  },
  Evening {
    mood: :hard,
    focus: :wonders(:reason),
    note: "In show and tell, Mr Bell brought a photograph of his mother, in front of a shelf of snow globes. Nell hasn't spoken since.",
    greeting: "Has [danger] got a mum? Is that why?",
    whisper: "[Danger] didn't even shout. It just picked up all the little bits, one at a time.",
  },
  Evening {
    mood: :good,
    note: "Pancakes, and nowhere to be. A jam jar has gone missing, and so has the glitter.",
    greeting: "Tell it really well tonight. I'm learning it.",
    whisper: "Tomorrow you have to be in the listening place.",
  },
  Evening {
    mood: :ordinary,
    note: "She's been quiet all day, in a busy sort of way. When you go up, she's sitting on top of the quilt with the chalks in her lap.",
    greeting: "No. You sit there. I'm telling it tonight, and you're not allowed to interrupt.",
  },
]
