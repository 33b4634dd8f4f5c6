// Nell's best friend Priya has taken up with Marnie, who's new. In the story, Priya is the
// companion and Marnie is the danger.
import ../calendar { Evening }

pub const evenings: [Evening; 14] = [
  Evening {
    mood: :ordinary,
    note: "Nell came out of school last, on her own. You asked how it was. “Fine,” she told her shoes. You asked again at tea, and she left the table.",
    greeting: "I don't want a book. Make one up. One where my bed can fly. And draw it.",
    whisper: "That's [companion]'s place, next to me. It's been [companion]'s place since nursery.",
  },
  Evening {
    mood: :ordinary,
    focus: :clings(:companion),
    note: "The long skipping rope came home still tied in your knot. It's the kind that needs a friend to turn it.",
    greeting: "Do the flying bed. Tell it like last time. It has to have [companion] in it.",
    whisper: "[Danger] has a pencil case with sequins that go both ways. You didn't say, but it has.",
  },
  Evening {
    mood: :good,
    focus: :wonders(:place),
    note: "Painting day. She came out green to the elbows, and sang in the bath for the first time in a while.",
    greeting: "Does the bed only know one way? Or can it go to other places?",
    whisper: "[companion] can do cartwheels. Priya can do cartwheels too. It's just a coincidence.",
  },
  Evening {
    mood: :hard,
    focus: :clings(:ending),
    note: "At the gate Priya ran past, arm in arm with a girl you didn't know. Nell made a close study of the fence.",
    greeting: "Do the end properly tonight. The exact same end.",
    whisper: "[Danger] wasn't even in this sky before Christmas. Everything was fine before Christmas.",
  },
  Evening {
    mood: :ordinary,
    focus: :wonders(:reason),
    note: "The class photo came home. By tea time there was a banana sticker over one of the faces.",
    greeting: "What does [danger] do all day, when it isn't in the story?",
    whisper: "Marnie has her lunch with the teacher sometimes. I don't know why I thought of that.",
  },
  Evening {
    mood: :good,
    focus: :wonders(:rescue),
    note: "At the park she watched some children building a dam for ten whole minutes. Then she handed one of them a stick.",
    greeting: "When [danger] comes, do I always have to do the same thing?",
    whisper: "[Danger] doesn't actually bite. It just stands where I used to stand.",
  },
  Evening {
    mood: :ordinary,
    focus: :wonders(:ending),
    note: "She lined up her animals along the pillow, two by two. There was one left over, and it bothered her all afternoon.",
    greeting: "How many people can a flying bed hold? At the end, when it's tired?",
    whisper: "Can you have two best friends? Or does one of them have to be second?",
  },
  Evening {
    mood: :hard,
    focus: :clings(:rescue),
    note: "They had to choose partners for the trip. Nell was with Miss Hale. “She's a very good partner,” Nell said, and her chin went.",
    greeting: "Just tell it. And when we get saved, don't do anything funny.",
    whisper: "[companion] didn't even look round.",
  },
  Evening {
    mood: :ordinary,
    focus: :wonders(:reason),
    note: "She asked how far away Leeds is, and whether you can keep your old friends if you move from there.",
    greeting: "Where did [danger] live before? Did it want to come here?",
    whisper: "I saw [danger] crying by the coats. It said it was hay fever.",
  },
  Evening {
    mood: :good,
    note: "There was half a biscuit in her pocket, wrapped in a paper towel. Priya had saved it for her. Nell isn't going to eat it.",
    greeting: "I'm ready. I've done my teeth and everything.",
    whisper: "[companion] does still like me. I think [companion] just likes two things.",
  },
  Evening {
    mood: :ordinary,
    focus: :wonders(:rescue),
    note: "Through the railings you saw her walk halfway across the playground toward two girls, stop, and do up a shoe that has no laces.",
    greeting: "When [danger] is right there in front of me, what would I even say?",
    whisper: "You need three for the long rope, actually. Two to turn and one to jump.",
  },
  Evening {
    mood: :hard,
    focus: :wonders(:ending),
    note: "Party invitations went round. Nell found hers at the bottom of her bag at six o'clock, after three hours of being sure there wasn't one.",
    greeting: "My eyes are just tired. What happens to [danger] at the end, when we've gone?",
    whisper: "[Danger] did my name with two Ls and a star. It didn't have to do a star.",
  },
  Evening {
    mood: :good,
    note: "Pancakes, and nowhere to be. You heard her in the hall, telling the flying bed to the coats.",
    greeting: "Tell it really well tonight. I'm learning it.",
    whisper: "Tomorrow you have to be in the listening place.",
  },
  Evening {
    mood: :ordinary,
    note: "Her school bag is by the door already. When you go up, she's sitting on top of the quilt with the chalks in her lap.",
    greeting: "No. You sit there. I'm telling it tonight, and you're not allowed to interrupt.",
  },
]
