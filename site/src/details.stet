// What a story is made of. It has six parts, and a telling has one detail for each.

// What's wrong at school. The player is never told which of these it is.
pub type Trouble = left_out | picked_on | guilty

// `first_hearts` is how attached Nell is to a detail on first hearing it, and `most_hearts` is how
// attached she grows by hearing it again.
pub table Part | title: Str      | first_hearts: Int | most_hearts: Int {
  companion    | "The companion" | 3                 | 4
  place        | "The journey"   | 1                 | 2
  danger       | "The danger"    | 2                 | 4
  reason       | "The reason"    | 1                 | 3
  rescue       | "The rescue"    | 1                 | 4
  ending       | "The ending"    | 1                 | 3
}

pub const part_count = 6

// These are the parts from which she can learn something.
pub const lesson_parts: List<Part> = [:reason, :rescue, :ending]

// Each of the lesson parts is a grid of nine. For every trouble there's a safe detail, with a
// boldness of 0, then a braver one, and last the one that would really help with it. The three
// places with a boldness of 1 are Nell's own inventions.
pub table Detail | part: Part | boldness: Int | theme: Trouble? {
  fox            | :companion | 0             | none
  bear           | :companion | 0             | none
  owl            | :companion | 0             | none
  sea            | :place     | 0             | none
  forest         | :place     | 0             | none
  rooftops       | :place     | 0             | none
  socks          | :place     | 1             | none
  jellies        | :place     | 1             | none
  umbrellas      | :place     | 1             | none
  dragon         | :danger    | 0             | none
  giant          | :danger    | 0             | none
  storm          | :danger    | 0             | none
  wicked         | :reason    | 0             | some(:picked_on)
  greedy         | :reason    | 0             | some(:left_out)
  furious        | :reason    | 0             | some(:guilty)
  showing_off    | :reason    | 1             | some(:picked_on)
  watching       | :reason    | 1             | some(:left_out)
  searching      | :reason    | 1             | some(:guilty)
  no_fault       | :reason    | 2             | some(:picked_on)
  lonely         | :reason    | 2             | some(:left_out)
  sad            | :reason    | 2             | some(:guilty)
  hide           | :rescue    | 0             | some(:guilty)
  pillow         | :rescue    | 0             | some(:picked_on)
  flee           | :rescue    | 0             | some(:left_out)
  peek           | :rescue    | 1             | some(:guilty)
  hold_hands     | :rescue    | 1             | some(:picked_on)
  wave           | :rescue    | 1             | some(:left_out)
  own_up         | :rescue    | 2             | some(:guilty)
  say_stop       | :rescue    | 2             | some(:picked_on)
  invite         | :rescue    | 2             | some(:left_out)
  just_two       | :ending    | 0             | some(:left_out)
  dream          | :ending    | 0             | some(:guilty)
  lock_door      | :ending    | 0             | some(:picked_on)
  open_window    | :ending    | 1             | some(:left_out)
  letter         | :ending    | 1             | some(:guilty)
  light_on       | :ending    | 1             | some(:picked_on)
  make_room      | :ending    | 2             | some(:left_out)
  mend           | :ending    | 2             | some(:guilty)
  tell_all       | :ending    | 2             | some(:picked_on)
}

// Whether this detail is on the way to what she needs, or is that very thing.
pub fn Detail.speaks_to(self, trouble: Trouble) -> Bool { @theme == trouble and @boldness > 0 }

// Whether this is the very thing that she needs to hear.
pub fn Detail.answers(self, trouble: Trouble) -> Bool { @theme == trouble and @boldness == 2 }

// The first step toward what she needs in a lesson's part, and the very thing.
pub fn first_step(trouble: Trouble, part: Part) -> Detail { in_grid(trouble, part, 1) }
pub fn boldest(trouble: Trouble, part: Part) -> Detail { in_grid(trouble, part, 2) }

fn in_grid(trouble: Trouble, part: Part, boldness: Int) -> Detail {
  claim result.part == part and result.theme == trouble and result.boldness == boldness

  Detail.all.first_where(it => it.part == part and it.theme == trouble and it.boldness == boldness)
    else panic("only a lesson's part has a grid")
}

// A small change is one move in a lesson's grid. The other parts have no grid, and it's only her
// attachment that makes them hard to change.
pub fn is_small_change(from: Detail, to: Detail) -> Bool {
  spec is_along = from.theme == to.theme and from.boldness - to.boldness is 1 | -1
  spec is_across = from.theme != to.theme and from.boldness == to.boldness
  claim result == (not lesson_parts.has(from.part) or is_along or is_across)

  // There's no slipping from a safe detail to the boldest, or to a braver one about another
  // trouble.
  claim if lesson_parts.has(from.part) and result {
    to.boldness <= from.boldness + (if from.theme == to.theme { 1 } else { 0 })
  }

  if from.theme is none { return true }
  (from.boldness - to.boldness).abs() + (if from.theme == to.theme { 0 } else { 1 }) == 1
}
