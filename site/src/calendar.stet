// The two weeks, and what each day of them did to Nell.
import ./days/guilty
import ./days/left_out
import ./days/picked_on
import ./details { Trouble }
import ./temper { Day, Focus, Mood }

// You tell the story on thirteen nights, and she tells it on the fourteenth.
pub const your_nights = 13
pub const her_night = 14

pub type Night = Int where 1 <= it <= her_night

pub data Evening {
  mood: Mood,
  focus: Focus = :nothing,
  // What you noticed today.
  note: Str,
  // What she says as you sit down. It gives away the part that's on her mind.
  greeting: Str,
  // What slips out once the light is off.
  whisper: Str = "",
}

pub fn evening(trouble: Trouble, night: Night) -> Evening {
  match trouble {
    :left_out => left_out.evenings[night - 1]
    :picked_on => picked_on.evenings[night - 1]
    :guilty => guilty.evenings[night - 1]
  }
}

pub fn day(trouble: Trouble, night: Night) -> Day {
  today = evening(trouble, night)
  Day { mood: today.mood, focus: today.focus }
}

const weekdays: [Str; 7] = [
  "Monday", "Tuesday", "Wednesday", "Thursday", "Friday", "Saturday", "Sunday",
]

pub fn weekday(night: Night) -> Str { weekdays[(night - 1) % 7] }

// Names a night so that it can't be taken for another, as in "the second Tuesday".
pub fn full_name(night: Night) -> Text {
  "the {if night <= 7 { "first" } else { "second" }} {weekday(night)}"
}

expect full_name(1) == "the first Monday"
expect full_name(7) == "the first Sunday"
expect full_name(8) == "the second Monday"

test "every night has its words, and only the last has no whisper" {
  night = each(1..=her_night)
  today = evening(each(Trouble.all), night)
  expect not today.note.is_empty() and not today.greeting.is_empty()
  expect today.whisper.is_empty() == (night == her_night)
}
