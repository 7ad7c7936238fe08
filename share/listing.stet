// A trip as the planner writes it, with its terminals' names and Delhi's clock times.
import time { Date, TimeOfDay }
import unicode
import ./delhi

const longest_trip = 6h

pub fn tidy(name: Str) -> Text { unicode.words(name).join(" ") }

// What a reader sees of a name. Pasted text may have direction marks or zero-width spaces.
pub fn visible(name: Str) -> Text {
  tidy(unicode.split_where(name, c => unicode.is_default_ignorable(c)).join(""))
}

// Names with the same key are one terminal.
pub fn terminal_key(name: Str) -> Text { unicode.name_key(visible(name)) }

pub fn is_name(text: Str, max_length: Int) -> Bool {
  text.char_count() <= max_length and not tidy(text).is_empty()
}

pub type RouteName = Text where is_name(it, 16), "Enter a route number, of up to 16 characters."
pub type TerminalName = Text where is_name(it, 60), "Name a terminal, in up to 60 characters."

pub data Listing {
  route: RouteName,
  date: Date,
  origin: TerminalName,
  departs: TimeOfDay,
  destination: TerminalName,
  arrives: TimeOfDay,
}

pub const bad_times = "A trip has to arrive after it leaves, and within 6 hours."

// When it departs and arrives, or none if those times can't be right.
pub fn Listing.times(self) -> (Moment, Moment)? {
  (departs, arrives) = delhi.span(@date, @departs, @arrives)
  if departs < arrives <= departs + longest_trip { (departs, arrives) } else { none }
}
