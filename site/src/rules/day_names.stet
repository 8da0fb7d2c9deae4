// The names of days, as the rows of a pasted report begin with them.
import unicode
import ./week { Weekday }

const names = ["sunday", "monday", "tuesday", "wednesday", "thursday", "friday", "saturday"]

// The day that the label's first word names in English, whole or by its first three letters.
fn day_named(label: Str) -> Weekday? {
  words = unicode.split_where(label, char => not unicode.is_word_char(char))
  word = (try words.first_where(it => not it.is_empty())).lower_ascii()
  Weekday(try names.find_where(name => word == name or word == name[..3]))
}

expect day_named(each("Wed", "WEDNESDAY", "wed.", "Wed, Apr 7", "\u{a0}Wed-07", "(Wed)")) == 3
expect day_named(each("", "We", "Weds", "Wedding", "7 Wed", "Mercredi")) is none

pub data Misplaced { named: Weekday, lands_on: Weekday }

// The first label that names another day than its own, if they go on the days in turn from `first`.
pub fn first_misplaced(labels: [Text], first: Weekday) -> Misplaced? {
  for lands_on in first..min(7, first + labels.size) {
    named = day_named(labels[lands_on - first]) else continue
    if named != lands_on { return Misplaced { named, lands_on } }
  }

  none
}

expect first_misplaced(["Fri", "Sat", "Sun"], 5) is none
expect first_misplaced(["", "Fri", "Sun"], 4) == Misplaced { named: 0, lands_on: 6 }
