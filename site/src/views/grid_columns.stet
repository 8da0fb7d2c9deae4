// The rows and columns of a grid of days. Each grid has a day's date and its seven lengths of stay,
// and some columns of its own.
import fields
import extra/data_table
import ../rules/enquiries { Sunday }
import ../rules/figures { Count }
import ../rules/limits { Rooms }
import ../rules/week { Weekday, first_night }
import ./words { day_and_date }

// `own` has the fields for the grid's own columns, whose names are such as "own.rate". A refused
// paste names the first field here that's at fault, so they're in the forecast's order.
pub data Row<T> { weekday: Weekday, date: Text, own: T, lengths: Lengths }
pub Row<T: fields.Fields> is fields.Fields

pub fn day_row<T>(sunday: Sunday, weekday: Weekday, rooms: [Rooms; 7], take own: T) -> Row<T> {
  Row { weekday, date: day_and_date(sunday, first_night + weekday), own, lengths: Lengths(rooms) }
}

// The grid edits fields by name, so each length of stay has its own. They're optional so that a
// cell can be cleared, or pasted from a blank one, which means no guests.
pub data Lengths {
  one: Count?,
  two: Count?,
  three: Count?,
  four: Count?,
  five: Count?,
  six: Count?,
  seven: Count?,
}

pub const length_fields =
  ["one", "two", "three", "four", "five", "six", "seven"].map(it => "lengths.{it}")

fn Lengths.new(rooms: [Rooms; 7]) -> Lengths {
  counts = rooms.map(it => Count { rooms: it })
  Lengths {
    one: counts[0],
    two: counts[1],
    three: counts[2],
    four: counts[3],
    five: counts[4],
    six: counts[5],
    seven: counts[6],
  }
}

pub fn Lengths.rooms(self) -> [Rooms; 7] {
  var rooms: [Rooms; 7] = [0; 7]
  for i, count in [@one, @two, @three, @four, @five, @six, @seven] {
    rooms[i] = count?.rooms else 0
  }

  rooms
}

// `takes` is the sentence that says what its cells take, and is none if they can't be edited.
pub data Column { field: Text, label: Text, width: data_table.Width = 76, takes: Text? = none }

pub const date_column = Column { field: "date", label: "Day", width: 104 }

pub const length_columns = List.filled_by(7, i => Column {
  field: length_fields[i],
  label: (i + 1).with_noun("night", "nights"),
  width: 68,
  takes: Count.misfit,
})

pub fn Column.is_editable(self) -> Bool { @takes is not none }

pub fn Column.for_table(self) -> data_table.Column {
  data_table.column(@field, @label, sortable: false, width: @width, numeric: self != date_column)
}
