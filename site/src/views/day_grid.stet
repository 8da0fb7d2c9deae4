// What the forecast's grid and the bookings' have in common: a row for each day, with a column for
// each length of stay.
import fields
import extra/data_table
import extra/data_table/grid
import ../rules/bookings { Rooms }
import ../rules/figures { Count }

// The grid edits fields by name, so each length of stay has its own. They're optional so that a
// cell can be cleared, or pasted from a blank one, which means no guests.
pub data Lengths {
  one: Count?,
  two: Count?,
  three: Count?,
  four: Count?,
  five: Count?,
  six: Count?,
  seven: Count?,
}

// A row keeps them in a field called `lengths`.
const length_fields =
  ["one", "two", "three", "four", "five", "six", "seven"].map(it => "lengths.{it}")

pub fn Lengths.new(rooms: [Rooms; 7]) -> Lengths {
  counts = rooms.map(it => Count { rooms: it })
  Lengths {
    one: counts[0],
    two: counts[1],
    three: counts[2],
    four: counts[3],
    five: counts[4],
    six: counts[5],
    seven: counts[6],
  }
}

pub fn Lengths.rooms(self) -> [Rooms; 7] {
  var rooms: [Rooms; 7] = [0; 7]
  for i, count in [@one, @two, @three, @four, @five, @six, @seven] {
    rooms[i] = count?.rooms else 0
  }

  rooms
}

pub fn date_column() -> data_table.Column {
  data_table.column("date", "Day", sortable: false, width: 104)
}

pub fn length_columns() -> List<data_table.Column> {
  List.filled_by(7, i => {
    data_table.column(
      length_fields[i],
      (i + 1).with_noun("night", "nights"),
      sortable: false,
      width: 68,
      numeric: true,
    )
  })
}

// `busiest` is the largest figure in the grid.
pub view LengthCell(lengths: Lengths, field: Str, busiest: Int) {
  count = lengths.rooms()[length_fields.find(field) else panic("unknown column")]

  <span class="arrivals" class.none={count == 0} style.--share={count * 100 / max(1, busiest)}>
    {count.with_commas()}
  </span>
}

pub view DayGrid<T: fields.Fields + Owned + Copy>(
  table: data_table.table<T>,
  cursor: grid.cursor<T>,
  label: Str,
  cell: view(T, Text),
) {
  // A phone has no keys to start typing with, so there a tap is enough.
  fn edit_on_touch() {
    // The grid takes a tap for the start of a drag, and would drop the entry at the next touch.
    cursor.end_drag()
    if Window.matches_media("(pointer: coarse)") and cursor.editing is none { _ = cursor.begin() }
  }

  <div class="day-grid">
    <grid.Grid
      table={table}
      cursor={cursor}
      label={label}
      cell={cell}
      class="pin-first"
      on.mouseup={edit_on_touch()}
    />
  </div>
}
