// What the forecast's grid and the bookings' have in common: a row for each day, with a column for
// each length of stay, and how they take keys, taps and pastes.
import browser
import fields
import extra/data_table
import extra/data_table/cells as grid_cells { Block, Cell }
import extra/data_table/clipboard_text
import extra/data_table/grid
import ../rules/bookings { Rooms }
import ../rules/day_names { Misplaced, first_misplaced }
import ../rules/figures { Count }
import ./grid_entry
import ./unkept { Unkept }
import ./words { long_day }

// The grid edits fields by name, so each length of stay has its own. They're optional so that a
// cell can be cleared, or pasted from a blank one, which means no guests.
pub data Lengths {
  one: Count?,
  two: Count?,
  three: Count?,
  four: Count?,
  five: Count?,
  six: Count?,
  seven: Count?,
}

// A row keeps them in a field called `lengths`.
const length_fields =
  ["one", "two", "three", "four", "five", "six", "seven"].map(it => "lengths.{it}")

pub fn Lengths.new(rooms: [Rooms; 7]) -> Lengths {
  counts = rooms.map(it => Count { rooms: it })
  Lengths {
    one: counts[0],
    two: counts[1],
    three: counts[2],
    four: counts[3],
    five: counts[4],
    six: counts[5],
    seven: counts[6],
  }
}

pub fn Lengths.rooms(self) -> [Rooms; 7] {
  var rooms: [Rooms; 7] = [0; 7]
  for i, count in [@one, @two, @three, @four, @five, @six, @seven] {
    rooms[i] = count?.rooms else 0
  }

  rooms
}

pub fn date_column() -> data_table.Column {
  data_table.column("date", "Day", sortable: false, width: 104)
}

pub fn length_columns() -> List<data_table.Column> {
  List.filled_by(7, i => {
    data_table.column(
      length_fields[i],
      (i + 1).with_noun("night", "nights"),
      sortable: false,
      width: 68,
      numeric: true,
    )
  })
}

// `busiest` is the largest figure in the grid.
pub view LengthCell(lengths: Lengths, field: Str, busiest: Int) {
  count = lengths.rooms()[length_fields.find(field) else panic("unknown column")]

  <span class="arrivals" class.none={count == 0} style.--share={count * 100 / max(1, busiest)}>
    {count.with_commas()}
  </span>
}

// The first row that a paste at this block would put on another day than the one that it names.
fn misplaced_row(pasted: Str, block: Block) -> Misplaced? {
  if block.left > 0 { return none }

  rows = clipboard_text.read(pasted)
  labels = match rows {
    // One value fills the block.
    [[only]] => List.filled(block.bottom - block.top + 1, copy only)
    else => rows.map(row => copy row[0])
  }

  first_misplaced(labels, block.top)
}

pub view DayGrid<T: fields.Fields + Owned + Copy + Equal>(
  table: data_table.table<T>,
  cursor: grid.cursor<T>,
  label: Str,
  cell: view(T, Text),
) {
  live entry = grid_entry.entry(table, cursor, label)

  // Tab goes from cell to cell once the grid is clicked or typed in, and otherwise passes it by.
  var is_in_use = false

  // This takes the place of the grid's own news, until something else happens.
  var refusal: Text? = none

  task end_refusal {
    restart on cursor.news, cursor.editing is none, table.records

    @refusal = none
  }

  // The grid's own handlers run before any that it's given, so these listen on the way in.
  fn listen(box: HTMLElement) {
    box.on_keydown(event => hear_key(event), capture: true)
    box.on_mousedown(event => hear_press(event.target), capture: true)
    box.on_paste(event => check_paste(event), capture: true)

    // Whoever tabs in from elsewhere may only be passing through.
    document.on_keydown(_ => if not box.matches(":focus-within") { @is_in_use = false })
  }

  fn hear_key(event: KeyboardEvent) {
    if event.key is "Tab" | "Shift" | "Control" | "Alt" | "Meta" { return }
    @is_in_use = true
    if cursor.editing is not none { return }
    @entry.prepare_for(if event.key is "Enter" | "F2" { :key } else { :typing })

    is_typing = event.key.char_count() == 1 and not event.ctrl_key and not event.meta_key
    if is_typing and cursor.cell is some(at) and not can_edit(at) {
      column = table.visible_columns[at.column]
      @refusal = "What you typed wasn't kept, since {column.label} can't be edited."
    }
  }

  fn can_edit(at: Cell) -> Bool {
    cursor.is_editable(table.records[at.line], table.visible_columns[at.column].field)
  }

  fn hear_press(target: EventTarget?) {
    @is_in_use = true
    if target?.as<HTMLInputElement>() is not none { return }
    @entry.leave()
    @entry.prepare_for(:pointer)
  }

  fn check_paste(event: ClipboardEvent) {
    @refusal = none
    if cursor.editing is not none { return }
    pasted = event.clipboard_data?.get_data("text/plain") else return
    Misplaced { named, lands_on } = misplaced_row(pasted, cursor.block else return) else return
    event.stop_propagation()
    event.prevent_default()
    @refusal =
      "Nothing was pasted, since {long_day(named)}'s row would land on {long_day(lands_on)}."
  }

  // A phone has no keys to start typing with, so there a tap is enough.
  fn edit_on_touch() {
    // The grid takes a tap for the start of a drag, and would drop the entry at the next touch.
    cursor.end_drag()
    if Window.matches_media("(pointer: coarse)") and cursor.editing is none { _ = cursor.begin() }
  }

  fn press_tab(event: KeyEvent) {
    // From an open cell, the grid would hear it too, and move the cursor again.
    event.stop_propagation()
    if not @entry.keep() {
      event.prevent_default()
    } else if @is_in_use and next_editable(is_back: event.shift) is some(next) {
      event.prevent_default()
      cursor.go_to(next)
    } else {
      @is_in_use = false
    }
  }

  fn next_editable(is_back: Bool) -> Cell? {
    at = try cursor.cell
    width = table.visible_columns.size
    all = List.filled_by(table.records.size * width, i => Cell {
      line: i / width,
      column: i % width,
    })

    place = at.line * width + at.column
    if is_back {
      all[..place].last_where(it => can_edit(it))
    } else {
      all[place + 1..].first_where(it => can_edit(it))
    }
  }

  <div class="day-grid" inert={@entry.is_losing_focus} on.mount={listen(element)}>
    <grid.Grid
      table={table}
      cursor={cursor}
      label={label}
      cell={cell}
      class="pin-first"
      on.mouseup={edit_on_touch()}
      on.keydown={if event.key == "Tab" { press_tab(event) }}
    >
      view editor(editing) {
        <input
          id={cursor.editor_id}
          aria-label={editing.column.label}
          aria-invalid={editing.problem is not none}
          autocomplete="off"
          value={editing.text}
          on.mount={await @entry.start(element)}
          on.input={@entry.take_text(value)}
          on.keydown={if event.key == "Tab" { press_tab(event) } else { @entry.press(event) }}
          on.blur={@entry.lose_focus()}
        />
      }
    </grid.Grid>
    if @refusal is some(text) { <p class="grid-news refusal" role="alert">{text}</p> }
    <Unkept table={table} grid={label} typing_in={@entry.typing_in}/>
  </div>
}
