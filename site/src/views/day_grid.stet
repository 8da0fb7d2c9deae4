// The grid that the forecast and the bookings are both entered in. It has a row for each day, and a
// column for each length of stay.
import browser
import fields
import extra/data_table
import extra/data_table/cells as grid_cells { Block, Cell }
import extra/data_table/clipboard_text
import extra/data_table/grid
import ../rules/day_names { Misplaced, first_misplaced }
import ./grid_columns { Column, Row, length_fields }
import ./grid_entry
import ./unkept { Unkept }
import ./words { long_day }

// The first row that a paste at this block would put on another day than the one that it names.
fn misplaced_row(pasted: Str, block: Block) -> Misplaced? {
  if block.left > 0 { return none }

  rows = clipboard_text.read(pasted)
  labels = match rows {
    // One value fills the block.
    [[only]] => List.filled(block.bottom - block.top + 1, copy only)
    else => rows.map(row => copy row[0])
  }

  first_misplaced(labels, block.top)
}

// `own_cell` draws the grid's own columns, and `on.edit` is given each row that's been changed.
pub view DayGrid<T: fields.Fields + Owned + Copy + Equal>(
  label: Str,
  rows: List<Row<T>>,
  columns: [Column],
  own_cell: view(T, Text),
  on.edit: Row<T>,
) {
  live table = data_table.table(
    rows,
    row => "{row.weekday}",
    columns.map(it => it.for_table()),
    is_paged: false,
  )
  live cursor = grid.cursor(
    @table,
    can_edit: (_, field) => columns.any(it => it.field == field and it.is_editable()),
    on.edit: for change in value { on.edit(change.after) },
  )

  live busiest = rows.map(row => row.lengths.rooms().max() else 0).max() else 0

  // An open cell holds a copy of its whole day, so it has to close if that day changes under it.
  task close_stale_cell {
    restart on rows

    opened = @cursor.editing?.record else return
    is_stale = columns.any(it => {
      it.is_editable()
        and @table.cell_text(opened, it.field) != @table.cell_text(rows[opened.weekday], it.field)
    })

    if is_stale { @cursor.cancel() }
  }

  live entry = grid_entry.entry(@table, @cursor, label)

  // Tab goes from cell to cell once the grid is clicked or typed in, and otherwise passes it by.
  var is_in_use = false

  // This takes the place of the grid's own news, until something else happens.
  var refusal: Text? = none

  task end_refusal {
    restart on @cursor.news, @cursor.editing is none, @table.records

    @refusal = none
  }

  // The grid's own handlers run before any that it's given, so these listen on the way in.
  fn listen(box: HTMLElement) {
    box.on_keydown(event => hear_key(event), capture: true)
    box.on_mousedown(event => hear_press(event.target), capture: true)
    box.on_paste(event => check_paste(event), capture: true)

    // Whoever tabs in from elsewhere may only be passing through.
    document.on_keydown(_ => if not box.matches(":focus-within") { @is_in_use = false })
  }

  fn hear_key(event: KeyboardEvent) {
    if event.key is "Tab" | "Shift" | "Control" | "Alt" | "Meta" { return }
    @is_in_use = true
    if @cursor.editing is not none { return }
    @entry.prepare_for(if event.key is "Enter" | "F2" { :key } else { :typing })

    is_typing = event.key.char_count() == 1 and not event.ctrl_key and not event.meta_key
    if is_typing and @cursor.cell is some(at) and not can_edit(at) {
      column = columns[at.column]
      @refusal = "What you typed wasn't kept, since {column.label} can't be edited."
    }
  }

  fn can_edit(at: Cell) -> Bool { columns[at.column].is_editable() }

  fn hear_press(target: EventTarget?) {
    @is_in_use = true
    if target?.as<HTMLInputElement>() is not none { return }
    @entry.leave()
    @entry.prepare_for(:pointer)
  }

  fn check_paste(event: ClipboardEvent) {
    @refusal = none
    if @cursor.editing is not none { return }
    pasted = event.clipboard_data?.get_data("text/plain") else return
    Misplaced { named, lands_on } = misplaced_row(pasted, @cursor.block else return) else return
    event.stop_propagation()
    event.prevent_default()
    @refusal =
      "Nothing was pasted, since {long_day(named)}'s row would land on {long_day(lands_on)}."
  }

  // A phone has no keys to start typing with, so there a tap is enough.
  fn edit_on_touch() {
    // The grid takes a tap for the start of a drag, and would drop the entry at the next touch.
    @cursor.end_drag()
    if Window.matches_media("(pointer: coarse)") and @cursor.editing is none { _ = @cursor.begin() }
  }

  fn press_tab(event: KeyEvent) {
    // From an open cell, the grid would hear it too, and move the cursor again.
    event.stop_propagation()
    if not @entry.keep() {
      event.prevent_default()
    } else if @is_in_use and next_editable(is_back: event.shift) is some(next) {
      event.prevent_default()
      @cursor.go_to(next)
    } else {
      @is_in_use = false
    }
  }

  fn next_editable(is_back: Bool) -> Cell? {
    at = try @cursor.cell
    width = columns.size
    all = List.filled_by(rows.size * width, i => Cell { line: i / width, column: i % width })

    place = at.line * width + at.column
    if is_back {
      all[..place].last_where(it => can_edit(it))
    } else {
      all[place + 1..].first_where(it => can_edit(it))
    }
  }

  <div class="day-grid" inert={@entry.is_losing_focus} on.mount={listen(element)}>
    <grid.Grid
      table={@table}
      cursor={@cursor}
      label={label}
      class="pin-first"
      on.mouseup={edit_on_touch()}
      on.keydown={if event.key == "Tab" { press_tab(event) }}
    >
      view cell(row, field) {
        if field == "date" {
          <b>{row.date}</b>
        } else if length_fields.find(field) is some(length) {
          <Arrivals rooms={row.lengths.rooms()[length]} busiest={@busiest}/>
        } else {
          own_cell(row.own, field)
        }
      }
      view editor(editing) {
        <input
          id={@cursor.editor_id}
          aria-label={editing.column.label}
          aria-invalid={editing.problem is not none}
          autocomplete="off"
          value={editing.text}
          on.mount={await @entry.start(element)}
          on.input={@entry.take_text(value)}
          on.keydown={if event.key == "Tab" { press_tab(event) } else { @entry.press(event) }}
          on.blur={@entry.lose_focus()}
        />
      }
    </grid.Grid>
    if @refusal is some(text) { <p class="grid-news refusal" role="alert">{text}</p> }
    <Unkept table={@table} columns={columns} grid={label} typing_in={@entry.typing_in}/>
  </div>
}

// `busiest` is the largest such figure in the grid.
view Arrivals(rooms: Int, busiest: Int) {
  <span class="arrivals" class.none={rooms == 0} style.--share={rooms * 100 / max(1, busiest)}>
    {rooms.with_commas()}
  </span>
}

// A figure that's worked out from the others, and is marked if the hotel hasn't the rooms for it.
pub view Total(rooms: Int, is_over: Bool = false) {
  <span class="total" class.over={is_over}>{rooms.with_commas()}</span>
}
