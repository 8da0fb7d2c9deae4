// The grid that the forecast and the bookings are both entered in. It has a row for each day, and a
// column for each length of stay.
import browser
import fields
import extra/data_table
import extra/data_table/grid
import ./grid_columns { Column, Row, length_fields }
import ./grid_entry { EntryField, LostEntries }
import ./grid_refusals
import ./grid_tabbing

// `own_cell` draws the grid's own columns, and `on.edit` is given each row that's been changed.
pub view DayGrid<T: fields.Fields + Owned + Copy + Equal>(
  label: Str,
  rows: List<Row<T>>,
  columns: [Column],
  own_cell: view(T, Text),
  on.edit: Row<T>,
) {
  live table = data_table.table(
    rows,
    row => "{row.weekday}",
    columns.map(it => it.for_table()),
    is_paged: false,
  )
  live cursor = grid.cursor(
    @table,
    can_edit: (_, field) => columns.any(it => it.field == field and it.is_editable()),
    on.edit: for change in value { on.edit(change.after) },
  )

  live entry = grid_entry.entry(@table, @cursor, columns, label)
  live tabbing = grid_tabbing.tabbing(@cursor, columns)
  live refusals = grid_refusals.refusals(@table, @cursor, columns)
  live busiest = rows.map(row => row.lengths.rooms().max() else 0).max() else 0

  // The grid's own handlers run before any that it's given, so these listen on the way in.
  fn listen(box: HTMLElement) {
    box.on_keydown(event => hear_key(event), capture: true)
    box.on_mousedown(event => hear_press(event.target), capture: true)
    box.on_paste(event => @refusals.check_paste(event), capture: true)
    document.on_keydown(_ => if not box.matches(":focus-within") { @tabbing.note_key_elsewhere() })
  }

  fn hear_key(event: KeyboardEvent) {
    match event.key {
      "Shift" | "Control" | "Alt" | "Meta" => {}
      "Tab" => {
        // An open cell would hear it too, and move the cursor again.
        event.stop_propagation()
        if @entry.keep() { @tabbing.move_on(event) } else { event.prevent_default() }
      }
      else => {
        @tabbing.note_use()
        @entry.hear_key(event)
        @refusals.check_key(event)
      }
    }
  }

  fn hear_press(target: EventTarget?) {
    @tabbing.note_use()
    @entry.hear_press(target)
  }

  <div class="day-grid" inert={@entry.is_losing_focus} on.mount={listen(element)}>
    <grid.Grid
      table={@table}
      cursor={@cursor}
      label={label}
      class="pin-first"
      on.mouseup={@entry.open_on_touch()}
    >
      view cell(row, field) {
        if field == "date" {
          <b>{row.date}</b>
        } else if length_fields.find(field) is some(length) {
          <Arrivals rooms={row.lengths.rooms()[length]} busiest={@busiest}/>
        } else {
          own_cell(row.own, field)
        }
      }
      view editor(editing) {
        <EntryField id={@cursor.editor_id} entry={@entry} editing={editing}/>
      }
    </grid.Grid>
    if @refusals.sentence is some(text) { <p class="grid-news refusal" role="alert">{text}</p> }
    <LostEntries cells={@entry.lost} columns={columns}/>
  </div>
}

// `busiest` is the largest such figure in the grid.
view Arrivals(rooms: Int, busiest: Int) {
  <span class="arrivals" class.none={rooms == 0} style.--share={rooms * 100 / max(1, busiest)}>
    {rooms.with_commas()}
  </span>
}

// A figure that's worked out from the others, and is marked if the hotel hasn't the rooms for it.
pub view Total(rooms: Int, is_over: Bool = false) {
  <span class="total" class.over={is_over}>{rooms.with_commas()}</span>
}
