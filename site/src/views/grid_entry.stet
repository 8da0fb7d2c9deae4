// An entry is what's being typed in a grid's open cell. It ends in one of three ways:
//
// - It's kept at Enter, Tab or an arrow, or when the cell is left, if the cell takes it.
// - It's dropped on purpose, by Escape.
// - It's lost, if the cell refuses it and is left anyway, or is closed by a change from elsewhere.
//
// A lost entry has to be reported, but another tab's change removes the whole grid with no warning.
// So a cell is listed as unkept from its first key, and only the first two endings take it off the
// list. A cell that's on the list has a sentence whenever it isn't being typed in.
import browser
import fields
import extra/data_table
import extra/data_table/cells { Cell }
import extra/data_table/grid
import ./grid_columns { Column }
import ./words { long_day }

// `grid` is the grid's label, and `figure` is what the cell had when it was typed in.
data UnkeptCell { grid: Text, cell: Cell, figure: Text }

// It isn't a var of the helper, since another tab's change starts that over.
var unkept_cells: List<UnkeptCell> = []

// What opens a cell. `key` is Enter or F2, and `pointer` is a tap or a double click.
type Opener = typing | key | pointer

pub helper entry<T: fields.Fields + Owned + Copy + Equal>(
  table: data_table.table<T>,
  cursor: grid.cursor<T>,
  columns: [Column],
  label: Str,
) {
  var opener = Opener.pointer
  var is_typed_in = false

  // The open cell, once it has been typed in.
  live typing_in = if @is_typed_in and cursor.editing is not none { cursor.cell } else { none }

  // The cells whose entries were lost.
  pub live lost =
    @unkept_cells.filter(it => it.grid == label and it.cell != @typing_in).map(it => it.cell)

  // While this is true, the grid mustn't be able to take the focus.
  pub var is_losing_focus = false

  // How an entry begins.

  // It's heard before the grid, which may then open a cell.
  pub fn hear_key(event: KeyboardEvent) {
    if cursor.editing is not none { return }
    @opener = if event.key is "Enter" | "F2" { :key } else { :typing }
  }

  // So is this. A press anywhere in the grid but on the open cell's field leaves that cell.
  pub fn hear_press(target: EventTarget?) {
    if target?.as<HTMLInputElement>() is not none { return }
    leave()
    @opener = :pointer
  }

  // A phone has no keys to start typing with, so there a tap is enough.
  pub fn open_on_touch() {
    // The grid takes a tap for the start of a drag, and would drop the entry at the next touch.
    cursor.end_drag()
    if Window.matches_media("(pointer: coarse)") and cursor.editing is none { _ = cursor.begin() }
  }

  pub fn start(input: HTMLInputElement) {
    @is_typed_in = false
    match @opener {
      :typing => note_typing()
      :pointer => {
        // The grid puts the caret at the end first.
        await next_draw()
        input.select()
      }
      :key => {}
    }
  }

  pub fn take_text(text: Str) {
    cursor.set_text(text)
    note_typing()
  }

  // How it ends.

  // Returns false if the entry is refused, and then the cell stays open.
  pub fn keep() -> Bool {
    if cursor.editing is none { return true }
    typed_in = @typing_in
    if not cursor.keep() { return false }
    unlist(typed_in)

    // The cell would get the focus otherwise, and the grid doesn't hear keys there.
    Window.focus(cursor.id)
    true
  }

  // Any key in the open cell but Tab, for which the grid calls `keep` itself.
  pub fn press(event: KeyEvent) {
    is_move = event.key is "ArrowUp" | "ArrowDown"
      or (event.key is "ArrowLeft" | "ArrowRight" and @opener == :typing)
    if is_move {
      event.prevent_default()
      if keep() { _ = cursor.press(event) }
      return
    }

    // Enter may keep the entry, and Escape drops it.
    typed_in = @typing_in
    cursor.press_in_editor(event)
    if cursor.editing is none { unlist(typed_in) }
  }

  // Closes the cell. If its entry is refused, that's lost.
  fn leave() {
    if not keep() { cursor.cancel() }
  }

  // Closing a cell gives the grid the focus, which it mustn't take back from elsewhere on the page.
  pub action lose_focus() {
    overlap if running

    @is_losing_focus = document.has_focus()
    leave()
    await next_draw()
    @is_losing_focus = false
  }

  // An open cell holds a copy of its whole day, so its entry is lost if that day changes under it.
  task close_stale_cell {
    restart on table.records

    opened = cursor.editing?.record else return
    now = table.records[cursor.cell?.line else return]
    is_stale = columns.any(it => {
      it.is_editable() and table.cell_text(opened, it.field) != table.cell_text(now, it.field)
    })

    if is_stale { cursor.cancel() }
  }

  // The list of unkept cells.

  fn note_typing() {
    @is_typed_in = true
    cell = @typing_in else return
    unlist(cell)
    @unkept_cells.push(UnkeptCell { grid: label, cell, figure: figure_in(cell) })
  }

  fn unlist(cell: Cell?) {
    @unkept_cells.retain(it => it.grid != label or it.cell != cell)
  }

  task unlist_changed_cells {
    restart on table.records

    @unkept_cells.retain(it => it.grid != label or it.figure == figure_in(it.cell))
  }

  fn figure_in(cell: Cell) -> Text {
    table.cell_text(table.records[cell.line], columns[cell.column].field)
  }
}

// The field in an open cell.
pub view EntryField<T: fields.Fields + Owned + Copy + Equal>(
  entry: entry<T>,
  editing: grid.Editing<T>,
  ...input,
) {
  <input
    ...
    aria-label={editing.column.label}
    aria-invalid={editing.problem is not none}
    autocomplete="off"
    value={editing.text}
    on.mount={await entry.start(element)}
    on.input={entry.take_text(value)}
    on.keydown={entry.press(event)}
    on.blur={entry.lose_focus()}
  />
}

pub view LostEntries(cells: [Cell], columns: [Column]) {
  for cell in cells key (cell.line, cell.column) {
    column = columns[cell.column]
    takes = column.takes else panic("the cell can't be edited")
    <p class="unkept" role="alert">
      "{long_day(cell.line)}, {column.label}: what you typed wasn't kept. {takes}"
    </p>
  }
}
