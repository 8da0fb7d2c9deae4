// The entry in a grid's open cell, from how it begins to whether it's kept.
import browser
import fields
import extra/data_table
import extra/data_table/cells { Cell }
import extra/data_table/grid
import ./unkept

// What opens a cell. `key` is Enter or F2, and `pointer` is a tap or a double click.
pub type Opener = typing | key | pointer

pub helper entry<T: fields.Fields + Owned + Copy>(
  table: data_table.table<T>,
  cursor: grid.cursor<T>,
  label: Str,
) {
  var opener = Opener.pointer
  var is_typed_in = false

  // The open cell, once it has been typed in.
  pub live typing_in = if @is_typed_in and cursor.editing is not none { cursor.cell } else { none }

  // While this is true, the grid mustn't be able to take the focus.
  pub var is_losing_focus = false

  // If a cell opens next, this is what opened it.
  pub fn prepare_for(next: Opener) { @opener = next }

  pub fn start(input: HTMLInputElement) {
    @is_typed_in = false
    match @opener {
      :typing => note_typing()
      :pointer => {
        // The grid puts the caret at the end first.
        await next_draw()
        input.select()
      }
      :key => {}
    }
  }

  pub fn take_text(text: Str) {
    cursor.set_text(text)
    note_typing()
  }

  fn note_typing() {
    @is_typed_in = true
    if @typing_in is some(cell) { unkept.add(table, label, cell) }
  }

  // Takes the cell off the list of unkept ones, if it was typed in.
  fn settle(typed_in: Cell?) {
    if typed_in is some(cell) { unkept.remove(label, cell) }
  }

  // Returns false if the entry is refused, and then the cell stays open.
  pub fn keep() -> Bool {
    if cursor.editing is none { return true }
    typed_in = @typing_in
    if not cursor.keep() { return false }
    settle(typed_in)

    // The cell would get the focus otherwise, and the grid doesn't hear keys there.
    Window.focus(cursor.id)
    true
  }

  // Closes the cell, even if its entry is refused.
  pub fn leave() {
    if not keep() { cursor.cancel() }
  }

  // Closing a cell gives the grid the focus, which it mustn't take back from elsewhere on the page.
  pub action lose_focus() {
    overlap if running

    @is_losing_focus = document.has_focus()
    leave()
    await next_draw()
    @is_losing_focus = false
  }

  pub fn press(event: KeyEvent) {
    is_move = event.key is "ArrowUp" | "ArrowDown"
      or (event.key is "ArrowLeft" | "ArrowRight" and @opener == :typing)
    if is_move {
      event.prevent_default()
      if keep() { _ = cursor.press(event) }
      return
    }

    // Enter may keep the entry, and Escape drops it on purpose.
    typed_in = @typing_in
    cursor.press_in_editor(event)
    if cursor.editing is none { settle(typed_in) }
  }
}
