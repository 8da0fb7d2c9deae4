// Where Tab goes in a grid. It goes from cell to cell once the grid has been clicked or typed in,
// and otherwise passes it by.
import browser
import fields
import extra/data_table/cells { Cell }
import extra/data_table/grid
import ./grid_columns { Column }

pub helper tabbing<T: fields.Fields + Owned + Copy>(cursor: grid.cursor<T>, columns: [Column]) {
  var is_in_use = false

  pub fn note_use() { @is_in_use = true }

  // Whoever tabs in from elsewhere may only be passing through.
  pub fn note_key_elsewhere() { @is_in_use = false }

  // Goes to the next cell that can be edited, or else lets the browser take the focus onward.
  pub fn move_on(event: KeyboardEvent) {
    if @is_in_use and next_editable(is_back: event.shift_key) is some(next) {
      event.prevent_default()
      cursor.go_to(next)
    } else {
      @is_in_use = false
    }
  }

  fn next_editable(is_back: Bool) -> Cell? {
    at = try cursor.cell
    width = columns.size
    all = List.filled_by(7 * width, i => Cell { line: i / width, column: i % width })

    place = at.line * width + at.column
    if is_back {
      all[..place].last_where(it => columns[it.column].is_editable())
    } else {
      all[place + 1..].first_where(it => columns[it.column].is_editable())
    }
  }
}
