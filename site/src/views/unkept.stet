// The cells of a grid whose typing hasn't been kept, and the sentences that say so.
//
// A cell is listed from its first key, and not from when it's left. So however it comes to close,
// it has a sentence, unless it was taken off the list for being kept or escaped.
import fields
import extra/data_table
import extra/data_table/cells { Cell }
import ./grid_columns { Column }
import ./words { long_day }

// `grid` is the grid's label, and `figure` is what the cell had when it was typed in.
data Entry { grid: Text, cell: Cell, figure: Text }

// It isn't a var of the view, since another tab's change starts the views over.
var entries: List<Entry> = []

pub fn add<T: fields.Fields + Owned + Copy>(table: data_table.table<T>, grid: Str, cell: Cell) {
  remove(grid, cell)
  @entries.push(Entry { grid, cell, figure: figure_in(table, cell) })
}

pub fn remove(grid: Str, cell: Cell) { @entries.retain(it => it.grid != grid or it.cell != cell) }

fn figure_in<T: fields.Fields + Owned + Copy>(table: data_table.table<T>, cell: Cell) -> Text {
  table.cell_text(table.records[cell.line], table.visible_columns[cell.column].field)
}

// The cell that's still being typed in has no sentence yet.
pub view Unkept<T: fields.Fields + Owned + Copy + Equal>(
  table: data_table.table<T>,
  columns: [Column],
  grid: Str,
  typing_in: Cell?,
) {
  task forget_changed_cells {
    restart on table.records

    @entries.retain(it => it.grid != grid or it.figure == figure_in(table, it.cell))
  }

  for Entry { cell, .. } in @entries.filter(it => it.grid == grid and it.cell != typing_in)
      key (cell.line, cell.column) {
    column = columns[cell.column]
    takes = column.takes else panic("the cell can't be edited")
    <p class="unkept" role="alert">
      "{long_day(cell.line)}, {column.label}: what you typed wasn't kept. {takes}"
    </p>
  }
}
