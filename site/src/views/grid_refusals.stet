// Two mistakes that Stet's grid would pass over without a word: typing on a cell that can't be
// edited, and pasting one day's row on another day.
import browser
import fields
import extra/data_table
import extra/data_table/cells { Block }
import extra/data_table/clipboard_text
import extra/data_table/grid
import ../rules/day_names { Misplaced, first_misplaced }
import ./grid_columns { Column }
import ./words { long_day }

pub helper refusals<T: fields.Fields + Owned + Copy + Equal>(
  table: data_table.table<T>,
  cursor: grid.cursor<T>,
  columns: [Column],
) {
  // This takes the place of the grid's own news, until something else happens.
  pub var sentence: Text? = none

  task end_sentence {
    restart on cursor.news, cursor.editing is none, table.records

    @sentence = none
  }

  pub fn check_key(event: KeyboardEvent) {
    is_typing = event.key.char_count() == 1 and not event.ctrl_key and not event.meta_key
    if not is_typing or cursor.editing is not none { return }
    column = columns[cursor.cell?.column else return]
    if not column.is_editable() {
      @sentence = "What you typed wasn't kept, since {column.label} can't be edited."
    }
  }

  pub fn check_paste(event: ClipboardEvent) {
    @sentence = none
    if cursor.editing is not none { return }
    pasted = event.clipboard_data?.get_data("text/plain") else return
    Misplaced { named, lands_on } = misplaced_row(pasted, cursor.block else return) else return
    event.stop_propagation()
    event.prevent_default()
    @sentence =
      "Nothing was pasted, since {long_day(named)}'s row would land on {long_day(lands_on)}."
  }
}

// The first row that a paste at this block would put on another day than the one that it names.
fn misplaced_row(pasted: Str, block: Block) -> Misplaced? {
  if block.left > 0 { return none }

  rows = clipboard_text.read(pasted)
  labels = match rows {
    // One value fills the block.
    [[only]] => List.filled(block.bottom - block.top + 1, copy only)
    else => rows.map(row => copy row[0])
  }

  first_misplaced(labels, block.top)
}
