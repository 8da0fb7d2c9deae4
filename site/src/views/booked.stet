// The rooms that are already booked, in a grid that works like the forecast's.
import fields
import extra/data_table
import extra/data_table/grid
import ../rules/enquiries { Enquiry, Sunday }
import ../rules/week { Week, Weekday }
import ./day_grid { DayGrid, LengthCell, Lengths, date_column, length_columns }
import ./other_week { OtherWeek }
import ./replacing { ReplaceButton }
import ./words { day_and_date }

data Row { weekday: Weekday, date: Text, lengths: Lengths, booked: Int, left: Int }
pub Row is fields.Fields

fn rows_of(sunday: Sunday, week: Week) -> List<Row> {
  tallies = week.tallies()
  List.filled_by(7, weekday => Row {
    weekday,
    date: day_and_date(sunday, tallies[weekday].night),
    lengths: Lengths(week.days[weekday].booked),
    booked: tallies[weekday].booked,
    left: tallies[weekday].left,
  })
}

fn columns() -> List<data_table.Column> {
  [date_column()] + length_columns() + [
    data_table.column("booked", "Booked", sortable: false, width: 76),
    data_table.column("left", "Left", sortable: false, width: 76),
  ]
}

pub view Booked(edit enquiry: Enquiry) {
  live sunday = @enquiry.sunday
  live week = @enquiry.week
  live table =
    data_table.table(rows_of(@sunday, @week), row => "{row.weekday}", columns(), is_paged: false)
  live cursor = grid.cursor(
    @table,
    can_edit: (_, field) => fields.is_within(field, "lengths"),
    on.edit: for change in value {
      @enquiry.book(change.after.weekday, change.after.lengths.rooms())
    },
  )

  live busiest = @week.days.map(day => day.booked.max() else 0).max() else 0

  // An open cell holds a copy of its whole day, so it has to close if that day changes under it.
  task close_stale_cell {
    restart on @week

    row = @cursor.editing?.record else return
    if row.lengths.rooms() != @week.days[row.weekday].booked { @cursor.cancel() }
  }

  <section id="booked" class="panel" aria-labelledby="booked-title">
    <header>
      <h2 id="booked-title">"Already booked"</h2>
      <p>
        "Enter the rooms that you've sold, by the day they arrive and how long they stay. These guests are never turned away. Leave them in your forecast too."
      </p>
    </header>
    <div class="row">
      <ReplaceButton week={edit @enquiry.week} replacement={:no_bookings}>
        "Clear bookings"
      </ReplaceButton>
      // Here it takes no height of its own, so the grid doesn't move when an entry ends it.
      <OtherWeek enquiry={@enquiry}/>
    </div>
    <DayGrid table={@table} cursor={@cursor} label="The week's bookings">
      view cell(row, field) {
        match field {
          "date" => <b>{row.date}</b>
          "booked" => <span class="total">{row.booked.with_commas()}</span>
          "left" => <span class="total" class.over={row.left < 0}>{row.left.with_commas()}</span>
          else => <LengthCell lengths={row.lengths} field={field} busiest={@busiest}/>
        }
      }
    </DayGrid>
    <small class="muted">
      "Booked is every room that's sold for that night, whenever its guests arrive, and Left is the rest of its capacity. Like the forecast, the bookings are copied to the two weeks before and the two after, and move with the group to another week."
    </small>
  </section>
}
