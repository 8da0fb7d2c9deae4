// The rooms that are already booked, in a grid that works like the forecast's.
import fields
import ../rules/enquiries { Enquiry, Sunday }
import ../rules/week { Week }
import ./day_grid { DayGrid, Total }
import ./grid_columns { Column, Row, date_column, day_row, length_columns }
import ./other_week { OtherWeek }
import ./replacing { ReplaceButton }

data NightTotals { booked: Int, left: Int }
pub NightTotals is fields.Fields

const columns = [date_column]
  + length_columns
  + [Column { field: "own.booked", label: "Booked" }, Column { field: "own.left", label: "Left" }]

fn rows_of(sunday: Sunday, week: Week) -> List<Row<NightTotals>> {
  tallies = week.tallies()
  List.filled_by(7, weekday => {
    totals = NightTotals { booked: tallies[weekday].booked, left: tallies[weekday].left }
    day_row(sunday, weekday, week.days[weekday].booked, totals)
  })
}

pub view Booked(edit enquiry: Enquiry) {
  // These have live values of their own, so that a change to the group doesn't redo the rows.
  live sunday = @enquiry.sunday
  live week = @enquiry.week
  live rows = rows_of(@sunday, @week)

  <section id="booked" class="panel" aria-labelledby="booked-title">
    <header>
      <h2 id="booked-title">"Already booked"</h2>
      <p>
        "Enter the rooms that you've sold, by the day they arrive and how long they stay. These guests are never turned away. Leave them in your forecast too."
      </p>
    </header>
    <div class="row">
      <ReplaceButton week={edit @enquiry.week} replacement={:no_bookings}>
        "Clear bookings"
      </ReplaceButton>
      // Here it takes no height of its own, so the grid doesn't move when an entry ends it.
      <OtherWeek enquiry={@enquiry}/>
    </div>
    <DayGrid
      label="The week's bookings"
      rows={@rows}
      columns={columns}
      on.edit={@enquiry.book(value.weekday, value.lengths.rooms())}
    >
      view own_cell(night, name) {
        match name {
          "own.booked" => <Total rooms={night.booked}/>
          else => <Total rooms={night.left} is_over={night.left < 0}/>
        }
      }
    </DayGrid>
    <small class="muted">
      "Booked is every room that's sold for that night, whenever its guests arrive, and Left is the rest of its capacity. Like the forecast, the bookings are copied to the two weeks before and the two after, and move with the group to another week."
    </small>
  </section>
}
