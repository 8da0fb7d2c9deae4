// The week's rooms, rates and demand, in a grid that works like a spreadsheet.
import fields
import extra/data_table
import extra/data_table/grid
import ../rules/bookings { occupied }
import ../rules/enquiries { Sunday }
import ../rules/examples { Example }
import ../rules/figures { Amount, Count }
import ../rules/optimum { everyone }
import ../rules/week { Day, Week, Weekday, first_night }
import ./day_grid { DayGrid, LengthCell, Lengths, date_column, length_columns }
import ./field { Field }
import ./replacing { ReplaceButton }
import ./words { day_and_date, money }

data Row {
  weekday: Weekday,
  date: Text,
  capacity: Count,
  rate: Amount,
  lengths: Lengths,
  wanted: Int,
}

pub Row is fields.Fields

fn rows_of(sunday: Sunday, week: Week) -> List<Row> {
  demand = everyone(week.stays())
  List.filled_by(7, weekday => {
    day = week.days[weekday]
    Row {
      weekday,
      date: day_and_date(sunday, first_night + weekday),
      capacity: Count { rooms: day.rooms },
      rate: Amount { price: day.rate },
      lengths: Lengths(day.arrivals),
      wanted: occupied(demand, first_night + weekday),
    }
  })
}

// The row's figures, with the bookings that its day has in this week.
fn Row.day_in(self, week: Week) -> Day {
  Day {
    ..week.days[@weekday],
    rooms: @capacity.rooms,
    rate: @rate.price,
    arrivals: @lengths.rooms(),
  }
}

fn columns() -> List<data_table.Column> {
  [
    date_column(),
    data_table.column("capacity", "Capacity", sortable: false, width: 76, numeric: true),
    data_table.column("rate", "Rate", sortable: false, width: 84, numeric: true),
  ]
    + length_columns()
    + [data_table.column("wanted", "Demand", sortable: false, width: 76)]
}

pub view Forecast(sunday: Sunday, edit week: Week) {
  live table =
    data_table.table(rows_of(sunday, @week), row => "{row.weekday}", columns(), is_paged: false)
  live cursor = grid.cursor(
    @table,
    can_edit: (_, field) => field is not "date" | "wanted",
    on.edit: for change in value {
      @week.days[change.after.weekday] = change.after.day_in(@week)
    },
  )

  live busiest = @week.days.map(day => day.arrivals.max() else 0).max() else 0

  // An open cell holds a copy of its whole day, so it has to close if that day changes under it.
  task close_stale_cell {
    restart on @week

    row = @cursor.editing?.record else return
    if row.day_in(@week) != @week.days[row.weekday] { @cursor.cancel() }
  }

  <section id="forecast" class="panel" aria-labelledby="forecast-title">
    <header>
      <h2 id="forecast-title">"Your week, before the group"</h2>
      <p>
        "Enter each night's capacity and rate, and the rooms that guests will want, booked or not, by the day they arrive and how long they stay. Select a cell and type, double-click it, or paste from a spreadsheet."
      </p>
    </header>
    <Shortcuts week={edit @week}/>
    <DayGrid table={@table} cursor={@cursor} label="The week's forecast">
      view cell(row, field) {
        match field {
          "date" => <b>{row.date}</b>
          "capacity" => "{row.capacity.rooms.with_commas()}"
          "rate" => "{money(row.rate.price.units)}"
          "wanted" => <span class="wanted" class.over={row.wanted > row.capacity.rooms}>
            {row.wanted.with_commas()}
          </span>
          else => <LengthCell lengths={row.lengths} field={field} busiest={@busiest}/>
        }
      }
    </DayGrid>
    <small class="muted">
      "Demand is everyone who wants that night, whenever they arrive, and is red if they won't all fit. Where more are booked than you forecast, it counts the booked figure. The two weeks before and the two after are taken to be like this one, so last Saturday's guests may still be here on Monday. Nobody is counted beyond those, so rooms that are empty at their very ends never make up for a lost stay. The rate can still be too low or too high if long stays compete for the whole hotel."
    </small>
  </section>
}

// Controls that change the whole week at once.
view Shortcuts(edit week: Week) {
  <div class="row">
    <div class="every-night">
      <Field
        label="Capacity every night"
        placeholder="Varies"
        kind={field.capacity}
        figure={@week.usual_rooms()}
        waits={true}
        on.enter={if value is some(rooms) { @week.set_rooms(rooms) }}
      />
    </div>
    <ReplaceButton week={edit @week} replacement={:no_demand}>"Clear demand"</ReplaceButton>
    <div class="row end" role="group" aria-label="Example weeks">
      <small class="muted">"Examples"</small>
      <div class="segmented">
        for example in Example.all {
          <ReplaceButton
            week={edit @week}
            replacement={:example(example)}
            aria-pressed={@week.days == example.days()}
          >
            {example.label}
          </ReplaceButton>
        }
      </div>
    </div>
  </div>
}
