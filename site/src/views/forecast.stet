// The week's rooms, rates and demand, in a grid that works like a spreadsheet.
import fields
import ../rules/enquiries { Sunday }
import ../rules/examples { Example }
import ../rules/figures { Amount, Count }
import ../rules/optimum { everyone }
import ../rules/plans { occupied }
import ../rules/week { Day, Week, first_night }
import ./day_grid { DayGrid, Total }
import ./field { Field }
import ./grid_columns { Column, Row, date_column, day_row, length_columns }
import ./replacing { ReplaceButton }
import ./words { money }

// What the forecast has for a day, besides its arrivals.
data NightFigures { capacity: Count, rate: Amount, demand: Int }
pub NightFigures is fields.Fields

const columns = [
  date_column,
  Column { field: "own.capacity", label: "Capacity", takes: Count.misfit },
  Column { field: "own.rate", label: "Rate", width: 84, takes: Amount.misfit },
]
  + length_columns
  + [Column { field: "own.demand", label: "Demand" }]

fn rows_of(sunday: Sunday, week: Week) -> List<Row<NightFigures>> {
  wanted = everyone(week.stays())
  List.filled_by(7, weekday => {
    day = week.days[weekday]
    day_row(sunday, weekday, day.arrivals, NightFigures {
      capacity: Count { rooms: day.rooms },
      rate: Amount { price: day.rate },
      demand: occupied(wanted, first_night + weekday),
    })
  })
}

pub view Forecast(sunday: Sunday, edit week: Week) {
  live rows = rows_of(sunday, @week)

  fn set_day(row: Row<NightFigures>) {
    @week.days[row.weekday] = Day {
      ..@week.days[row.weekday],
      rooms: row.own.capacity.rooms,
      rate: row.own.rate.price,
      arrivals: row.lengths.rooms(),
    }
  }

  <section id="forecast" class="panel" aria-labelledby="forecast-title">
    <header>
      <h2 id="forecast-title">"Your week, before the group"</h2>
      <p>
        "Enter each night's capacity and rate, and the rooms that guests will want, booked or not, by the day they arrive and how long they stay. Select a cell and type, double-click it, or paste from a spreadsheet."
      </p>
    </header>
    <Shortcuts week={edit @week}/>
    <DayGrid label="The week's forecast" rows={@rows} columns={columns} on.edit={set_day(value)}>
      view own_cell(night, name) {
        match name {
          "own.capacity" => "{night.capacity.rooms.with_commas()}"
          "own.rate" => "{money(night.rate.price.units)}"
          else => <Total rooms={night.demand} is_over={night.demand > night.capacity.rooms}/>
        }
      }
    </DayGrid>
    <small class="muted">
      "Demand is everyone who wants that night, whenever they arrive, and is red if they won't all fit. Where more are booked than you forecast, it counts the booked figure. The two weeks before and the two after are taken to be like this one, so last Saturday's guests may still be here on Monday. Nobody is counted beyond those, so rooms that are empty at their very ends never make up for a lost stay. The rate can still be too low or too high if long stays compete for the whole hotel."
    </small>
  </section>
}

// Controls that change the whole week at once.
view Shortcuts(edit week: Week) {
  <div class="row">
    <div class="every-night">
      <Field
        label="Capacity every night"
        placeholder="Varies"
        kind={field.capacity}
        figure={@week.usual_rooms()}
        waits={true}
        on.enter={if value is some(rooms) { @week.set_rooms(rooms) }}
      />
    </div>
    <ReplaceButton week={edit @week} replacement={:no_demand}>"Clear demand"</ReplaceButton>
    <div class="row end" role="group" aria-label="Example weeks">
      <small class="muted">"Examples"</small>
      <div class="segmented">
        for example in Example.all {
          <ReplaceButton
            week={edit @week}
            replacement={:example(example)}
            aria-pressed={@week.days == example.days()}
          >
            {example.label}
          </ReplaceButton>
        }
      </div>
    </div>
  </div>
}
