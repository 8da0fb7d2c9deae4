// A list of the stays that the group displaces, and of any that take their place.
import fields
import extra/data_table
import ../rules/displacement { Block, Displacement }
import ../rules/enquiries { Sunday }
import ../rules/plans { Cents, PlanLine }
import ./words { day_and_date, signed_money, short_day }

// `profit` is what the change does to the hotel's profit, so it's negative for a lost stay.
data Change { arrival: Int, nights: Int, rooms: Int, profit: Cents, is_lost: Bool }
pub Change is fields.Fields

fn changes(plan: [PlanLine], is_lost: Bool) -> List<Change> {
  plan.filter(it => it.count > 0).map(it => Change {
    arrival: it.stay.arrival,
    nights: it.stay.nights,
    rooms: it.count,
    profit: if is_lost { -it.profit() } else { it.profit() },
    is_lost,
  })
}

fn change_id(change: Change) -> Text { "{change.arrival} {change.nights}" }

pub view Changes(sunday: Sunday, displaced: Displacement) {
  live columns = [
    data_table.column("arrival", "First night"),
    data_table.column("nights", "Length"),
    data_table.column("rooms", "Stays"),
    data_table.column("profit", "Profit"),
  ]
  live rows = changes(displaced.lost, is_lost: true) + changes(displaced.gained, is_lost: false)
  live table = data_table.table(@rows, change_id, @columns)

  <section id="changes" class="panel" aria-labelledby="changes-title">
    <header>
      <h2 id="changes-title">"Who makes way"</h2>
      if not @rows.is_empty() {
        <p>"The cheapest stays to give up. An outlined night is outside the group's dates."</p>
      }
    </header>
    if @rows.is_empty() {
      <p class="empty">
        "Nobody. There's room for the group beside every guest that you'd have had."
      </p>
    } else {
      <data_table.Table table={@table} label="Stays lost and gained" cards={false}>
        view cell(change, field) {
          match field {
            "arrival" => "{day_and_date(sunday, change.arrival)}"
            "nights" => <Nights change={change} block={displaced.block}/>
            "rooms" => "{change.rooms.with_commas()} {if change.is_lost { "lost" } else { "gained" }}"
            else => "{signed_money(change.profit)}"
          }
        }
      </data_table.Table>
      if displaced.has_knock_on() {
        <small class="muted">
          "Some lost stays never meet the group. They make way for better ones that can use the nights it frees."
        </small>
      }
      if @table.page_count > 1 { <data_table.Footer table={@table}/> }
    }
  </section>
}

view Nights(change: Change, block: Block) {
  <span class="nights" class.gained={not change.is_lost}>
    for night in change.arrival..change.arrival + change.nights {
      <span class.outside={block.rooms_on(night) == 0}>{short_day(night)}</span>
    }
  </span>
}
