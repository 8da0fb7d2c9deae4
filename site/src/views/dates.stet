// The lowest rate for each day that the group could arrive.
import time { Date }
import ../rules/alternatives { DateOption }
import ../rules/enquiries { Enquiry }
import ../rules/plans { Cents }
import ../rules/week { first_night }
import ./words { day_and_date, exact_money, money, short_date, span }

pub view Dates(enquiry: Enquiry, options: [DateOption], on.choose: Date) {
  offer = enquiry.offer_in_cents()
  highest = max(options.filter_map(it => it.rate).max() else 0, max(offer else 0, 1))

  <section id="dates" class="panel" aria-labelledby="dates-title">
    <header>
      <h2 id="dates-title">"Could they come another day?"</h2>
      <p>
        "The lowest rate for the same group on each date. "
        if offer is some(rate) { "The dashed line is their {money(rate)} offer. " }
        "Choose one to move them. The week before and the week after are taken to be like this one."
      </p>
    </header>
    <div class="options">
      for option in options key option.date.day_number() {
        night = enquiry.night_of(option.date)
        <button
          class="plain"
          class.meets-offer={offer is some(rate) and option.is_met_by(rate)}
          aria-pressed={option.date == enquiry.arrival()}
          aria-label="{day_and_date(enquiry.sunday, night)}: {price(option)}"
          aria-description={week_mark(night)}
          on.click={on.choose(option.date)}
        >
          <span class="when">
            <b>{span(night, enquiry.group.nights)}</b>
            <small>{short_date(enquiry.sunday, night)}</small>
            if week_mark(night) is some(mark) { <span class="week">{mark}</span> }
          </span>
          <span class="gauge">
            <span class="bar" style.--share={share(option.rate else 0, highest)}></span>
            if offer is some(rate) {
              <span class="offer" style.--share={share(rate, highest)}></span>
            }
          </span>
          <span class="price">
            <strong>{price(option)}</strong>
            <small>{cost_in_guests(option)}</small>
          </span>
        </button>
      }
    </div>
  </section>
}

// The mark on a date that's outside the week which was entered.
fn week_mark(night: Int) -> Str? {
  if night < first_night { return "Week before" }
  if night >= first_night + 7 { "Week after" } else { none }
}

fn share(rate: Cents, highest: Cents) -> Int { rate * 100 / highest }

fn price(option: DateOption) -> Text { exact_money(option.rate else return "No room") }

fn cost_in_guests(option: DateOption) -> Text {
  if option.rate is none { return "at any price" }
  if option.lost_stays == 0 { return "nobody lost" }
  "{option.lost_stays.with_noun("stay", "stays")} lost"
}
