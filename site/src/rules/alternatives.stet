// Better deals to offer: the same group on another date, or a smaller one on the same date.
import ./bookings { Cents }
import ./displacement { GroupRooms }
import ./quotes { Group, Market }
import ./week { Weekday }

// `rate` is none if the group doesn't fit.
pub data DateOption { arrival: Weekday, rate: Cents?, lost_stays: Int = 0 }

pub fn DateOption.is_met_by(self, offer: Cents) -> Bool { @rate is some(rate) and rate <= offer }

// The same group, arriving on each day of the week.
pub fn dates(market: Market, group: Group) -> List<DateOption> {
  List.filled_by(7, arrival => match market.answer(Group { ..group, arrival }) {
    :quoted(quote) => DateOption {
      arrival,
      rate: quote.lowest_rate,
      lost_stays: quote.displaced.lost_stays(),
    }
    :refused(_) => DateOption { arrival, rate: none }
  })
}

// The nearest date on which the offer is enough, or failing that, the cheapest. It's none if that's
// the date that was asked for.
pub fn better_date(options: [DateOption], asked: Weekday, offer: Cents?) -> DateOption? {
  best = try options.filter(it => it.rate is not none).min_by(option => {
    rate = option.rate else 0
    shortfall = max(0, rate - (offer else 0))
    (shortfall, (option.arrival - asked).abs(), rate)
  })

  if best.arrival == asked { none } else { best }
}

// The most rooms, short of the whole group, that are worth selling at the offer.
//
// The cheapest stays are displaced first, so the lowest rate never falls as a group grows. That's
// why the answer can be found by halving.
pub fn most_rooms(market: Market, group: Group, offer: Cents) -> GroupRooms? {
  var enough = 0, too_many: Int = group.rooms
  while too_many - enough > 1 {
    rooms = (enough + too_many) / 2
    if is_worth(market, Group { ..group, rooms }, offer) {
      enough = rooms
    } else {
      too_many = rooms
    }
  }

  GroupRooms.of(enough)
}

fn is_worth(market: Market, group: Group, offer: Cents) -> Bool {
  market.answer(group) is :quoted(quote) and quote.lowest_rate <= offer
}
