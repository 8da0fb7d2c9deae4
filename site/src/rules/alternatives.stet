// Better deals to offer: the same group on another date, or a smaller one on the same date.
import time { Date, days_between }
import ./displacement { Block, NoRoom, fits_beside }
import ./enquiries { Enquiry, weekday_of }
import ./limits { GroupRooms, Rooms, max_rooms }
import ./plans { Cents, PlanLine, earnings }
import ./quotes { Group, Market, Quote, room_profit }

part size_proofs

// `rate` is none if the group doesn't fit.
pub data DateOption { date: Date, rate: Cents?, lost_stays: Int = 0 }

pub fn DateOption.is_met_by(self, offer: Cents) -> Bool { @rate is some(rate) and rate <= offer }

// The option has the lowest rate for the group on its own date, or none if it's too large then.
// It says that nobody is lost just when the group fits into empty rooms.
spec fn DateOption.is_right(self, market: Market, group: Group) -> Bool {
  moved = Group { ..group, arrival: weekday_of(@date) }
  rate = @rate else return market.is_too_large(moved)
  market.is_lowest_rate(moved, rate)
    and (@lost_stays == 0) == fits_beside(market.outlook.plan, moved.block(), market.outlook.rooms)
}

// The same group, arriving on each of these dates. Its week moves with it, so only the day of the
// week matters.
pub fn dates(market: Market, group: Group, nearby: [Date]) -> List<DateOption> {
  claim result.size == nearby.size
    and every i, option in result { option.date == nearby[i] and option.is_right(market, group) }

  nearby.map(date => option_on(date, market, group))
}

fn option_on(date: Date, market: Market, group: Group) -> DateOption {
  match market.answer(Group { ..group, arrival: weekday_of(date) }) {
    :quoted(quote) => DateOption {
      date,
      rate: quote.lowest_rate,
      lost_stays: quote.displaced.lost_stays(),
    }
    :refused(_) => DateOption { date, rate: none }
  }
}

spec fn after_choosing(enquiry: Enquiry, date: Date) -> Enquiry {
  var moved = enquiry
  moved.arrive_on(date)
  moved
}

// Choosing a nearby date moves the group to that very date, where the page's answer is the rate
// that the date showed.
pub proof fn chosen_date_keeps_its_rate(
  enquiry: Enquiry,
  today: Date,
  market: Market,
  chosen: Size,
) {
  require market.week == enquiry.week
  claim if dates(market, enquiry.group, enquiry.nearby_dates(today)) returns options
      and chosen < options.size {
    option = options[chosen]
    moved = after_choosing(enquiry, option.date)
    moved.arrival() == option.date
      and moved.week == market.week
      and if market.answer(moved.group) returns answer {
        match answer {
          :quoted(quote) => option.rate == quote.lowest_rate
          :refused(_) => option.rate is none
        }
      }
  }
}

// A date is marked as meeting the offer just when the hotel would be no worse off by accepting it.
pub proof fn offer_is_met_when_worth_taking(
  market: Market,
  group: Group,
  nearby: [Date],
  offer: Cents,
) {
  require offer >= 0
  claim if dates(market, group, nearby) returns options {
    every option in options {
      option.is_met_by(offer)
        == market.is_worth_taking(Group { ..group, arrival: weekday_of(option.date) }, offer)
    }
  }
}

// The nearest date on which the offer is enough, or failing that, the cheapest. Of two that are
// equally near it's the cheaper, and then the earlier. It's none if that's the date that was asked
// for.
pub fn better_date(options: [DateOption], asked: Date, offer: Cents?) -> DateOption? {
  claim if result is some(option) {
    options.has(option) and option.rate is not none and option.date != asked
  }

  // If the offer is enough on any date, then it is on the one that's chosen, and on none nearer.
  claim if offer is some(offered) {
    every other in options {
      if other.is_met_by(offered) {
        match result {
          some(option) => option.is_met_by(offered)
            and days_between(asked, option.date).abs() <= days_between(asked, other.date).abs()
          none => any it in options { it.date == asked and it.is_met_by(offered) }
        }
      }
    }
  }

  // A date on which the offer isn't enough is suggested only if no date is cheaper.
  claim if result is some(option) and option.rate is some(rate) and rate > (offer else 0) {
    every other in options { not other.is_met_by(rate - 1) }
  }

  // Of the dates that would do as well, none is nearer. One that's as near costs more, or else is
  // later.
  claim if result is some(option) and option.rate is some(rate) {
    every other in options {
      if other.rate is some(other_rate) and other_rate <= max(rate, offer else 0) {
        (days, other_days) = (days_between(asked, option.date), days_between(asked, other.date))
        (days.abs(), rate, days) <= (other_days.abs(), other_rate, other_days)
      }
    }
  }

  // A group is never asked to move for a rate that's no lower than on its own date.
  claim if result is some(option) and option.rate is some(rate) {
    every own in options { own.date != asked or not own.is_met_by(rate) }
  }

  // There's no suggestion only if the date that was asked for meets the offer, or is the cheapest.
  claim if result is none {
    every other in options {
      if other.rate is some(rate) {
        any it in options { it.date == asked and it.is_met_by(max(rate, offer else 0)) }
      }
    }
  }

  best = try options.filter(it => it.rate is not none).min_by(option => {
    rate = option.rate else 0
    shortfall = max(0, rate - (offer else 0))
    (shortfall, days_between(asked, option.date).abs(), rate, option.date.day_number())
  })

  if best.date == asked { none } else { best }
}

// The hotel is no worse off by "Accept $149 if they arrive Thu", or by "Quote $8 or more if" they
// do.
pub proof fn suggested_date_is_worth_taking(
  market: Market,
  group: Group,
  nearby: [Date],
  asked: Date,
  offer: Cents?,
  rate: Cents,
) {
  claim if dates(market, group, nearby) returns options {
    if better_date(options, asked, offer) returns some(option) and option.is_met_by(rate) {
      market.is_worth_taking(Group { ..group, arrival: weekday_of(option.date) }, rate)
    }
  }
}

// The paying rooms from `fewest` to `most`, each with all of the group's free rooms.
pub data Sizes { fewest: GroupRooms, most: GroupRooms }

// The sizes, short of the whole group, that are worth selling at the offer.
//
// The cheapest stays are displaced first, so each paying room adds no more than the one before. The
// hotel's gain can rise with the size and then fall, but never rises again. That's why the sizes
// have no gaps, and can be found by halving. size_proofs.stet has the proof.
pub fn smaller_sizes(market: Market, group: Group, offer: Cents) -> Sizes? {
  claim if result is some(sizes) {
    sizes.fewest <= sizes.most < group.rooms
      and market.is_worth_taking(Group { ..group, rooms: sizes.most }, offer)
  }

  // "Up to" and "2 to 5" are promises about every size in between too. The proof needs the search
  // to pass its check for that group, as it has to before the page shows it a rate.
  claim if result is some(sizes) {
    every rooms in sizes.fewest..=sizes.most {
      smaller = Group { ..group, rooms }
      if market.answer(smaller) returns answer {
        answer is :quoted(quote) and quote.lowest_rate <= offer
      }
    }
  }

  // No size that's worth taking is held back.
  claim every rooms in 1..group.rooms {
    if offer >= 0 and market.is_worth_taking(Group { ..group, rooms }, offer) {
      result is some(sizes) and sizes.fewest <= rooms <= sizes.most
    }
  }

  claim if result is some(sizes) and group.free_rooms == 0 { sizes.fewest == 1 }

  proof answers_tell_of_other_sizes(market)
  most = try most_rooms(market, group, offer)
  if group.free_rooms == 0 { return Sizes { fewest: 1, most } }
  Sizes { fewest: fewest_rooms(market, Group { ..group, rooms: most }, offer), most }
}

fn most_rooms(market: Market, group: Group, offer: Cents) -> GroupRooms? {
  claim if result is some(rooms) {
    rooms < group.rooms and offer >= 0 and market.is_worth_taking(Group { ..group, rooms }, offer)
  }

  claim every rooms in (result else 0) + 1..group.rooms {
    offer < 0 or not market.is_worth_taking(Group { ..group, rooms }, offer)
  }

  var enough = 0, tried = 0, too_many: Int = group.rooms
  while too_many - tried > 1 {
    invariant 0 <= enough <= tried < too_many <= group.rooms

    // This is what lets each step leave half of the sizes untried.
    invariant every rooms in enough + 1..group.rooms {
      tried < rooms < too_many
        or offer < 0
        or not market.is_worth_taking(Group { ..group, rooms }, offer)
    }

    rooms = (tried + too_many) / 2
    match judge_size(market, Group { ..group, rooms }, offer) {
      :too_small => tried = rooms
      :worth_taking => (enough, tried) = (rooms, rooms)
      :too_large => too_many = rooms
    }
  }

  GroupRooms.of(enough)
}

// The fewest paying rooms that carry the free ones, in a group that's worth taking as it is.
fn fewest_rooms(market: Market, group: Group, offer: Cents) -> GroupRooms {
  proved require offer >= 0 and market.is_worth_taking(group, offer)
  claim result <= group.rooms and market.is_worth_taking(Group { ..group, rooms: result }, offer)
  claim every rooms in 1..result { not market.is_worth_taking(Group { ..group, rooms }, offer) }

  proof answers_tell_of_other_sizes(market)
  var too_few = 0, enough: Int = group.rooms
  while enough - too_few > 1 {
    // The sizes have no gaps, so one that would lose rules out all of those below it.
    invariant every rooms in 1..=too_few {
      not market.is_worth_taking(Group { ..group, rooms }, offer)
    }

    rooms = (too_few + enough) / 2
    if market.answer(Group { ..group, rooms }) is :quoted(quote) and quote.lowest_rate <= offer {
      enough = rooms
    } else {
      too_few = rooms
    }
  }

  enough
}

type Judgment = too_small | worth_taking | too_large

// A group that would lose is too small if one more paying room would do better. That takes free
// rooms, since without them the lowest rate never falls as a group grows.
fn judge_size(market: Market, group: Group, offer: Cents) -> Judgment {
  proved require group.rooms < max_rooms
  claim (result == :worth_taking) == (offer >= 0 and market.is_worth_taking(group, offer))
  claim every rooms: GroupRooms {
    if offer >= 0 and market.is_worth_taking(Group { ..group, rooms }, offer) {
      (result != :too_small or rooms > group.rooms)
        and (result != :too_large or rooms < group.rooms)
    }
  }

  proof answers_tell_of_other_sizes(market)
  :quoted(quote) = market.answer(group) else return :too_large
  if quote.lowest_rate <= offer { return :worth_taking }
  if group.free_rooms == 0 { return :too_large }

  :quoted(larger) = market.answer(Group { ..group, rooms: group.rooms + 1 }) else return :too_large
  is_rising = larger.exact_gain_at(offer) > quote.exact_gain_at(offer)
  proof next_size_shows_the_way(market, quote, larger, offer, is_rising)
  if is_rising { :too_small } else { :too_large }
}
