// What's promised of a quote and of a refusal. None of this runs, and it's written apart from the
// arithmetic in quotes.stet, so that one slip can't change both.
part of quotes

// All that's promised of a quote, beyond the claims on its type.
pub spec fn Market.is_right_quote(self, group: Group, quote: Quote) -> Bool {
  @is_quote_for(group, quote)
    and @never_exceeds_capacity(quote)
    and @gains_nothing_at_ends(quote)
    and @costs_rooms_when_sold_out(quote)
    and @keeps_bookings(quote)
    and @has_every_rival(group)
    and @has_best_guests(quote)
    and @has_group_lines(quote)
    and @breaks_even(quote)
    and @is_lowest_rate(group, quote.lowest_rate)
    and @outlook.costs_ever_more(group.block(), quote.displaced.cost)
}

// A refusal names the first night on which the group doesn't fit, with its capacity and bookings.
// No choice of other guests would make room for it.
pub spec fn Market.is_right_refusal(self, group: Group, no_room: NoRoom) -> Bool {
  no_room.rooms == @week.rooms_on(no_room.night)
    and no_room.booked == @week.booked_on(no_room.night)
    and group.rooms_on(no_room.night) > @week.left_on(no_room.night)
    and every earlier in 0..no_room.night { group.rooms_on(earlier) <= @week.left_on(earlier) }
    and every plan: List<PlanLine> { not @outlook.allows(plan, group.block()) }
}

// The group is larger than the rooms that are left on one of its nights.
pub spec fn Market.is_too_large(self, group: Group) -> Bool {
  any night: Int { group.rooms_on(night) > @week.left_on(night) }
}

// The rooms that the group asked for on a night. It doesn't go by the block, so as to check that.
spec fn Group.rooms_on(self, night: Int) -> Int {
  if 0 <= night - first_night - @arrival < @nights { @rooms + @free_rooms } else { 0 }
}

// The quote is for this group, and compares the week's best plan with one of the same guests.
pub spec fn Market.is_quote_for(self, group: Group, quote: Quote) -> Bool {
  quote.group == group
    and quote.displaced.block == group.block()
    and quote.displaced.before == @outlook.plan
    and quote.displaced.rooms == @outlook.rooms
    and @outlook.allows(quote.displaced.after, group.block())
}

// No night has more guests than the week has rooms for, wherever the calendar begins and ends.
spec fn Market.never_exceeds_capacity(self, quote: Quote) -> Bool {
  every night: Int {
    rooms_taken(quote.displaced.before, night) <= @week.rooms_on(night)
      and rooms_taken(quote.displaced.after, night) + quote.group.rooms_on(night)
        <= @week.rooms_on(night)
  }
}

// The nights of the rule for the ends: the first six of the five weeks, and every night after their
// 35. The figures are the rule's own, and aren't worked out from the calendar's constants, so that
//     a
// change to those can't move the rule unnoticed.
spec fn is_end_night(night: Int) -> Bool { night < 6 or night >= 35 }

// On those nights, the other guests take no more rooms with the group than without it.
spec fn Market.gains_nothing_at_ends(self, quote: Quote) -> Bool {
  every night: Int {
    not is_end_night(night)
      or rooms_taken(quote.displaced.after, night) <= rooms_taken(quote.displaced.before, night)
  }
}

// If the hotel would be sold out, each room that the group holds is one that other guests give up,
// and no other night makes up for it.
spec fn Market.costs_rooms_when_sold_out(self, quote: Quote) -> Bool {
  Displacement { before, after, .. } = quote.displaced
  is_sold_out = every night: Int {
    is_end_night(night) or rooms_taken(before, night) == @week.rooms_on(night)
  }

  not is_sold_out or every night: Int {
    rooms_taken(after, night) + quote.group.rooms_on(night) <= rooms_taken(before, night)
  }
}

// Every booked stay is there without the group and with it, and is never listed as lost.
spec fn Market.keeps_bookings(self, quote: Quote) -> Bool {
  Displacement { before, after, lost, .. } = quote.displaced
  @week.is_kept_by(before)
    and @week.is_kept_by(after)
    and every i, it in lost { it.count <= before[i].count - it.stay.booked }
}

// A stay that meets the group is weighed against everyone who wants any of its nights. So the
// calendar's ends take none of them away.
spec fn Market.has_every_rival(self, group: Group) -> Bool {
  every arrival: Int {
    every nights: Nights {
      if group.is_within_reach(arrival, nights) {
        any stay in @outlook.stays { stay.arrival == arrival and stay.nights == nights }
      }
    }
  }
}

// These nights overlap those of a longest stay that ends on the group's first night, or of one that
// begins on its last, or lie between them.
spec fn Group.is_within_reach(self, arrival: Int, nights: Int) -> Bool {
  first = first_night + @arrival
  last = first + @nights - 1
  arrival + nights - 1 > first - max_nights and arrival < last + max_nights
}

// No other choice of guests that's allowed beside the group would earn more.
spec fn Market.has_best_guests(self, quote: Quote) -> Bool {
  every rival: List<PlanLine> {
    if @outlook.allows(rival, quote.group.block()) {
      earnings(rival) <= earnings(quote.displaced.after)
    }
  }
}

// The group's own two lines of the sum. Its meals' profit is rounded down to a cent.
spec fn Market.has_group_lines(self, quote: Quote) -> Bool {
  Group { rooms, free_rooms, nights, meals, meal_margin, .. } = quote.group
  held = rooms + free_rooms
  quote.cleaning
      == held * nights * @week.cleaning.nightly.units + held * @week.cleaning.checkout.units
    and 0 <= rooms * nights * meals.units * meal_margin - 100 * quote.meal_profit < 100
}

// With the quote's own guests, its rate is worthwhile, and a cent less wouldn't be.
spec fn Market.breaks_even(self, quote: Quote) -> Bool {
  (before, after) = (quote.displaced.before, quote.displaced.after)
  is_worthwhile(quote.lowest_rate, quote.group, @week.cleaning, before, after)
    and (quote.lowest_rate == 0
      or not is_worthwhile(quote.lowest_rate - 1, quote.group, @week.cleaning, before, after))
}

// The group is worth taking at this rate and above. Below it, no choice of guests makes up for it.
pub spec fn Market.is_lowest_rate(self, group: Group, lowest: Cents) -> Bool {
  lowest >= 0 and every rate: Cents {
    if rate >= 0 { @is_worth_taking(group, rate) == (rate >= lowest) }
  }
}

// Some choice of other guests is allowed beside the group, and leaves the hotel no worse off at
// this rate.
pub spec fn Market.is_worth_taking(self, group: Group, rate: Cents) -> Bool {
  any plan: List<PlanLine> {
    @outlook.allows(plan, group.block())
      and is_worthwhile(rate, group, @week.cleaning, @outlook.plan, plan)
  }
}

// The hotel's profit with the group and the guests `after` is at least what it would be with the
// guests `before`. Both sides are in hundredths of a cent, so that nothing is rounded.
spec fn is_worthwhile(
  rate: Cents,
  group: Group,
  cleaning: Cleaning,
  before: [PlanLine],
  after: [PlanLine],
) -> Bool {
  100 * earnings(after) + group_profit(rate, group, cleaning) >= 100 * earnings(before)
}

// What the group leaves the hotel, in hundredths of a cent. A free room only has to be cleaned.
spec fn group_profit(rate: Cents, group: Group, cleaning: Cleaning) -> Int {
  group.rooms * room_profit(rate, group, cleaning)
    - 100 * group.free_rooms * (group.nights * cleaning.nightly.units + cleaning.checkout.units)
}

// What each paying room leaves the hotel over its whole stay, in hundredths of a cent.
pub spec fn room_profit(rate: Cents, group: Group, cleaning: Cleaning) -> Int {
  per_night = 100 * (rate - cleaning.nightly.units) + group.meals.units * group.meal_margin
  group.nights * per_night - 100 * cleaning.checkout.units
}

// Giving more rooms away never makes a deal worth taking that wasn't.
pub proof fn free_rooms_never_help(
  market: Market,
  group: Group,
  more_free: FreeRooms,
  rate: Cents,
) {
  require more_free >= group.free_rooms
  claim if market.is_worth_taking(Group { ..group, free_rooms: more_free }, rate) {
    market.is_worth_taking(group, rate)
  }
}

// On the group's nights, the calendar has just the bookings that were entered.
proof fn group_meets_every_booking(market: Market, group: Group) {
  spec (stays, hotel) = (market.outlook.stays, market.week)
  claim every night: Int {
    rooms_booked(stays, night) <= hotel.booked_on(night)
      and (group.rooms_on(night) == 0 or rooms_booked(stays, night) == hotel.booked_on(night))
  }

  prove every night: Int {
    rooms_booked(stays, night) <= hotel.booked_on(night)
      and (group.rooms_on(night) == 0 or rooms_booked(stays, night) == hotel.booked_on(night))
  } by {
    calendar_has_bookings(hotel, stays, night)
  }
}

// The calendar has the week's capacity on each of its nights, and nobody stays on any other night.
proof fn is_within_capacity(market: Market, group: Group, displaced: Displacement) {
  require displaced.block == group.block() and displaced.rooms == market.outlook.rooms
  claim every night: Int {
    rooms_taken(displaced.before, night) <= market.week.rooms_on(night)
      and rooms_taken(displaced.after, night) + group.rooms_on(night) <= market.week.rooms_on(night)
  }
}

// The stays are in order of arrival and then of length, which says where each rival is.
proof fn calendar_is_long_enough(market: Market, group: Group) {
  claim market.has_every_rival(group)

  stays = market.outlook.stays
  prove every arrival: Int {
    every nights: Nights {
      if group.is_within_reach(arrival, nights) {
        any stay in stays { stay.arrival == arrival and stay.nights == nights }
      }
    }
  } by {
    at = arrival * max_nights + nights - 1
    prove stays[at].arrival == arrival and stays[at].nights == nights
  }
}
