// Why the sizes that are worth taking have no gaps, so that halving finds them.
//
// There's one argument. Each further room displaces at least as much as the one before, while each
// paying room brings in the same. So as a group grows, the hotel's gain never dips and rises again.
// The sizes begin at 0, where the gain is 0 if there are no free rooms to carry.
part of alternatives

// The plan is allowed beside the group, if that has this many paying rooms in place of its own.
spec fn allows_at(market: Market, group: Group, rooms: Rooms, plan: [PlanLine]) -> Bool {
  market.outlook.allows(plan, Block { ..group.block(), rooms: rooms + group.free_rooms })
}

// What the hotel then gains by the group at this rate, in hundredths of a cent.
spec fn gain_with(
  market: Market,
  group: Group,
  rate: Cents,
  rooms: Rooms,
  plan: [PlanLine],
) -> Int {
  cleaning = market.week.cleaning
  100 * (earnings(plan) - earnings(market.outlook.plan))
    + rooms * room_profit(rate, group, cleaning)
    - 100 * group.free_rooms * cleaning.for_stay(group.nights)
}

// It's `is_worth_taking`, for a size that may be 0.
spec fn would_do(market: Market, group: Group, rate: Cents, rooms: Rooms) -> Bool {
  any plan: List<PlanLine> {
    allows_at(market, group, rooms, plan) and gain_with(market, group, rate, rooms, plan) >= 0
  }
}

// The gain from a group is never in a dip between those from a smaller one and a larger.
proof fn gain_never_dips(
  market: Market,
  group: Group,
  after: [PlanLine],
  rate: Cents,
  fewer: Rooms,
  first: [PlanLine],
  more: Rooms,
  second: [PlanLine],
) {
  spec cost = earnings(market.outlook.plan) - earnings(after)

  require market.outlook.costs_ever_more(group.block(), cost) and fewer < group.rooms < more
  require allows_at(market, group, fewer, first) and allows_at(market, group, more, second)

  spec own = gain_with(market, group, rate, group.rooms, after)
  spec smaller = gain_with(market, group, rate, fewer, first)
  spec larger = gain_with(market, group, rate, more, second)
  claim max(smaller, larger) <= own or min(smaller, larger) < own

  (least, held, most) = (fewer + group.free_rooms, group.block().rooms, more + group.free_rooms)
  prove (most - held) * earnings(first) + (held - least) * earnings(second)
    <= (most - least) * (earnings(market.outlook.plan) - cost)
  prove (more - group.rooms) * earnings(first) + (group.rooms - fewer) * earnings(second)
    <= (more - fewer) * earnings(after)
  prove (more - group.rooms) * smaller + (group.rooms - fewer) * larger <= (more - fewer) * own
}

// If a rate is too low for a group but is enough for a larger one, then the group has free rooms,
// and the rate is too low for every smaller one.
spec fn leaves_no_gap(market: Market, quote: Quote) -> Bool {
  group = quote.group
  every more: GroupRooms {
    every rate: Cents {
      if more >= group.rooms
          and 0 <= rate < quote.lowest_rate
          and market.is_worth_taking(Group { ..group, rooms: more }, rate) {
        group.free_rooms > 0 and every rooms in 1..=group.rooms {
          not market.is_worth_taking(Group { ..group, rooms }, rate)
        }
      }
    }
  }
}

// No rate makes this group worth taking, or a larger one with the same free rooms.
spec fn rules_out_larger(market: Market, group: Group) -> Bool {
  every more: GroupRooms {
    every rate: Cents {
      more < group.rooms or not market.is_worth_taking(Group { ..group, rooms: more }, rate)
    }
  }
}

// A quote or a refusal for one size also rules out others.
pub proof fn answers_tell_of_other_sizes(market: Market) {
  claim every quote: Quote {
    if market.is_right_quote(quote.group, quote) { leaves_no_gap(market, quote) }
  }

  claim every group: Group {
    every no_room: NoRoom {
      if market.is_right_refusal(group, no_room) { rules_out_larger(market, group) }
    }
  }

  prove every quote: Quote {
    if market.is_right_quote(quote.group, quote) { leaves_no_gap(market, quote) }
  } by {
    quote_leaves_no_gap(market, quote)
  }
}

proof fn quote_leaves_no_gap(market: Market, quote: Quote) {
  spec group = quote.group

  require market.is_right_quote(group, quote)

  claim leaves_no_gap(market, quote)

  // The group itself loses at such a rate, so it would be in a dip if both of the others gained.
  prove every fewer: Rooms {
    every more: Rooms {
      every rate: Cents {
        every first: List<PlanLine> {
          every second: List<PlanLine> {
            if fewer < group.rooms < more
                and 0 <= rate < quote.lowest_rate
                and allows_at(market, group, fewer, first)
                and allows_at(market, group, more, second) {
              gain_with(market, group, rate, fewer, first) < 0
                or gain_with(market, group, rate, more, second) < 0
            }
          }
        }
      }
    }
  } by {
    gain_never_dips(market, group, quote.displaced.after, rate, fewer, first, more, second)
  }

  // The next two steps say the same of sizes, in place of plans.
  prove every rooms: GroupRooms {
    every rate: Cents {
      market.is_worth_taking(Group { ..group, rooms }, rate) == would_do(market, group, rate, rooms)
    }
  }

  prove every rate: Cents {
    every fewer in 0..=group.rooms {
      every more in group.rooms..=max_rooms {
        if 0 <= rate < quote.lowest_rate {
          not would_do(market, group, rate, fewer) or not would_do(market, group, rate, more)
        }
      }
    }
  }

  // With no free rooms, the smaller size can be no group at all, which breaks even.
  prove every rate: Cents { group.free_rooms > 0 or would_do(market, group, rate, 0) } by {
    prove group.free_rooms > 0 or allows_at(market, group, 0, market.outlook.plan)
  }
}

// If a group would lose and one more paying room does better, every smaller group would lose too.
// If it does no better, every larger group would.
pub proof fn next_size_shows_the_way(
  market: Market,
  quote: Quote,
  next: Quote,
  rate: Cents,
  is_rising: Bool,
) {
  spec group = quote.group

  require market.is_right_quote(group, quote) and market.is_right_quote(next.group, next)
  require next.group == Group { ..group, rooms: next.group.rooms }
  require next.group.rooms == group.rooms + 1 and rate < quote.lowest_rate

  require is_rising == (next.exact_gain_at(rate) > quote.exact_gain_at(rate))

  claim every rooms: GroupRooms {
    if rate >= 0 and (rooms <= group.rooms) == is_rising {
      not market.is_worth_taking(Group { ..group, rooms }, rate)
    }
  }

  (own, larger) = (quote.displaced.after, next.displaced.after)
  prove quote.exact_gain_at(rate) == gain_with(market, group, rate, group.rooms, own)
  prove next.exact_gain_at(rate) == gain_with(market, group, rate, next.group.rooms, larger)
  prove every rooms: GroupRooms {
    every plan: List<PlanLine> {
      if rate >= 0
          and (rooms <= group.rooms) == is_rising
          and allows_at(market, group, rooms, plan) {
        gain_with(market, group, rate, rooms, plan) < 0
      }
    }
  } by {
    if rooms < group.rooms {
      gain_never_dips(market, group, own, rate, rooms, plan, next.group.rooms, larger)
    } else if rooms > next.group.rooms {
      gain_never_dips(market, next.group, larger, rate, group.rooms, own, rooms, plan)
    }
  }
}
