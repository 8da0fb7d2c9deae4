// The most profitable guests to take.
//
// The search is clever and unproved, so it has to back each plan with a price for every night. The
// plan must take all the guests who'd pay more than their nights' prices and none who'd pay less,
// and a night that isn't full must be free. The lemmas below show that such a plan can't be beaten.
import ./bookings {
  Booking, Cents, Rooms, Stay, earnings, fits, is_plan_for, occupied, rooms_taken,
}
import ./search

// The plan fits, and no other choice among these guests that fits would earn more.
pub spec fn is_best(plan: [Booking], stays: [Stay], rooms: [Rooms]) -> Bool {
  is_plan_for(plan, stays) and fits(plan, rooms) and every rival: List<Booking> {
    if is_plan_for(rival, stays) and fits(rival, rooms) { earnings(rival) <= earnings(plan) }
  }
}

// Of the plans that earn the most, this returns one that's closest to `like`.
pub fn best_plan(stays: [Stay], rooms: [Rooms], like: [Booking]) -> List<Booking> {
  claim is_best(result, stays, rooms)

  plan = search.propose(like, rooms)
  prices = search.night_prices(plan, rooms) else panic("the search missed a better plan")
  if not is_shown_best(plan, stays, rooms, prices) { panic("the search's plan failed its check") }
  plan
}

// The plan in which nobody is turned away, which needn't fit.
pub fn everyone(stays: [Stay]) -> List<Booking> {
  stays.map(stay => Booking { stay, count: stay.wanted })
}

data PricedNight { night: Int, price: Cents }

fn is_shown_best(plan: [Booking], stays: [Stay], rooms: [Rooms], prices: [Cents]) -> Bool {
  claim if result { is_best(plan, stays, rooms) }

  if plan.size != stays.size { return false }
  nights = List.filled_by(rooms.size, night => PricedNight { night, price: prices[night] })
  for night, limit in rooms {
    empty = limit - occupied(plan, night)
    if empty < 0 or prices[night] < 0 or (empty > 0 and prices[night] > 0) { return false }
  }

  for i, booking in plan {
    if booking.stay != stays[i] or not follows_prices(booking, nights) { return false }
  }

  prove every rival: List<Booking> {
    if is_plan_for(rival, stays) and fits(rival, rooms) { earnings(rival) <= earnings(plan) }
  } by {
    keeps_most_surplus(plan, rival, stays, nights)
    pays_most(plan, rival, nights)
  }

  true
}

spec fn price_of(stay: Stay, nights: [PricedNight]) -> Cents {
  nights.sum(it => if stay.covers(it.night) { it.price } else { 0 })
}

// What a plan's guests would pay at these prices.
spec fn payments(plan: [Booking], nights: [PricedNight]) -> Cents {
  plan.sum(it => it.count * price_of(it.stay, nights))
}

spec fn is_sensible(booking: Booking, price: Cents) -> Bool {
  booking.count <= booking.stay.wanted
    and (booking.stay.profit() <= price or booking.count == booking.stay.wanted)
    and (booking.stay.profit() >= price or booking.count == 0)
}

fn follows_prices(booking: Booking, nights: [PricedNight]) -> Bool {
  claim result == is_sensible(booking, price_of(booking.stay, nights))

  Booking { stay, count } = booking
  price = nights.sum(it => if stay.covers(it.night) { it.price } else { 0 })
  if stay.profit() > price { return count == stay.wanted }
  if stay.profit() < price { return count == 0 }
  count <= stay.wanted
}

// No rival earns more over and above its payments.
proof fn keeps_most_surplus(
  plan: [Booking],
  rival: [Booking],
  stays: [Stay],
  nights: [PricedNight],
) {
  require is_plan_for(plan, stays) and is_plan_for(rival, stays)
  require every it in plan { is_sensible(it, price_of(it.stay, nights)) }
  claim earnings(rival) - payments(rival, nights) <= earnings(plan) - payments(plan, nights)

  if plan.size > 0 {
    last = plan.size - 1
    keeps_most_surplus(plan[..last], rival[..last], stays[..last], nights)
    price = price_of(stays[last], nights)
    prove rival[last].profit() - rival[last].count * price
      <= plan[last].profit() - plan[last].count * price
  }
}

// No rival pays more, if it has no more guests on any night that has a price.
proof fn pays_most(plan: [Booking], rival: [Booking], nights: [PricedNight]) {
  require every it in nights {
    it.price == 0 or (it.price > 0 and rooms_taken(rival, it.night) <= rooms_taken(plan, it.night))
  }

  claim payments(rival, nights) <= payments(plan, nights)

  // Both sums can be taken night by night, where the plan pays at least as much.
  adds_up_by_night(plan, nights)
  adds_up_by_night(rival, nights)  // The same goes for the rival.
}

// The payments come to the same, whether they're added up by the booking or by the night.
proof fn adds_up_by_night(plan: [Booking], nights: [PricedNight]) {
  claim payments(plan, nights) == nights.sum(it => it.price * rooms_taken(plan, it.night))

  prove every booking in plan {
    booking.count * price_of(booking.stay, nights)
      == nights.sum(it => it.price * booking.rooms_on(it.night))
  } by {
    sum_scaled(
      nights,
      booking.count,
      it => if booking.stay.covers(it.night) { it.price } else { 0 },
      it => it.price * booking.rooms_on(it.night),
    )
  }

  sum_by_rows_or_columns(
    plan,
    nights,
    (booking, priced) => priced.price * booking.rooms_on(priced.night),
    it => it.count * price_of(it.stay, nights),
    it => it.price * rooms_taken(plan, it.night),
  )
}
