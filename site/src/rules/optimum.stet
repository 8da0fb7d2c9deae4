// The most profitable guests to take.
//
// The search is clever and unproved, so it has to back each plan with a price for every night. The
// plan must take all the guests who'd pay more than their nights' prices, and of those who'd pay
// less, just the ones who are already booked. A night that isn't full must be priced at 0. The
// lemmas below show that such a plan can't be beaten.
import ./limits { Rooms }
import ./plans {
  Cents, PlanLine, Stay, can_keep_booked, earnings, fits, is_plan_for, occupied, rooms_taken,
}
import ./search

// The plan fits, and no other choice among these guests that fits would earn more.
pub spec fn is_best(plan: [PlanLine], stays: [Stay], rooms: [Rooms]) -> Bool {
  is_plan_for(plan, stays) and fits(plan, rooms) and every rival: List<PlanLine> {
    if is_plan_for(rival, stays) and fits(rival, rooms) { earnings(rival) <= earnings(plan) }
  }
}

// A weighted average of two plans, which may sell fractions of a room. Only proofs use it.
pub data Mix {
  first: List<PlanLine>,
  first_parts: Size,
  second: List<PlanLine>,
  second_parts: Size,
}

pub spec fn Mix.parts(self) -> Int { @first_parts + @second_parts }

// The average of the two figures, times the number of parts.
pub spec fn Mix.weigh(self, of_first: Int, of_second: Int) -> Int {
  @first_parts * of_first + @second_parts * of_second
}

pub spec fn Mix.rooms_taken(self, night: Int) -> Int {
  @weigh(rooms_taken(@first, night), rooms_taken(@second, night))
}

pub spec fn Mix.fits(self, stays: [Stay], rooms: [Rooms]) -> Bool {
  is_plan_for(@first, stays)
    and is_plan_for(@second, stays)
    and every night in 0..rooms.size { @rooms_taken(night) <= @parts() * rooms[night] }
}

// Not even fractions of rooms would earn more. That's how groups of different sizes are compared.
pub spec fn beats_every_mix(plan: [PlanLine], stays: [Stay], rooms: [Rooms]) -> Bool {
  every mix: Mix {
    if mix.fits(stays, rooms) {
      mix.weigh(earnings(mix.first), earnings(mix.second)) <= mix.parts() * earnings(plan)
    }
  }
}

// Of the plans that earn the most, this returns one that's closest to `like`.
pub fn best_plan(stays: [Stay], rooms: [Rooms], like: [PlanLine]) -> List<PlanLine> {
  proved require can_keep_booked(stays, rooms)
  claim is_best(result, stays, rooms)
  claim beats_every_mix(result, stays, rooms)

  plan = search.propose(like, rooms)
  prices = search.night_prices(plan, rooms) else panic("the search missed a better plan")
  if not is_shown_best(plan, stays, rooms, prices) { panic("the search's plan failed its check") }
  plan
}

// The plan in which nobody is turned away, which needn't fit.
pub fn everyone(stays: [Stay]) -> List<PlanLine> {
  stays.map(stay => PlanLine { stay, count: stay.wanted })
}

data PricedNight { night: Int, price: Cents }

fn is_shown_best(plan: [PlanLine], stays: [Stay], rooms: [Rooms], prices: [Cents]) -> Bool {
  claim if result { is_best(plan, stays, rooms) }
  claim if result { beats_every_mix(plan, stays, rooms) }

  if plan.size != stays.size { return false }
  nights = List.filled_by(rooms.size, night => PricedNight { night, price: prices[night] })
  for night, limit in rooms {
    empty = limit - occupied(plan, night)
    if empty < 0 or prices[night] < 0 or (empty > 0 and prices[night] > 0) { return false }
  }

  for i, line in plan {
    if line.stay != stays[i] or not follows_prices(line, nights) { return false }
  }

  prove every rival: List<PlanLine> {
    if is_plan_for(rival, stays) and fits(rival, rooms) { earnings(rival) <= earnings(plan) }
  } by {
    keeps_most_surplus(plan, rival, stays, nights)
    pays_most(plan, rival, nights)
  }

  prove every mix: Mix {
    if mix.fits(stays, rooms) {
      mix.weigh(earnings(mix.first), earnings(mix.second)) <= mix.parts() * earnings(plan)
    }
  } by {
    beats_mix(plan, mix, stays, nights)
  }

  true
}

spec fn price_of(stay: Stay, nights: [PricedNight]) -> Cents {
  nights.sum(it => if stay.covers(it.night) { it.price } else { 0 })
}

// What a plan's guests would pay at these prices.
spec fn payments(plan: [PlanLine], nights: [PricedNight]) -> Cents {
  plan.sum(it => it.count * price_of(it.stay, nights))
}

spec fn is_sensible(line: PlanLine, price: Cents) -> Bool {
  line.stay.booked <= line.count <= line.stay.wanted
    and (line.stay.profit() <= price or line.count == line.stay.wanted)
    and (line.stay.profit() >= price or line.count == line.stay.booked)
}

fn follows_prices(line: PlanLine, nights: [PricedNight]) -> Bool {
  claim result == is_sensible(line, price_of(line.stay, nights))

  PlanLine { stay, count } = line
  price = nights.sum(it => if stay.covers(it.night) { it.price } else { 0 })
  if stay.profit() > price { return count == stay.wanted }
  if stay.profit() < price { return count == stay.booked }
  stay.booked <= count <= stay.wanted
}

// No rival earns more over and above its payments.
proof fn keeps_most_surplus(
  plan: [PlanLine],
  rival: [PlanLine],
  stays: [Stay],
  nights: [PricedNight],
) {
  require is_plan_for(plan, stays) and is_plan_for(rival, stays)
  require every it in plan { is_sensible(it, price_of(it.stay, nights)) }
  claim earnings(rival) - payments(rival, nights) <= earnings(plan) - payments(plan, nights)

  if plan.size > 0 {
    last = plan.size - 1
    keeps_most_surplus(plan[..last], rival[..last], stays[..last], nights)
    price = price_of(stays[last], nights)
    prove rival[last].profit() - rival[last].count * price
      <= plan[last].profit() - plan[last].count * price
  }
}

// No rival pays more, if it has no more guests on any night that has a price.
proof fn pays_most(plan: [PlanLine], rival: [PlanLine], nights: [PricedNight]) {
  require every it in nights {
    it.price == 0 or (it.price > 0 and rooms_taken(rival, it.night) <= rooms_taken(plan, it.night))
  }

  claim payments(rival, nights) <= payments(plan, nights)

  // Both sums can be taken night by night, where the plan pays at least as much.
  adds_up_by_night(plan, nights)
  adds_up_by_night(rival, nights)  // The same goes for the rival.
}

// The same two steps show that a mix earns no more.
proof fn beats_mix(plan: [PlanLine], mix: Mix, stays: [Stay], nights: [PricedNight]) {
  require is_plan_for(plan, stays)
    and is_plan_for(mix.first, stays)
    and is_plan_for(mix.second, stays)
  require every it in plan { is_sensible(it, price_of(it.stay, nights)) }
  require every it in nights { is_as_full(plan, mix, it) }
  claim mix.weigh(earnings(mix.first), earnings(mix.second)) <= mix.parts() * earnings(plan)

  keeps_most_surplus(plan, mix.first, stays, nights)
  keeps_most_surplus(plan, mix.second, stays, nights)
  pays_more_than_mix(plan, mix, nights)
  adds_up_by_night(plan, nights)
  adds_up_by_night(mix.first, nights)
  adds_up_by_night(mix.second, nights)
}

// If the night has a price, the plan has at least as many guests on it as the mix.
spec fn is_as_full(plan: [PlanLine], mix: Mix, it: PricedNight) -> Bool {
  it.price == 0
    or (it.price > 0 and mix.rooms_taken(it.night) <= mix.parts() * rooms_taken(plan, it.night))
}

spec fn payments_by_night(plan: [PlanLine], nights: [PricedNight]) -> Cents {
  nights.sum(it => it.price * rooms_taken(plan, it.night))
}

proof fn pays_more_than_mix(plan: [PlanLine], mix: Mix, nights: [PricedNight]) {
  require every it in nights { is_as_full(plan, mix, it) }
  claim mix.weigh(payments_by_night(mix.first, nights), payments_by_night(mix.second, nights))
    <= mix.parts() * payments_by_night(plan, nights)

  if nights.last() is some(last) {
    pays_more_than_mix(plan, mix, nights[..nights.size - 1])
    prove last.price * mix.rooms_taken(last.night)
      <= last.price * (mix.parts() * rooms_taken(plan, last.night))
  }
}

// The payments come to the same, whether they're added up by the line or by the night.
proof fn adds_up_by_night(plan: [PlanLine], nights: [PricedNight]) {
  claim payments(plan, nights) == nights.sum(it => it.price * rooms_taken(plan, it.night))

  prove every line in plan {
    line.count * price_of(line.stay, nights) == nights.sum(it => it.price * line.rooms_on(it.night))
  } by {
    sum_scaled(
      nights,
      line.count,
      it => if line.stay.covers(it.night) { it.price } else { 0 },
      it => it.price * line.rooms_on(it.night),
    )
  }

  sum_by_rows_or_columns(
    plan,
    nights,
    (line, priced) => priced.price * line.rooms_on(priced.night),
    it => it.count * price_of(it.stay, nights),
    it => it.price * rooms_taken(plan, it.night),
  )
}
