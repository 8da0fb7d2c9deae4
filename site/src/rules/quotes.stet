// The lowest rate at which a group leaves the hotel no worse off.
import ./displacement { Block, Displacement, HeldRooms, NoRoom, Outlook }
import ./limits { FreeRooms, GroupRooms, Nights, Percent, Price, max_nights }
import ./plans { Cents, Night, PlanLine, earnings, rooms_booked, rooms_taken }
import ./week { Cleaning, Week, Weekday, calendar_has_bookings, first_night }

part quote_claims

// `rooms` are those that pay, and `free_rooms` come on top of them. `meals` is what the group
// spends for each paying room and night, of which the hotel keeps `meal_margin`.
pub data Group {
  arrival: Weekday,
  nights: Nights,
  rooms: GroupRooms,
  meals: Price,
  meal_margin: Percent,
  free_rooms: FreeRooms = 0,
}

pub type Quote {
  pub readonly group: Group,
  pub readonly displaced: Displacement,
  pub readonly cleaning: Cents,
  pub readonly meal_profit: Cents,
  pub readonly lowest_rate: Cents,
}
  claim @lowest_rate
    == max(0, @displaced.cost + @cleaning - @meal_profit).ceil_div(@group.paid_room_nights())

// The paying rooms have to cover the displaced profit and the group's cleaning, less the profit on
// its meals. Both roundings are in the hotel's favor.
pub fn Market.quote(self, group: Group) -> Quote fails NoRoom {
  claim fails == @is_too_large(group)
  claim if succeeds { @is_right_quote(group, result) }
  claim if fails NoRoom(no_room) { @is_right_refusal(group, no_room) }

  proof group_meets_every_booking(self, group)
  proof calendar_is_long_enough(self, group)
  displaced = @outlook.displace(group.block())
  proof is_within_capacity(self, group, displaced)

  cleaning = group.held_rooms() * @week.cleaning.for_stay(group.nights)
  meal_profit = group.paid_room_nights() * group.meals.units * group.meal_margin / 100
  lowest_rate = max(0, displaced.cost + cleaning - meal_profit).ceil_div(group.paid_room_nights())
  Quote { group, displaced, cleaning, meal_profit, lowest_rate }
}

// A quote, or the reason that there can't be one.
pub type Answer = quoted(Quote) | refused(NoRoom)

// This is what the page calls.
pub fn Market.answer(self, group: Group) -> Answer {
  claim (result is :refused(_)) == @is_too_large(group)
  claim match result {
    :quoted(quote) => @is_right_quote(group, quote)
    :refused(no_room) => @is_right_refusal(group, no_room)
  }

  :quoted(@quote(group) catch no_room { return :refused(no_room) })
}

// What the group's paying rooms have to bring in. It's negative if its meals cover everything.
pub fn Quote.needed(self) -> Cents { @displaced.cost + @cleaning - @meal_profit }

// How much better off the hotel is with the group at this rate.
pub fn Quote.gain_at(self, rate: Cents) -> Cents {
  claim result
    == earnings(@displaced.after)
      + rate * @group.rooms * @group.nights
      + @meal_profit
      - @cleaning
      - earnings(@displaced.before)
  claim if rate >= 0 { (result >= 0) == (rate >= @lowest_rate) }

  rate * @group.paid_room_nights() - @needed()
}

// The same in hundredths of a cent, so that rounding the meals can't hide which of two sizes is
// better.
pub fn Quote.exact_gain_at(self, rate: Cents) -> Int {
  per_night = 100 * rate + @group.meals.units * @group.meal_margin
  per_night * @group.paid_room_nights() - 100 * (@displaced.cost + @cleaning)
}

pub fn Group.paid_room_nights(self) -> Int { @rooms * @nights }

pub fn Group.held_rooms(self) -> HeldRooms { @rooms + @free_rooms }

pub fn Group.block(self) -> Block {
  claim every night: Int { result.rooms_on(night) == @rooms_on(night) }

  Block { arrival: Night(first_night + @arrival), nights: @nights, rooms: @held_rooms() }
}

// A week and its best plan, which are worked out once and used for many quotes.
pub type Market { pub readonly week: Week, pub readonly outlook: Outlook }
  claim @week.has_rooms(@outlook.rooms) and @week.has_stays(@outlook.stays)
  claim not @week.is_overbooked()
  // The rule for the calendar's ends narrows the choice of guests on no other night.
  claim every night: Int { @outlook.is_at_end(night) == is_end_night(night) }

// There's nothing to plan or quote for a week that's overbooked.
pub fn market_for(hotel: Week) -> Market? {
  claim (result is none) == hotel.is_overbooked()
  claim if result is some(market) { market.week == hotel }

  if hotel.overbooked_nights().is_empty() { Market(hotel) } else { none }
}

pub fn Market.new(hotel: Week) -> Market {
  proved require not hotel.is_overbooked()
  claim result.week == hotel

  (stays, rooms) = (hotel.stays(), hotel.rooms())
  prove every night in 0..rooms.size { rooms_booked(stays, night) <= rooms[night] } by {
    calendar_has_bookings(hotel, stays, night)
  }

  Market { week: hotel, outlook: Outlook(stays, rooms) }
}
