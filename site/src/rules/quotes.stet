// The lowest rate at which a group leaves the hotel no worse off.
import ./bookings { Cents, Night, Nights, rooms_taken }
import ./displacement { Block, Displacement, GroupRooms, NoRoom, Outlook }
import ./week { Cleaning, Price, Week, Weekday, first_night }

pub type Percent = Int where 0 <= it <= 100, "Enter from 0 to 100."

// `meals` is what the group spends for each room and night, of which the hotel keeps `meal_margin`.
pub data Group {
  arrival: Weekday,
  nights: Nights,
  rooms: GroupRooms,
  meals: Price,
  meal_margin: Percent,
}

pub fn Group.room_nights(self) -> Int { @rooms * @nights }

pub fn Group.block(self) -> Block {
  Block { arrival: Night(first_night + @arrival), nights: @nights, rooms: @rooms }
}

// The rooms that the group asked for on a night. It doesn't go by the block, so as to check that.
spec fn Group.rooms_on(self, night: Int) -> Int {
  if 0 <= night - first_night - @arrival < @nights { @rooms } else { 0 }
}

// A week and its best plan, which are worked out once and used for many quotes.
pub type Market { pub readonly week: Week, pub readonly outlook: Outlook }
  claim @week.has_rooms(@outlook.rooms) and @week.has_stays(@outlook.stays)

pub fn Market.new(hotel: Week) -> Market {
  claim result.week == hotel

  Market { week: hotel, outlook: Outlook(hotel.stays(), hotel.rooms()) }
}

pub type Quote {
  pub readonly group: Group,
  pub readonly displaced: Displacement,
  pub readonly cleaning: Cents,
  pub readonly meal_profit: Cents,
  pub readonly lowest_rate: Cents,
}
  claim @lowest_rate
    == max(0, @displaced.cost + @cleaning - @meal_profit).ceil_div(@group.room_nights())

// What the group's rooms have to bring in. It's negative if its meals cover everything.
pub fn Quote.needed(self) -> Cents { @displaced.cost + @cleaning - @meal_profit }

// How much better off the hotel is with the group at this rate.
pub fn Quote.gain_at(self, rate: Cents) -> Cents {
  claim if rate >= 0 { (result >= 0) == (rate >= @lowest_rate) }

  rate * @group.room_nights() - @needed()
}

// The hotel's profit with the group is at least what it would be without. Both sides are in
// hundredths of a cent, so that nothing is rounded.
spec fn is_worthwhile(
  rate: Cents,
  group: Group,
  cleaning: Cleaning,
  displaced: Displacement,
) -> Bool {
  per_night = 100 * (rate - cleaning.nightly.units) + group.meals.units * group.meal_margin
  from_group = group.rooms * (group.nights * per_night - 100 * cleaning.checkout.units)
  100 * bookings.earnings(displaced.after) + from_group >= 100 * bookings.earnings(displaced.before)
}

pub fn Market.quote(self, group: Group) -> Quote fails NoRoom {
  claim fails
    == any night in 0..@outlook.rooms.size { group.block().rooms_on(night) > @outlook.rooms[night] }
  claim if succeeds {
    result.group == group
      and result.displaced.block == group.block()
      and result.displaced.before == @outlook.plan
      and result.displaced.rooms == @outlook.rooms
  }

  // No night has more guests than the week has rooms for, wherever the calendar begins and ends.
  claim if succeeds {
    every night: Int {
      rooms_taken(result.displaced.before, night) <= @week.rooms_on(night)
        and rooms_taken(result.displaced.after, night) + group.rooms_on(night)
          <= @week.rooms_on(night)
    }
  }

  // The rate is worthwhile, and a cent less wouldn't be.
  claim if succeeds {
    result.lowest_rate >= 0
      and is_worthwhile(result.lowest_rate, group, @week.cleaning, result.displaced)
      and (result.lowest_rate == 0
        or not is_worthwhile(result.lowest_rate - 1, group, @week.cleaning, result.displaced))
  }

  displaced = @outlook.displace(group.block())
  cleaning = group.rooms * @week.cleaning.for_stay(group.nights)
  meal_profit = group.room_nights() * group.meals.units * group.meal_margin / 100
  lowest_rate = max(0, displaced.cost + cleaning - meal_profit).ceil_div(group.room_nights())
  Quote { group, displaced, cleaning, meal_profit, lowest_rate }
}

// A quote, or the reason that there can't be one.
pub type Answer = quoted(Quote) | refused(NoRoom)

pub fn Market.answer(self, group: Group) -> Answer {
  :quoted(@quote(group) catch no_room { return :refused(no_room) })
}
