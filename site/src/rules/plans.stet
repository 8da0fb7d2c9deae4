// Stays, and what a plan of them adds up to.
//
// A plan counts whole stays. It has no way to hold some of a stay's nights without the others.
import ./limits { Nights, Rooms }

// A night's place on the calendar, counting from 0.
pub type Night = u8
pub type Cents = Int

// All the guests who want the same nights, of whom some are already `booked` and can't be turned
// away. `revenue` and `cleaning` are for one room, over all of those nights.
pub data Stay {
  arrival: Night,
  nights: Nights,
  wanted: Rooms,
  booked: Rooms = 0,
  revenue: u32,
  cleaning: u32,
} where booked <= wanted

// The first night that the guests don't stay for.
pub fn Stay.departure(self) -> Int { Int(@arrival) + @nights }

pub fn Stay.covers(self, night: Int) -> Bool { @arrival <= night < @departure() }

pub fn Stay.profit(self) -> Cents { Int(@revenue) - Int(@cleaning) }

// The rooms that a plan gives to a stay, each for the whole of it. They include its bookings, which
// are the rooms that are already sold.
pub data PlanLine { stay: Stay, count: Rooms }

pub fn PlanLine.rooms_on(self, night: Int) -> Int {
  if @stay.covers(night) { @count } else { 0 }
}

pub fn PlanLine.profit(self) -> Cents { @count * @stay.profit() }

// Claims use these three sums, which can't overflow, and code uses the three below. They're written
// without the methods above, so that a slip in one of those can't change the claims too.
pub spec fn rooms_taken(plan: [PlanLine], night: Int) -> Int {
  plan.sum(it => if 0 <= night - it.stay.arrival < it.stay.nights { it.count } else { 0 })
}

pub spec fn rooms_booked(stays: [Stay], night: Int) -> Int {
  stays.sum(it => if 0 <= night - it.arrival < it.nights { it.booked } else { 0 })
}

pub spec fn earnings(plan: [PlanLine]) -> Cents {
  plan.sum(it => it.count * (it.stay.revenue - it.stay.cleaning))
}

pub fn occupied(plan: [PlanLine], night: Int) -> Int {
  claim result == rooms_taken(plan, night)

  plan.sum(line => line.rooms_on(night))
}

pub fn already_booked(stays: [Stay], night: Int) -> Int {
  claim result == rooms_booked(stays, night)

  stays.sum(stay => if stay.covers(night) { stay.booked } else { 0 })
}

pub fn profit(plan: [PlanLine]) -> Cents {
  claim result == earnings(plan)

  plan.sum(line => line.profit())
}

// The plan has a line for each stay in turn, with all of the guests who are already booked, and
// no more than want to come.
pub spec fn is_plan_for(plan: [PlanLine], stays: [Stay]) -> Bool {
  plan.size == stays.size and every i in 0..plan.size {
    plan[i].stay == stays[i] and stays[i].booked <= plan[i].count <= stays[i].wanted
  }
}

// Every night has rooms for the plan's guests.
pub spec fn fits(plan: [PlanLine], rooms: [Rooms]) -> Bool {
  every night in 0..rooms.size { rooms_taken(plan, night) <= rooms[night] }
}

// Every night has rooms for the guests who are already booked, so there's some plan that fits.
pub spec fn can_keep_booked(stays: [Stay], rooms: [Rooms]) -> Bool {
  every night in 0..rooms.size { rooms_booked(stays, night) <= rooms[night] }
}

// `fits` looks only at the calendar's nights, so it says enough only if no stay goes beyond them.
pub spec fn lie_within(stays: [Stay], rooms: [Rooms]) -> Bool {
  every stay in stays { stay.departure() <= rooms.size }
}
