// Who has to make way for a group.
import ./limits { Nights, Rooms, max_free_rooms, max_nights, max_rooms }
import ./optimum { Mix, beats_every_mix, best_plan, everyone, is_best }
import ./plans {
  Cents, Night, PlanLine, Stay, already_booked, can_keep_booked, earnings, fits, is_plan_for,
  lie_within, occupied, profit, rooms_booked, rooms_taken,
}

// A group's paying rooms and its free ones together. It's 0 where a proof compares with no group.
pub type HeldRooms = Int where 0 <= it <= max_rooms + max_free_rooms

// The rooms that a group would hold.
pub data Block { arrival: Night, nights: Nights, rooms: HeldRooms }

pub fn Block.departure(self) -> Int { Int(@arrival) + @nights }

pub fn Block.rooms_on(self, night: Int) -> Int {
  if @arrival <= night < @departure() { @rooms } else { 0 }
}

fn Block.nights_shared_with(self, stay: Stay) -> Int {
  max(0, min(@departure(), stay.departure()) - max(@arrival, stay.arrival))
}

// The group is larger than what's left on this night, when `booked` of the hotel's `rooms` are
// sold.
pub data NoRoom { night: Int, rooms: Rooms, booked: Int = 0 }

// The calendar as it would be with no group.
pub type Outlook {
  pub readonly stays: List<Stay>,
  pub readonly rooms: List<Rooms>,
  pub readonly plan: List<PlanLine>,
}
  claim is_best(@plan, @stays, @rooms)
  claim lie_within(@stays, @rooms)

pub fn Outlook.new(stays: [Stay], rooms: [Rooms]) -> Outlook {
  proved require lie_within(stays, rooms) and can_keep_booked(stays, rooms)
  claim result.stays == stays and result.rooms == rooms

  Outlook { stays, rooms, plan: best_plan(stays, rooms, like: everyone(stays)) }
}

// Guests who arrive outside the calendar would want these nights too, since a longest stay reaches
// that far. So a room that's empty on one may not really be unsold.
pub fn Outlook.is_at_end(self, night: Int) -> Bool {
  night < max_nights - 1 or night >= @rooms.size - (max_nights - 1)
}

// The other guests without the group and with it. Each plan has one line for each of the stays.
// `gained` has guests who were being turned away, and now fit in nights that the `lost` have freed.
pub type Displacement {
  pub readonly rooms: List<Rooms>,
  pub readonly block: Block,
  pub readonly before: List<PlanLine>,
  pub readonly after: List<PlanLine>,
  pub readonly lost: List<PlanLine>,
  pub readonly gained: List<PlanLine>,
  pub readonly cost: Cents,
}
  // Occupied rooms never exceed capacity on any night, without the group or with it.
  claim fits(@before, @rooms) and fits_beside(@after, @block, @rooms)
  // The group and every stay lie within the calendar, so that's all the nights there are.
  claim @block.departure() <= @rooms.size
    and every it in @before { it.stay.departure() <= @rooms.size }
  // Nobody who is already booked is turned away, without the group or with it.
  claim (every it in @before { it.count >= it.stay.booked })
    and every it in @after { it.count >= it.stay.booked }
  // A stay is lost just as many times as the hotel has fewer of it.
  claim is_excess(@lost, @before, @after) and is_excess(@gained, @after, @before)
  // It leaves every one of its nights, and its whole profit is charged once.
  claim every night: Int {
    rooms_taken(@after, night)
      == rooms_taken(@before, night) - rooms_taken(@lost, night) + rooms_taken(@gained, night)
  }
  claim @cost == earnings(@lost) - earnings(@gained)
  // The charge is just what the other guests' profit falls by, and is never a discount.
  claim @cost == earnings(@before) - earnings(@after) and @cost >= 0
  // A group that fits into rooms that would have been empty displaces nobody.
  claim if fits_beside(@before, @block, @rooms) {
    @cost == 0 and @after == @before and every it in @lost { it.count == 0 }
  }

pub fn Displacement.lost_stays(self) -> Int {
  // The page takes none lost to mean that the group fits into empty rooms.
  claim (result == 0) == fits_beside(@before, @block, @rooms)

  @lost.sum(it => it.count)
}

pub fn Displacement.gained_stays(self) -> Int { @gained.sum(it => it.count) }

pub fn Displacement.lost_nights(self) -> Int {
  claim result == room_nights(@lost, 0, @rooms.size)

  proof counts_each_night(@lost, 0, @rooms.size)
  @lost.sum(it => it.count * it.stay.nights)
}

// The lost room nights that fall before the group comes or after it leaves.
pub fn Displacement.lost_nights_either_side(self) -> Int {
  claim result
    == room_nights(@lost, 0, @block.arrival) + room_nights(@lost, @block.departure(), @rooms.size)

  proof counts_each_night(@lost, 0, @block.arrival)
  proof counts_each_night(@lost, @block.departure(), @rooms.size)  // And the other side.
  proof splits_around_block(@lost, @block, @rooms.size)
  @lost.sum(it => it.count * (it.stay.nights - @block.nights_shared_with(it.stay)))
}

// Whether any stay is lost without sharing a night with the group.
pub fn Displacement.has_knock_on(self) -> Bool {
  @lost.any(it => it.count > 0 and @block.nights_shared_with(it.stay) == 0)
}

// The rooms that a plan takes on the nights `from..to`, counted night by night.
spec fn room_nights(plan: [PlanLine], from: Int, to: Int) -> Int {
  range_list(from, to).sum(night => rooms_taken(plan, night))
}

pub spec fn fits_beside(plan: [PlanLine], block: Block, rooms: [Rooms]) -> Bool {
  every night in 0..rooms.size {
    rooms_taken(plan, night) + block.rooms_on(night) <= rooms[night]
  }
}

// The block and the guests who are already booked need more rooms than this night has.
spec fn Outlook.is_short(self, block: Block, night: Int) -> Bool {
  block.rooms_on(night) + rooms_booked(@stays, night) > @rooms[night]
}

// It's the first night that's short, with that night's own figures.
spec fn Outlook.is_shortage(self, no_room: NoRoom, block: Block) -> Bool {
  @rooms.get(no_room.night) == no_room.rooms
    and no_room.booked == rooms_booked(@stays, no_room.night)
    and @is_short(block, no_room.night)
    and every earlier in 0..no_room.night { not @is_short(block, earlier) }
}

// Each further room displaces at least as much as the one before. So beside the block, the other
// guests earn at least the weighted average of what they could beside a smaller one and a larger.
// The smaller may have no rooms at all. size_proofs.stet goes on from here.
pub spec fn Outlook.costs_ever_more(self, block: Block, cost: Cents) -> Bool {
  every fewer: HeldRooms {
    every more: HeldRooms {
      every first: List<PlanLine> {
        every second: List<PlanLine> {
          if fewer <= block.rooms <= more
              and @allows(first, Block { ..block, rooms: fewer })
              and @allows(second, Block { ..block, rooms: more }) {
            (more - block.rooms) * earnings(first) + (block.rooms - fewer) * earnings(second)
              <= (more - fewer) * (earnings(@plan) - cost)
          }
        }
      }
    }
  }
}

// The plan is a choice among the guests, and fits beside the block. At the calendar's ends, it
// takes no more rooms than the plan with no group.
pub spec fn Outlook.allows(self, plan: [PlanLine], block: Block) -> Bool {
  is_plan_for(plan, @stays) and fits_beside(plan, block, @rooms) and every night in 0..@rooms.size {
    if @is_at_end(night) { rooms_taken(plan, night) <= rooms_taken(@plan, night) }
  }
}

// `left` has the most rooms that such a plan can take on each night.
spec fn Outlook.leaves(self, left: [Rooms], block: Block) -> Bool {
  left.size == @rooms.size and every night in 0..left.size {
    beside = @rooms[night] - block.rooms_on(night)
    left[night] == if @is_at_end(night) { min(beside, rooms_taken(@plan, night)) } else { beside }
  }
}

pub fn Outlook.displace(self, block: Block) -> Displacement fails NoRoom {
  proved require block.departure() <= @rooms.size
  claim fails == any night in 0..@rooms.size { @is_short(block, night) }
  claim if fails NoRoom(no_room) { @is_shortage(no_room, block) }
  claim if succeeds {
    result.before == @plan and result.block == block and result.rooms == @rooms
  }

  // The group is never charged for a loss that another choice of guests would avoid.
  claim if succeeds {
    @allows(result.after, block) and every rival: List<PlanLine> {
      if @allows(rival, block) { result.cost <= earnings(@plan) - earnings(rival) }
    }
  }

  claim if succeeds { @costs_ever_more(block, result.cost) }

  left = @rooms_beside(block)
  after = if has_room(@plan, left) { @plan } else { best_plan(@stays, left, like: @plan) }
  (lost, gained) = (excess(@plan, after), excess(after, @plan))
  proof profits_balance(@plan, after, lost, gained)
  prove every night: Int {
    rooms_taken(after, night)
      == rooms_taken(@plan, night) - rooms_taken(lost, night) + rooms_taken(gained, night)
  } by {
    nights_balance(@plan, after, lost, gained, night)
  }

  cost = profit(lost) - profit(gained)
  proof cost_grows_ever_faster(self, block, left, after)
  Displacement { rooms: @rooms, block, before: @plan, after, lost, gained, cost }
}

// The most rooms that the other guests, booked or not, may take on each night. That's what the
// block leaves, but at the calendar's ends it's also no more than they took with no group.
fn Outlook.rooms_beside(self, block: Block) -> List<Rooms> fails NoRoom {
  claim fails == any night in 0..@rooms.size { @is_short(block, night) }
  claim if fails NoRoom(no_room) { @is_shortage(no_room, block) }
  claim if succeeds { @leaves(result, block) }

  var left = List<Rooms>()
  for night, rooms in @rooms {
    booked = already_booked(@stays, night)
    if block.rooms_on(night) > rooms - booked { fail NoRoom { night, rooms, booked } }
    beside = rooms - block.rooms_on(night)
    left.push(if @is_at_end(night) { min(beside, occupied(@plan, night)) } else { beside })
  }

  left
}

fn has_room(plan: [PlanLine], rooms: [Rooms]) -> Bool {
  claim result == fits(plan, rooms)

  for night, limit in rooms {
    if occupied(plan, night) > limit { return false }
  }

  true
}

// `extra` has the stays that are in `plan` and not in `other`.
pub spec fn is_excess(extra: [PlanLine], plan: [PlanLine], other: [PlanLine]) -> Bool {
  extra.size == plan.size and other.size == plan.size and every i in 0..plan.size {
    extra[i].stay == plan[i].stay
      and other[i].stay == plan[i].stay
      and extra[i].count == max(0, plan[i].count - other[i].count)
  }
}

fn excess(plan: [PlanLine], other: [PlanLine]) -> List<PlanLine> {
  proved require other.size == plan.size
    and every i in 0..plan.size { other[i].stay == plan[i].stay }
  claim is_excess(result, plan, other)

  List.filled_by(plan.size, i => {
    PlanLine { stay: plan[i].stay, count: max(0, plan[i].count - other[i].count) }
  })
}

proof fn profits_balance(
  before: [PlanLine],
  after: [PlanLine],
  lost: [PlanLine],
  gained: [PlanLine],
) {
  require is_excess(lost, before, after) and is_excess(gained, after, before)
  claim earnings(after) == earnings(before) - earnings(lost) + earnings(gained)

  if before.size > 0 {
    last = before.size - 1
    profits_balance(before[..last], after[..last], lost[..last], gained[..last])
    prove after[last].profit()
      == before[last].profit() - lost[last].profit() + gained[last].profit()
  }
}

proof fn nights_balance(
  before: [PlanLine],
  after: [PlanLine],
  lost: [PlanLine],
  gained: [PlanLine],
  night: Int,
) {
  require is_excess(lost, before, after) and is_excess(gained, after, before)
  claim rooms_taken(after, night)
    == rooms_taken(before, night) - rooms_taken(lost, night) + rooms_taken(gained, night)

  if before.size > 0 {
    last = before.size - 1
    nights_balance(before[..last], after[..last], lost[..last], gained[..last], night)
  }
}

// A mix of the plans for a smaller block and a larger one fits beside the block.
proof fn cost_grows_ever_faster(outlook: Outlook, block: Block, left: [Rooms], after: [PlanLine]) {
  require outlook.leaves(left, block)
  require after == outlook.plan or beats_every_mix(after, outlook.stays, left)
  claim outlook.costs_ever_more(block, earnings(outlook.plan) - earnings(after))

  prove every fewer: HeldRooms {
    every more: HeldRooms {
      every first: List<PlanLine> {
        every second: List<PlanLine> {
          if fewer <= block.rooms <= more
              and outlook.allows(first, Block { ..block, rooms: fewer })
              and outlook.allows(second, Block { ..block, rooms: more }) {
            (more - block.rooms) * earnings(first) + (block.rooms - fewer) * earnings(second)
              <= (more - fewer) * earnings(after)
          }
        }
      }
    }
  } by {
    mix = Mix { first, first_parts: more - block.rooms, second, second_parts: block.rooms - fewer }
    prove mix.fits(outlook.stays, left)
  }
}

spec fn nights_among(stay: Stay, from: Int, to: Int) -> Int {
  max(0, min(to, stay.arrival + stay.nights) - max(from, stay.arrival))
}

// Room nights come to the same, whether they're counted by the night or by the line.
proof fn counts_each_night(plan: [PlanLine], from: Int, to: Int) {
  decreases max(0, to - from)
  claim room_nights(plan, from, to) == plan.sum(it => it.count * nights_among(it.stay, from, to))

  if to > from { counts_each_night(plan, from, to - 1) }
}

// A stay's nights that aren't the block's come either before it or after it.
proof fn splits_around_block(plan: [PlanLine], block: Block, end: Int) {
  require every it in plan { it.stay.departure() <= end }
  claim plan.sum(it => it.count * (it.stay.nights - block.nights_shared_with(it.stay)))
    == plan.sum(it => it.count * nights_among(it.stay, 0, block.arrival))
      + plan.sum(it => it.count * nights_among(it.stay, block.departure(), end))

  if plan.last() is some(last) {
    splits_around_block(plan[..plan.size - 1], block, end)
    prove last.stay.nights - block.nights_shared_with(last.stay)
      == nights_among(last.stay, 0, block.arrival) + nights_among(last.stay, block.departure(), end)
  }
}
