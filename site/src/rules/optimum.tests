import ./limits { Nights }
import ./plans { already_booked }

fn stay_of(arrival: u8, nights: Nights, wanted: Rooms, pays: u32) -> Stay {
  Stay { arrival, nights, wanted, revenue: pays, cleaning: 0 }
}

fn counts(stays: [Stay], rooms: [Rooms]) -> List<Int> {
  best_plan(stays, rooms, like: everyone(stays)).map(it => Int(it.count))
}

expect counts([], [5, 5]) == []
expect counts([stay_of(0, 2, 4, 100)], [0, 9]) == [0]
expect counts([stay_of(0, 3, 9, 100)], [9, 4, 9]) == [4]

test "two short stays beat the long one that they overlap, though each pays less" {
  stays = [stay_of(0, 3, 1, 300), stay_of(0, 1, 1, 160), stay_of(2, 1, 1, 160)]
  expect counts(stays, [1, 1, 1]) == [0, 1, 1]
}

test "a stay that loses money is turned away, and one that breaks even isn't" {
  at_a_loss = Stay { ..stay_of(0, 1, 3, 40), cleaning: 41 }
  even = Stay { ..stay_of(1, 1, 3, 40), cleaning: 40 }
  expect counts([at_a_loss, even], [9, 9]) == [0, 3]
}

test "the check refuses a plan that's overfull, invents guests or could earn more" {
  stays = [stay_of(0, 1, 3, 100)]
  expect is_shown_best([PlanLine { stay: stays[0], count: 2 }], stays, [2], [100])
  expect not is_shown_best([PlanLine { stay: stays[0], count: 3 }], stays, [2], [0])
  expect not is_shown_best([PlanLine { stay: stays[0], count: 4 }], stays, [4], [100])
  expect not is_shown_best([PlanLine { stay: stays[0], count: 1 }], stays, [2], [100])
}

test "a booked stay is kept, though it loses money or keeps a better guest out" {
  at_a_loss = Stay { ..stay_of(0, 1, 3, 40), booked: 2, cleaning: 41 }
  expect counts([at_a_loss], [9]) == [2]
  expect counts([at_a_loss, stay_of(0, 2, 9, 500)], [5, 9]) == [2, 3]
}

test "the check refuses a plan that turns a booked guest away, whatever the night's price" {
  stays = [Stay { ..stay_of(0, 1, 1, 100), booked: 1 }, stay_of(0, 1, 1, 200)]
  kept = [PlanLine { stay: stays[0], count: 1 }, PlanLine { stay: stays[1], count: 0 }]
  swapped = [PlanLine { stay: stays[0], count: 0 }, PlanLine { stay: stays[1], count: 1 }]
  expect is_shown_best(kept, stays, [1], [200])
  expect not is_shown_best(swapped, stays, [1], [each(0, 100, 150, 200)])
}

// With so few values, stays often compete for a room and plans often tie.
type Few = Int where 0 <= it <= 2
data Wish { arrival: Few, extra_nights: Few, wanted: Few, liked: Few, pays: Few, cleaning: Few }

// Every plan that keeps what's booked of each stay, and sells no more than is wanted.
fn all_plans(stays: [Stay]) -> List<List<PlanLine>> {
  stay = stays.last() else return [[]]
  var plans = List<List<PlanLine>>()
  for plan in all_plans(stays[..stays.size - 1]) {
    for count in stay.booked..=stay.wanted { plans.push(plan + [PlanLine { stay, count }]) }
  }

  plans
}

// Higher is better: first the profit, and then the likeness. A plan that doesn't fit has no score.
fn score(plan: [PlanLine], like: [PlanLine], rooms: [Rooms]) -> (Int, Int)? {
  var unsold = rooms.map(it => Int(it)), earned = 0, changes = 0
  for i, PlanLine { stay, count } in plan {
    for night in 0..stay.nights { unsold[stay.arrival + night] -= count }
    earned += count * (Int(stay.revenue) - Int(stay.cleaning))
    changes += (count - like[i].count).abs()
  }

  if unsold.any(it => it < 0) { none } else { (earned, -changes) }
}

test "it earns as much, and changes as little, as trying every plan" (
  wishes: [Wish; 5],
  few: [Few; 5],
  sold: [Few; 5],
) {
  rooms = few.map(it => Rooms(it + 1))
  like = wishes.map(it => {
    stay = stay_of(u8(it.arrival), it.extra_nights + 1, it.wanted, u32(it.pays + it.extra_nights))
    PlanLine { stay: Stay { ..stay, cleaning: u32(it.cleaning) }, count: min(it.liked, it.wanted) }
  })

  expect_best(like, rooms)

  // Then some of those guests book, and a night gets more rooms if they need them.
  with_booked = List.filled_by(5, i => {
    PlanLine { ..like[i], stay: Stay { ..like[i].stay, booked: min(sold[i], like[i].count) } }
  })

  stays = with_booked.map(it => it.stay)
  enough = List.filled_by(5, night => Rooms(max(rooms[night], already_booked(stays, night))))
  expect_best(with_booked, enough)
}

fn expect_best(like: [PlanLine], rooms: [Rooms]) {
  stays = like.map(it => it.stay)
  best = all_plans(stays).filter_map(plan => score(plan, like, rooms)).max()
  expect score(best_plan(stays, rooms, like), like, rooms) == best
}
