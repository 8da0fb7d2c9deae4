// Lays out the week without the group and with it, in nights across and rooms up.
//
// Each stay is a ribbon that runs through all of its nights, and is as thick as it has rooms.
import ./displacement { Displacement, Outlook }
import ./limits { Rooms }
import ./plans { PlanLine, occupied }
import ./week { calendar_nights, first_night }

pub type Role = booked | kept | lost | gained | group

// `bases` has the number of rooms below the ribbon, for each of its nights.
pub data Ribbon { role: Role, arrival: Int, nights: Int, rooms: Int, bases: List<Int> = [] }

// `emptied` is how many fewer rooms are occupied because of the group.
pub data Column { night: Int, capacity: Rooms, occupied: Int, emptied: Int = 0 }

// The columns are the nights `from..to`.
pub data Picture { from: Int, to: Int, columns: List<Column>, ribbons: List<Ribbon> }

// The week when there's no group to compare it with.
pub fn plain(outlook: Outlook) -> Picture {
  stack(booked_and_kept(outlook.plan), outlook.rooms, first_night, first_night + 7)
}

pub fn without_group(displaced: Displacement) -> Picture {
  (from, to) = nights_in_view(displaced)
  stack(kept(displaced) + ribbons(displaced.lost, :lost), displaced.rooms, from, to)
}

pub fn with_group(displaced: Displacement) -> Picture {
  (from, to) = nights_in_view(displaced)
  block = displaced.block
  var layers = kept(displaced) + ribbons(displaced.gained, :gained)
  layers.push(Ribbon {
    role: :group,
    arrival: block.arrival,
    nights: block.nights,
    rooms: block.rooms,
  })

  var picture = stack(layers, displaced.rooms, from, to)
  for edit column in picture.columns {
    column.emptied = max(0, occupied(displaced.before, column.night) - column.occupied)
  }

  picture
}

// The week, widened until it has every night of the group and of each stay that's lost or gained.
fn nights_in_view(displaced: Displacement) -> (Int, Int) {
  var from = first_night, to = max(first_night + 7, displaced.block.departure())
  for line in displaced.lost + displaced.gained {
    if line.count == 0 { continue }
    from = min(from, line.stay.arrival)
    to = max(to, line.stay.departure())
  }

  (from, to)
}

// The guests who come either way. They're at the bottom of both pictures, so they look the same.
fn kept(displaced: Displacement) -> List<Ribbon> {
  plan = List.filled_by(displaced.before.size, i => {
    PlanLine {
      ..displaced.before[i],
      count: min(displaced.before[i].count, displaced.after[i].count),
    }
  })

  booked_and_kept(plan)
}

// The guests who are already booked, and above them the rest of the plan's.
fn booked_and_kept(plan: [PlanLine]) -> List<Ribbon> {
  ribbons(plan.map(it => PlanLine { ..it, count: it.stay.booked }), :booked)
    + ribbons(plan.map(it => PlanLine { ..it, count: it.count - it.stay.booked }), :kept)
}

// Longer stays go lower, which keeps the ribbons fairly level.
fn ribbons(plan: [PlanLine], role: Role) -> List<Ribbon> {
  plan
    .filter(it => it.count > 0)
    .map(it => Ribbon { role, arrival: it.stay.arrival, nights: it.stay.nights, rooms: it.count })
    .sorted_by(it => (-it.nights, it.arrival))
}

fn stack(take layers: List<Ribbon>, rooms: [Rooms], from: Int, to: Int) -> Picture {
  var heights = List.filled(calendar_nights, 0)
  for edit ribbon in layers {
    for night in ribbon.arrival..ribbon.arrival + ribbon.nights {
      ribbon.bases.push(heights[night])
      heights[night] += ribbon.rooms
    }
  }

  layers.retain(it => it.arrival < to and it.arrival + it.nights > from)
  columns = List.filled_by(to - from, i => {
    Column { night: from + i, capacity: rooms[from + i], occupied: heights[from + i] }
  })

  Picture { from, to, columns, ribbons: layers }
}
