// Searches for the most profitable guests to take. Nothing here is proved, and ./optimum checks
// every answer.
//
// Think of each room as traveling through the calendar, from one noon to the next. It crosses a
// night either empty or as part of a stay, which carries it over all of that stay's nights at once.
// The best plan is then the cheapest flow through that network. Rooms that are already booked have
// no choice to make, so they're left out of it.
import graph
import ./limits { Rooms }
import ./plans { Cents, PlanLine, already_booked, occupied }

// A way from one noon to another. Noon n is the one before night n.
data Arc { from: Int, to: Int, capacity: Int = 0, cost: Int = 0 }

fn network_of(arcs: [Arc], node_count: Size) -> graph.Network {
  graph.Network.from_edges(node_count, arcs.map(arc => (arc.from, arc.to)))
    else panic("a stay runs past the calendar's end")
}

// Returns a most profitable plan for the same stays as `like`. Many plans earn just the same, so it
// picks one that differs from `like` by the fewest rooms.
pub fn propose(like: [PlanLine], rooms: [Rooms]) -> List<PlanLine> {
  (source, sink) = (rooms.size + 1, rooms.size + 2)
  stays = like.map(it => it.stay)
  unsold = List.filled_by(rooms.size, night => Rooms(rooms[night] - already_booked(stays, night)))
  arcs = travel_arcs(like, rooms.size) + supply_arcs(unsold, source, sink)
  capacities = arcs.map(arc => u32(arc.capacity))
  costs = arcs.map(arc => u32(arc.cost))
  flow = network_of(arcs, sink + 1).min_cost_flow(source, sink, capacities, costs, Int.max_value())

  List.filled_by(like.size, i => PlanLine {
    stay: stays[i],
    count: Rooms(stays[i].booked + flow.edge_flows[2 * i] + flow.edge_flows[2 * i + 1]),
  })
}

// Two arcs for each stay, and then one for each empty night. A stay's first arc is for the rooms
// that `like` has, and is a little cheaper than the second.
fn travel_arcs(like: [PlanLine], night_count: Size) -> List<Arc> {
  // A swap of guests visits each noon at most once, so its little preferences add up to under a
  // cent.
  cent = night_count + 2

  // Costs can't be negative. Every room crosses every night, so a fare for each favors no plan.
  fare = cent * max(0, like.map(it => it.stay.profit().ceil_div(it.stay.nights)).max() else 0) + 1

  var arcs = List<Arc>()
  for PlanLine { stay, count } in like {
    (from, to) = (Int(stay.arrival), stay.departure())
    cost = fare * stay.nights - cent * max(stay.profit(), -1)
    arcs.push(Arc { from, to, capacity: count - stay.booked, cost: cost - 1 })
    arcs.push(Arc { from, to, capacity: stay.wanted - count, cost: cost + 1 })
  }

  for night in 0..night_count {
    arcs.push(Arc { from: night, to: night + 1, capacity: u32.max_value(), cost: fare })
  }

  arcs
}

// Rooms join or leave the network at each noon where the number for sale changes.
fn supply_arcs(rooms: [Rooms], source: Int, sink: Int) -> List<Arc> {
  List.filled_by(rooms.size + 1, noon => {
    change = (rooms.get(noon) else 0) - (rooms.get(noon - 1) else 0)
    if change >= 0 {
      Arc { from: source, to: noon, capacity: change }
    } else {
      Arc { from: noon, to: sink, capacity: -change }
    }
  })
}

// Prices each night so that the plan takes the stays that can pay for their nights, and no others.
// There are such prices only if no swap of guests would earn more, and otherwise this returns none.
pub fn night_prices(plan: [PlanLine], rooms: [Rooms]) -> List<Cents>? {
  arcs = swap_arcs(plan, rooms)
  costs = arcs.map(arc => i32(arc.cost))

  // allow(slow-guard): the list that's checked has one item.
  paths = network_of(arcs, rooms.size + 1).bellman_ford([0], costs) catch _ { return none }
  distances =
    List.filled_by(rooms.size + 1, noon => paths.cost(noon) else panic("noons are joined"))

  List.filled_by(rooms.size, night => distances[night] - distances[night + 1])
}

// Each single change that could be made to the plan, and what it would cost.
fn swap_arcs(plan: [PlanLine], rooms: [Rooms]) -> List<Arc> {
  var arcs = List<Arc>()
  for PlanLine { stay, count } in plan {
    (arrival, departure) = (Int(stay.arrival), stay.departure())
    if count < stay.wanted {
      arcs.push(Arc { from: arrival, to: departure, cost: -stay.profit() })
    }

    if count > stay.booked {
      arcs.push(Arc { from: departure, to: arrival, cost: stay.profit() })
    }
  }

  for night, limit in rooms {
    arcs.push(Arc { from: night, to: night + 1 })
    if occupied(plan, night) < limit { arcs.push(Arc { from: night + 1, to: night }) }
  }

  arcs
}
