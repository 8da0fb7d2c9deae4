// The sum behind a quote, line by line.
import ./displacement { Block }
import ./plans { Cents, PlanLine, Stay }
import ./quotes { Quote }
import ./week { Week }

// The first two lines are lost revenue. The next two come off it, to leave the displacement's cost.
pub data Bill {
  on_group_nights: Cents,
  on_either_side: Cents,
  won_back: Cents,
  cleaning_saved: Cents,
}

pub fn bill_for(quote: Quote, hotel: Week) -> Bill {
  claim result.on_group_nights + result.on_either_side - result.won_back - result.cleaning_saved
    == quote.displaced.cost

  displaced = quote.displaced
  on_group_nights =
    displaced.lost.sum(it => it.count * revenue_during(displaced.block, it.stay, hotel))

  Bill {
    on_group_nights,
    on_either_side: revenue(displaced.lost) - on_group_nights,
    won_back: revenue(displaced.gained),
    cleaning_saved: cleaning(displaced.lost) - cleaning(displaced.gained),
  }
}

fn revenue_during(block: Block, stay: Stay, hotel: Week) -> Cents {
  hotel.revenue(max(block.arrival, stay.arrival), min(block.departure(), stay.departure()))
}

fn revenue(plan: [PlanLine]) -> Cents { plan.sum(it => it.count * Int(it.stay.revenue)) }

fn cleaning(plan: [PlanLine]) -> Cents { plan.sum(it => it.count * Int(it.stay.cleaning)) }
