// How the lowest rate adds up.
import ../rules/bills { bill_for }
import ../rules/plans { Cents }
import ../rules/quotes { Quote }
import ../rules/week { Week }
import ./words { exact_money, signed_money }

pub view Workings(quote: Quote, week: Week) {
  bill = bill_for(quote, week)
  noun = if quote.group.free_rooms > 0 { "paid room night" } else { "room night" }
  room_nights = quote.group.paid_room_nights().with_noun(noun, "{noun}s")

  <section id="workings" class="panel" aria-labelledby="workings-title">
    <header><h2 id="workings-title">"How the rate adds up"</h2></header>
    <dl>
      <Line label="Lost on the group's nights" amount={bill.on_group_nights}/>
      <Line label="Lost on either side" amount={bill.on_either_side}/>
      if bill.won_back != 0 {
        <Line label="Won back from guests who now fit" amount={-bill.won_back}/>
      }
      <Line label="Cleaning saved" amount={-bill.cleaning_saved}/>
      <Line label="Displaced profit" amount={quote.displaced.cost} class="total"/>
      <Line label="Cleaning the group's rooms" amount={quote.cleaning}/>
      <Line label="Profit on their meals" amount={-quote.meal_profit}/>
      <Line label="Their rooms must bring in" amount={quote.needed()} class="total"/>
      <div class="answer">
        <dt>
          if quote.needed() < 0 { "Their meals cover it all" } else { "Spread over {room_nights}" }
        </dt>
        <dd>{exact_money(quote.lowest_rate)}</dd>
      </div>
    </dl>
  </section>
}

view Line(label: Str, amount: Cents, ...div) {
  <div ...><dt>{label}</dt><dd>{signed_money(amount)}</dd></div>
}
