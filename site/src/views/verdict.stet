// The answer in a few words: the lowest rate, and what that means for the group's offer.
import icons { Icon }
import ../rules/displacement { Displacement, NoRoom }
import ../rules/enquiries { Enquiry }
import ../rules/plans { Cents }
import ../rules/quotes { Answer, Group, Quote }
import ./other_week { OtherWeek }
import ./words { day_and_date, exact_money, money, span }

// There's no answer while the week is overbooked.
pub view Verdict(enquiry: Enquiry, answer: Answer?, children: view()) {
  <section class="verdict" aria-label="The answer">
    <div class="rate">
      <h2>"Lowest rate worth quoting"</h2>
      <strong id="lowest-rate" class.long={answer is none}>{headline(answer)}</strong>
      <span>{caption(answer)}</span>
    </div>
    <div class="reasons">
      match answer {
        some(:quoted(quote)) => {
          if enquiry.offer_in_cents() is some(offer) { <Offer quote={quote} offer={offer}/> }
          <p id="summary">{summary(quote.group, quote.displaced)}</p>
        }
        some(:refused(no_room)) => <p id="summary">{refusal(enquiry, no_room)}</p>
        none => <OverbookedNights enquiry={enquiry}/>
      }
      <OtherWeek enquiry={enquiry}/>
      children()
    </div>
  </section>
}

// The lowest rate, or the words that stand in its place.
pub fn headline(answer: Answer?) -> Text {
  match answer {
    some(:quoted(quote)) => exact_money(quote.lowest_rate)
    some(:refused(_)) => "No room"
    none => "Overbooked"
  }
}

fn caption(answer: Answer?) -> Text {
  match answer {
    some(:quoted(quote)) if quote.group.free_rooms > 0 => "per paying room, per night"
    some(:quoted(_)) => "per room, per night"
    some(:refused(_)) => "at any price"
    none => "before the group"
  }
}

// This stands in for the whole answer while the bookings alone don't fit.
pub view Overbooked(enquiry: Enquiry) {
  <Verdict enquiry={enquiry} answer={none}/>
  <div class="empty no-answer">
    <p>"The rest of the answer will be back once the bookings fit."</p>
    <div class="row">
      <a class="button" href="#forecast">"Raise the capacity"</a>
      <a class="button" href="#booked">"Correct the bookings"</a>
    </div>
  </div>
}

view OverbookedNights(enquiry: Enquiry) {
  <p id="summary">
    "More rooms are booked than the hotel has. Raise the capacity or correct the bookings."
  </p>
  <ul id="overbooked" class="bad" aria-label="Overbooked nights">
    for tally in enquiry.week.overbooked_nights() key tally.night {
      excess = (-tally.left).with_noun("room", "rooms")
      <li>"{day_and_date(enquiry.sunday, tally.night)}: by {excess}"</li>
    }
  </ul>
}

view Offer(quote: Quote, offer: Cents) {
  gain = quote.gain_at(offer)

  <p id="offer" class={if gain < 0 { "bad" } else { "good" }}>
    <Icon name={if gain < 0 { icons.circle_x } else { icons.circle_check }}/>
    {judgment(offer, gain)}
  </p>
}

fn judgment(offer: Cents, gain: Cents) -> Text {
  if gain < 0 {
    return "Not worth it at {money(offer)}. You'd be {money(-gain)} worse off."
  }

  if gain == 0 { return "At {money(offer)}, you'd just break even." }
  "Worth it at {money(offer)}. You'd be {money(gain)} better off."
}

// Such as "30 rooms", or "32 rooms, 2 of them free".
fn rooms_held(group: Group) -> Text {
  rooms = group.held_rooms().with_noun("room", "rooms")
  if group.free_rooms == 0 { rooms } else { "{rooms}, {group.free_rooms} of them free" }
}

fn summary(group: Group, displaced: Displacement) -> Text {
  block = displaced.block
  comma = if group.free_rooms > 0 { "," } else { "" }
  request = "Holding {rooms_held(group)}{comma} for {span(block.arrival, block.nights)}"
  if displaced.lost_stays() == 0 {
    return "{request} displaces nobody. The group fits into rooms that would have been empty."
  }

  stays = displaced.lost_stays().with_noun("stay", "stays")
  nights = displaced.lost_nights().with_noun("room night", "room nights")
  outside = displaced.lost_nights_either_side()
  where_lost = if outside == 0 {
    "on the group's own dates"
  } else {
    "with {outside.with_commas()} on either side of the group's dates"
  }

  "{request} displaces {stays}. That's {nights} lost, {where_lost}.{consolation(displaced)}"
}

fn consolation(displaced: Displacement) -> Text {
  gained = displaced.gained_stays()
  if gained == 0 { return "" }
  " The nights that they free let {gained.with_noun("other stay", "other stays")} in."
}

fn refusal(enquiry: Enquiry, no_room: NoRoom) -> Text {
  wanted = rooms_held(enquiry.group)
  night = day_and_date(enquiry.sunday, no_room.night)
  rooms = no_room.rooms.with_commas()
  if no_room.booked == 0 {
    return "The group wants {wanted}, but the hotel has {rooms} to sell on {night}."
  }

  left = (no_room.rooms - no_room.booked).with_commas()
  verb = if no_room.booked == 1 { "is" } else { "are" }
  booked = "{no_room.booked.with_commas()} of its {rooms} {verb} booked."
  "The group wants {wanted}, but the hotel has {left} left to sell on {night}. {booked}"
}
