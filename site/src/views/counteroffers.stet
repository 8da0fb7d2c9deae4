// Buttons for the smallest changes that would make a better deal.
import icons { Icon }
import ../rules/alternatives { DateOption, Sizes, better_date, smaller_sizes }
import ../rules/enquiries { Enquiry }
import ../rules/quotes { Market }
import ./words { day_and_date, money }

pub view Counteroffers(edit enquiry: Enquiry, market: Market, options: [DateOption]) {
  live group = @enquiry.group
  live offer = @enquiry.offer_in_cents()
  live date = better_date(options, @enquiry.arrival(), @offer)
  live asked = options.first_where(it => it.date == @enquiry.arrival())
  live fewer = if @offer is some(rate) and @asked is some(option) and not option.is_met_by(rate) {
    smaller_sizes(market, @group, rate)
  } else {
    none
  }

  if @date is not none or @fewer is not none {
    <div id="counteroffers" class="row">
      if @date is some(option) and option.rate is some(rate) {
        <button class="small" on.click={@enquiry.arrive_on(option.date)}>
          <Icon name={icons.calendar_days}/>
          day = day_and_date(@enquiry.sunday, @enquiry.night_of(option.date))
          if @offer is some(offered) and option.is_met_by(offered) {
            "Accept {money(offered)} if they arrive {day}"
          } else {
            "Quote {money(rate)} or more if they arrive {day}"
          }
        </button>
      }
      if @fewer is some(sizes) and @offer is some(rate) {
        <button class="small" on.click={@enquiry.group.rooms = sizes.most}>
          <Icon name={icons.bed_double}/>
          "Accept {money(rate)} for {describe(sizes)}"
        </button>
      }
    </div>
  }
}

// "Up to" would be false of a group that's too small to carry its free rooms.
fn describe(sizes: Sizes) -> Text {
  most = sizes.most.with_noun("room", "rooms")
  if sizes.fewest == 1 { return "up to {most}" }
  if sizes.fewest == sizes.most {
    "exactly {most}"
  } else {
    "{sizes.fewest.with_commas()} to {most}"
  }
}

expect describe(Sizes { fewest: 1, most: 1 }) == "up to 1 room"
expect describe(Sizes { fewest: 3, most: 3 }) == "exactly 3 rooms"
expect describe(Sizes { fewest: 1000, most: 1200 }) == "1,000 to 1,200 rooms"
