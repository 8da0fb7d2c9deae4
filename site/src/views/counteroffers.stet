// Buttons for the smallest changes that would make a better deal.
import icons { Icon }
import ../rules/alternatives { DateOption, better_date, most_rooms }
import ../rules/enquiries { Enquiry }
import ../rules/quotes { Market }
import ./words { day_and_date, money }

pub view Counteroffers(edit enquiry: Enquiry, market: Market, options: [DateOption]) {
  live group = @enquiry.group
  live offer = @enquiry.offer_in_cents()
  live date = better_date(options, @enquiry.arrival(), @offer)
  live asked = options.first_where(it => it.date == @enquiry.arrival())
  live fewer = if @offer is some(rate) and @asked is some(option) and not option.is_met_by(rate) {
    most_rooms(market, @group, rate)
  } else {
    none
  }

  if @date is not none or @fewer is not none {
    <div id="counteroffers" class="row">
      if @date is some(option) and option.rate is some(rate) {
        <button class="small" on.click={@enquiry.arrive_on(option.date)}>
          <Icon name={icons.calendar_days}/>
          day = day_and_date(@enquiry.sunday, @enquiry.night_of(option.date))
          if @offer is some(offered) and option.is_met_by(offered) {
            "Accept {money(offered)} if they arrive {day}"
          } else {
            "Quote {money(rate)} or more if they arrive {day}"
          }
        </button>
      }
      if @fewer is some(rooms) and @offer is some(rate) {
        <button class="small" on.click={@enquiry.group.rooms = rooms}>
          <Icon name={icons.bed_double}/>
          "Accept {money(rate)} for up to {rooms.with_noun("room", "rooms")}"
        </button>
      }
    </div>
  }
}
