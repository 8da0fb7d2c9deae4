// The fields for what the group wants, and for what a room costs to clean.
import ../rules/enquiries { Enquiry }

pub view Request(edit enquiry: Enquiry) {
  <div class="request">
    <fieldset>
      <legend>"The group"</legend>
      <label>"Rooms" <input inputmode="numeric" value={edit @enquiry.group.rooms}/></label>
      <label>
        "Nights"
        <select value={edit @enquiry.group.nights}>
          for nights in 1..=7 { <option value={nights}>"{nights}"</option> }
        </select>
      </label>
      <input
        class="whole-row"
        type="range"
        aria-label="Size of the group"
        min="1"
        max={max(1, @enquiry.week.days.map(day => day.rooms).max() else 0)}
        value={edit @enquiry.group.rooms}
      />
      <label class="whole-row">
        "Arriving"
        <input type="date" value={@enquiry.arrival()} on.change={@enquiry.arrive_on(value)}/>
      </label>
      <label class="whole-row">
        "Their offer"
        <span class="input">
          <span>"$"</span>
          <input
            aria-label="Their offer"
            inputmode="decimal"
            placeholder="None yet"
            value={edit @enquiry.offer}
          />
          <span>"a night"</span>
        </span>
      </label>
    </fieldset>
    <fieldset>
      <legend>"Their meals"</legend>
      <label>
        "Spend"
        <span class="input">
          <span>"$"</span> <input
            aria-label="Meal spend"
            inputmode="decimal"
            value={edit @enquiry.group.meals}
          />
        </span>
        <small>"Per room, per night"</small>
      </label>
      <label>
        "Margin"
        <span class="input">
          <input
            aria-label="Meal margin"
            inputmode="numeric"
            value={edit @enquiry.group.meal_margin}
          />
          <span>"%"</span>
        </span>
        <small>"What you keep"</small>
      </label>
    </fieldset>
    <fieldset>
      <legend>"Cleaning any room"</legend>
      <label>
        "Each night"
        <span class="input">
          <span>"$"</span>
          <input
            aria-label="Cleaning each night"
            inputmode="decimal"
            value={edit @enquiry.week.cleaning.nightly}
          />
        </span>
      </label>
      <label>
        "Checkout extra"
        <span class="input">
          <span>"$"</span>
          <input
            aria-label="Cleaning checkout extra"
            inputmode="decimal"
            value={edit @enquiry.week.cleaning.checkout}
          />
        </span>
      </label>
    </fieldset>
  </div>
}
