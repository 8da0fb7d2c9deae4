// The fields for what the group wants, and for what a room costs to clean.
import ../rules/enquiries { Enquiry }
import ../rules/limits { max_nights }
import ./field { Field }

pub view Request(edit enquiry: Enquiry) {
  <div class="request">
    <fieldset>
      <legend>"The group"</legend>
      <Field
        label="Rooms"
        kind={field.group_rooms}
        figure={@enquiry.group.rooms}
        on.enter={@enquiry.group.rooms = value}
      />
      <Field
        label="Free rooms"
        kind={field.free_rooms}
        figure={@enquiry.group.free_rooms}
        on.enter={@enquiry.group.free_rooms = value}
      />
      <input
        class="whole-row"
        type="range"
        aria-label="Size of the group"
        min="1"
        max={max(1, @enquiry.week.days.map(day => day.rooms).max() else 0)}
        value={edit @enquiry.group.rooms}
      />
      <div class="whole-row stay">
        <label>
          "Arriving"
          <input type="date" value={@enquiry.arrival()} on.change={@enquiry.arrive_on(value)}/>
        </label>
        <label>
          "Nights"
          <select value={edit @enquiry.group.nights}>
            for nights in 1..=max_nights { <option value={nights}>"{nights}"</option> }
          </select>
        </label>
      </div>
      <div class="whole-row">
        <Field
          label="Their offer"
          placeholder="None yet"
          kind={field.offer}
          figure={@enquiry.offer}
          on.enter={@enquiry.offer = value}
        />
      </div>
    </fieldset>
    <fieldset>
      <legend>"Their meals"</legend>
      <Field
        label="Meal spend"
        caption="Spend"
        hint={
          if @enquiry.group.free_rooms > 0 {
            "Per paying room, per night"
          } else {
            "Per room, per night"
          }
        }
        kind={field.amount}
        figure={@enquiry.group.meals}
        on.enter={@enquiry.group.meals = value}
      />
      <Field
        label="Meal margin"
        caption="Margin"
        hint="What you keep"
        kind={field.margin}
        figure={@enquiry.group.meal_margin}
        on.enter={@enquiry.group.meal_margin = value}
      />
    </fieldset>
    <fieldset>
      <legend>"Cleaning any room"</legend>
      <Field
        label="Cleaning each night"
        caption="Each night"
        kind={field.amount}
        figure={@enquiry.week.cleaning.nightly}
        on.enter={@enquiry.week.cleaning.nightly = value}
      />
      <Field
        label="Cleaning checkout extra"
        caption="Checkout extra"
        kind={field.amount}
        figure={@enquiry.week.cleaning.checkout}
        on.enter={@enquiry.week.cleaning.checkout = value}
      />
    </fieldset>
  </div>
}
