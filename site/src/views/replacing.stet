// Buttons that replace the week's figures, and ask first if those are the manager's own.
import widgets/dialog
import ../rules/examples { Example, would_lose_own_figures }
import ../rules/week { Day, Week, without_bookings, without_demand }

pub type Replacement = example(Example) | no_demand | no_bookings

fn Replacement.days(self, week: Week) -> [Day; 7] {
  match self {
    :example(example) => example.days()
    :no_demand => without_demand(week.days)
    :no_bookings => without_bookings(week.days)
  }
}

fn Replacement.question(self) -> Text {
  match self {
    :example(example) => "Replace your week with the {example.label} example?"
    :no_demand => "Clear your week's demand?"
    :no_bookings => "Clear your week's bookings?"
  }
}

table detail(replacement: Replacement) -> Str {
  :example(_)  => "Your capacity, rates and demand for all seven days will be replaced with the example's. It has no bookings, so any of yours will go."
  :no_demand   => "The rooms that guests want will be replaced with zeros, for every day and length of stay. Your capacity, rates and bookings stay."
  :no_bookings => "All of your bookings will go, for every day and length of stay. Your capacity, rates and forecast stay."
}

pub view ReplaceButton(edit week: Week, replacement: Replacement, children: view(), ...button) {
  var is_wanted = false

  // A task stops with its view, so the question goes when another tab's change starts that over.
  task replace_week {
    run while @is_wanted

    days = replacement.days(@week)
    is_allowed = not would_lose_own_figures(@week.days, days)
      or await dialog.confirm(
        replacement.question(),
        detail: detail(replacement),
        accept: "Replace it",
        decline: "Keep my week",
        is_destructive: true,
      )

    if is_allowed { @week.replace_days(days) }
    @is_wanted = false
  }

  <button class="small" on.click={@is_wanted = true} ...>children()</button>
}
