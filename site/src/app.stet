import icons { Icon }
import locale
import storage
import time { Date }
import widgets/dialog
import widgets/tooltips
import ./rules/alternatives
import ./rules/enquiries { Enquiry }
import ./rules/examples
import ./rules/quotes { Answer, market_for }
import ./rules/week { Week }
import ./views/booked { Booked }
import ./views/changes { Changes }
import ./views/charts { Charts }
import ./views/counteroffers { Counteroffers }
import ./views/dates { Dates }
import ./views/forecast { Forecast }
import ./views/request { Request }
import ./views/undo_buttons { UndoButtons }
import ./views/verdict { Overbooked, Verdict, headline }
import ./views/workings { Workings }

// The manager's own figures are never replaced unless they've said so.
claim before Week.replace_days(week, days) {
  not examples.would_lose_own_figures(week.days, days) or dialog.confirm returned true
}

fn local_today() -> Date { locale.local_date(Clock.now()) else time.date(Clock.now()) }

var today = local_today()

// The page may be left open overnight.
task follow_the_date {
  loop {
    await sleep(5m)
    @today = local_today()
  }
}

// Keeps the enquiry in the browser, and the same in every tab.
view Page() {
  var example = examples.first_enquiry(@today)
  var outside_changes = 0
  live saved = storage.slot("enquiry", @example, on.outside_change: @outside_changes += 1)

  if @saved.is_unreadable {
    <p class="alert warning" role="alert">
      "What was saved here couldn't be read, so this is the example again."
    </p>
  }

  // Another tab's change starts the calculator over, so that Undo here can't erase it.
  <Calculator
    key={@outside_changes}
    first={@saved.value}
    on.change={if value != @saved.value { @saved.set(value) }}
  />
  <dialog.ConfirmDialog/>
  <tooltips.Tooltips delay={100ms}/>
}

view Calculator(first: Enquiry, on.change: Enquiry) {
  var enquiry = first
  var is_typing = false

  // The week and the group have live values of their own, so that nothing else plans them again.
  live week = @enquiry.week
  live group = @enquiry.group
  live market = market_for(@week)
  live answer = @market.map(it => it.answer(@group))
  live nearby = @enquiry.nearby_dates(@today)
  live dates = @market.map(it => alternatives.dates(it, @group, @nearby))

  task report_changes {
    restart on @enquiry

    on.change(@enquiry)
  }

  <div class="page">
    <Masthead/>
    <aside on.input={@is_typing = true} on.focusout={@is_typing = false}>
      <Request enquiry={edit @enquiry}/>
      <Dock answer={@answer}>
        <UndoButtons enquiry={edit @enquiry} is_typing={edit @is_typing}/>
      </Dock>
    </aside>
    <main>
      if @market is some(market) and @answer is some(answer) and @dates is some(dates) {
        <Verdict enquiry={@enquiry} answer={@answer}>
          <Counteroffers enquiry={edit @enquiry} market={market} options={dates}/>
        </Verdict>
        <Charts sunday={@enquiry.sunday} outlook={market.outlook} answer={answer}/>
        <Dates enquiry={@enquiry} options={dates} on.choose={@enquiry.arrive_on(value)}/>
        if answer is :quoted(quote) {
          <div class="two-panels">
            <Changes sunday={@enquiry.sunday} displaced={quote.displaced}/>
            <Workings quote={quote} week={@week}/>
          </div>
        }
      } else {
        <Overbooked enquiry={@enquiry}/>
      }
      <Forecast sunday={@enquiry.sunday} week={edit @enquiry.week}/>
      <Booked enquiry={edit @enquiry}/>
      <footer>
        "The rate is where you break even, so quote above it. It takes your forecast as certain, and assumes that you can choose which of the stays that aren't yet booked to accept, as with minimum stays and closed arrivals. Your figures stay in this browser."
      </footer>
    </main>
  </div>
}

view Masthead() {
  <header class="masthead">
    <hgroup>
      <h1>"Is the Group Worth It?"</h1>
      <p>"The lowest rate to quote, once you've counted the guests that you'd turn away."</p>
    </hgroup>
    <a class="button primary" href="#forecast"><Icon name={icons.table_2}/>"Enter your own week"</a>
  </header>
}

// This stays in sight, so that the rate can be watched while the forecast is changed. There's no
// answer while the week is overbooked.
view Dock(answer: Answer?, children: view()) {
  <div class="dock">
    <p role="status">
      <small>"Lowest rate "</small>
      <strong>{headline(answer)}</strong>
    </p>
    children()
  </div>
}
