import locale
import time
import widgets/tooltips
import ./rules/examples
import ./rules/quotes { Market }
import ./views/charts { Charts }
import ./views/request { Request }
import ./views/verdict { Verdict }

fn today() -> time.Date { locale.local_date(Clock.now()) else time.date(Clock.now()) }

view Page() {
  var enquiry = examples.first_enquiry(today())

  // The week has a live value of its own, so that a change to the group doesn't plan it again.
  live week = @enquiry.week
  live market = Market(@week)
  live answer = @market.answer(@enquiry.group)

  <div class="page">
    <header class="masthead">
      <hgroup>
        <h1>"Is the Group Worth It?"</h1>
        <p>"The lowest rate to quote, once you've counted the guests that you'd turn away."</p>
      </hgroup>
    </header>
    <Request enquiry={edit @enquiry}/>
    <main>
      <Verdict enquiry={@enquiry} answer={@answer}/>
      <Charts sunday={@enquiry.sunday} outlook={@market.outlook} answer={@answer}/>
    </main>
    <tooltips.Tooltips delay={100ms}/>
  </div>
}
