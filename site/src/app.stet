import locale
import time
import widgets/tooltips
import ./rules/alternatives
import ./rules/examples
import ./rules/quotes { Market }
import ./views/changes { Changes }
import ./views/charts { Charts }
import ./views/counteroffers { Counteroffers }
import ./views/dates { Dates }
import ./views/forecast { Forecast }
import ./views/request { Request }
import ./views/verdict { Verdict }
import ./views/workings { Workings }

fn today() -> time.Date { locale.local_date(Clock.now()) else time.date(Clock.now()) }

view Page() {
  var enquiry = examples.first_enquiry(today())

  // The week and the group have live values of their own, so that nothing else plans them again.
  live week = @enquiry.week
  live market = Market(@week)
  live group = @enquiry.group
  live answer = @market.answer(@group)
  live dates = alternatives.dates(@market, @group)

  <div class="page">
    <header class="masthead">
      <hgroup>
        <h1>"Is the Group Worth It?"</h1>
        <p>"The lowest rate to quote, once you've counted the guests that you'd turn away."</p>
      </hgroup>
    </header>
    <Request enquiry={edit @enquiry}/>
    <main>
      <Verdict enquiry={@enquiry} answer={@answer}>
        <Counteroffers enquiry={edit @enquiry} market={@market} options={@dates}/>
      </Verdict>
      <Charts sunday={@enquiry.sunday} outlook={@market.outlook} answer={@answer}/>
      <Dates enquiry={@enquiry} options={@dates} on.choose={@enquiry.group.arrival = value}/>
      if @answer is :quoted(quote) {
        <div class="two-panels">
          <Changes sunday={@enquiry.sunday} displaced={quote.displaced}/>
          <Workings quote={quote} week={@week}/>
        </div>
      }
      <Forecast sunday={@enquiry.sunday} week={edit @enquiry.week}/>
    </main>
    <tooltips.Tooltips delay={100ms}/>
  </div>
}
