# Is the Group Worth It?

A calculator for a hotel's revenue manager. It finds the lowest rate worth quoting a group, after counting the other guests that it would displace, including their nights on either side. It runs in the browser, with no server.

It's written in Stet, whose pages are experimental. It has only been tried in Chromium.

    stet run --watch    # serves it at http://127.0.0.1:8080
    stet test           # runs the tests, which need Node 22.15 or later, and Chromium
    stet prove          # proves the claims
    stet release        # writes the site to site/dist

## Using it

1. **Enter the group:** its paying rooms, any free rooms, its dates, its meals and any rate that it has offered.
2. **Enter your week** in the first grid: each night's capacity and rate, and the rooms wanted by arrival day and length of stay. You can paste from a spreadsheet, with dollar signs and commas between the thousands. In a grid, the decimal mark is always a point. The page opens on an example.
3. **Enter what's already booked** in the second grid, in the same way. Each row shows the rooms booked that night, and the rooms left. The forecast still means everyone who'll want a stay, booked or not.
4. **Read the answer.** The charts draw each stay as a ribbon, without the group and with it, and booked rooms have a color of their own. Point at a ribbon to read it, or use Tab and the left and right arrows. Below them are the rate for each nearby date, the stays that are lost, and the sum behind the rate. If the offer is too low, buttons suggest a date or a size at which it would do.

Outside the grids, an amount may begin with a dollar sign, and the margin may end with a percent sign. The decimal mark is a point, or a comma if the browser's language has one, and otherwise commas may part the thousands. A figure that's refused leaves the one from before that typing, which ends at Enter or when the field is left. A sentence then says what the field takes, until it's next typed in or the page is reloaded. An empty offer means that there's none. Any other empty field is refused, except "Capacity every night" while the nights differ. The arrival date is the browser's own date field, which takes each part of a date as it's typed, and has no such sentence.

An example clears your bookings, "Clear demand" leaves them, and "Clear bookings" clears only them. None of them changes the group. Each asks first if it would change your own figures, and says whether the bookings go or stay. The figures are your own unless nothing is booked and the forecast is one of the three examples, as it comes or with its demand cleared. Nothing changes until you answer, and the question goes if another tab makes a change.

Everything is saved in the browser, and Undo is beside the rate that stays in sight. Each change is one step, and so is a burst of typing in one field. The steps are forgotten at a reload, or when another tab makes a change.

## How it decides

The page finds the most profitable guests to take, first without the group and then in the rooms that the group leaves. The fall in their profit is the displacement. The lowest rate covers that and the group's cleaning, less the profit on its meals.

A group may have up to 99 free rooms, as for its driver and its guide. They come on top of "Rooms", are held for all of its nights and are cleaned like any other, but bring in no rate and no meal spend. The lowest rate and the offer are for each paying room, each night. A size that's suggested counts paying rooms, and the group keeps all of its free rooms at that size.

Every booked stay is kept, even one that loses money or keeps a better guest out, so the hotel chooses only among the guests who are still to come. Where more are booked than forecast, the booked figure is the demand. A group gets "No room" if its paying and free rooms together are more than are left on one of its nights. If the bookings alone exceed a night's capacity, the page says "Overbooked", names each such night with its excess, and gives no other answer until that's mended.

The brief left these choices open:

- **The hotel chooses its guests well,** and the forecast is taken as certain. So the cheapest stays go first, a stay that would lose money is never taken unless it's booked, and a freed night is resold if someone was being turned away. A hotel that takes bookings as they come would get a different figure.
- **The week runs from Sunday to Saturday, and the two weeks on each side are copies of it.** That's where guests who stay across either end get their rooms and rates. Moving the group to another week keeps the same forecast.
- **The bookings are copied and moved in the same way, which is a limit,** since real ones belong to their dates. Last Saturday's booked guests are taken to be this Saturday's, and a date in another week is priced with this week's bookings. While there are any, and the week isn't the one in which you last changed them, a sentence by the answer and by their grid names that week, with its year if it's over half a year away. Entering the same figure again isn't a change.
- **Nobody arrives before or after those five weeks.** That leaves a stay that meets the group with all of its rivals, but not theirs in turn. So where long stays fill the hotel all week, the empty hotel beyond can still move the rate. Take 10 rooms at $100, with no cleaning or meals, 10 wanted from Sunday for 4 nights and 10 from Monday for 7. One room for Sunday is quoted $600, and would be $700 with a third copy on each side. site/src/rules/quotes.tests shows this.
- **The nearby dates are seven in a row,** from three days before the group's arrival, or from today if that day has gone and the group's own date hasn't. One that's outside the entered week is marked, and has the rate that the group would get once it was moved there. Choosing a date moves the group and the week together. At the very ends of the calendar, a date that the group can't be moved to is left out.
- **Where plans beside the group earn the same,** the one that disturbs the fewest stays is shown. The plan without the group is chosen first, so a tie can show one stay swapped for another at no cost.
- **With free rooms, a group can be too small for its offer,** since too few paying rooms can't carry them. "Up to 7 rooms" is a promise about every smaller group, so where that would be false the button gives both ends, as in "Accept $149 for 2 to 5 rooms", or "for exactly 3 rooms" if they're the same. It sets "Rooms" to the larger. A size that's larger than the one asked for is never suggested, even if it would do.
- **Only the group's meals are counted.** Other guests bring in their room rate.
- **The rate is rounded up to a cent,** and is never below zero. Amounts are in dollars, up to 50,000. A stay is 1 to 7 nights, and a count of rooms is at most 9,999.

## The rules that it keeps

The rules for rooms and rates cover the five weeks above. They're claimed of the functions that the page itself calls, such as `market_for`, `Market.answer`, `nearby_dates`, `dates` and `smaller_sizes`, and of the types that those return.

| Rule | How it's known |
|-|-|
| Occupied rooms never exceed capacity on any night. The booked rooms and the other guests fit together, with the group or without it. | Checked on every call, by a check that's proved. It's proved that the group and every stay lie within the nights that it looks at. |
| A booked stay is never displaced or shortened, with the group or without it. Each nearby date and each size that's suggested is priced in the same way. | Checked on every call, by a check that's proved. It's proved that the stays that it keeps are those that were entered, in all five weeks, and that each stay's demand is the larger of its forecast and its bookings. |
| No other choice among the guests who are still to come would earn more, without the group or beside it. So a group isn't charged for a loss that could be avoided, and displacement is never negative. | Checked on every call, by a check that's proved. |
| A stay that meets the group is planned beside everyone who wants any of its nights. | Proved. |
| A displaced stay is lost whole and counted exactly once, with all its nights. | Proved, and so are the counts of room nights lost in all and on either side. |
| A group that fits entirely into rooms that would have been empty, free rooms and all, displaces nobody, and is charged no displacement. Any other group displaces somebody. | Proved. |
| With only the paying rooms charged, at the quoted rate or above, the hotel is no worse off. Below it, it would be worse off whichever guests it took. | Proved, and so is the amount by which an offer leaves it better or worse off, with the meals' profit rounded down to a cent. |
| Free rooms are held and cleaned for all of the group's nights, and bring in no rate and no meal spend. Giving more of them never makes a deal worth taking that wasn't. | Proved. |
| A group is refused just when its paying and free rooms together are more than are left on one of its nights. The refusal names the first such night, with its capacity and its bookings. | Proved. |
| A week is overbooked, and gets no rate, just when its bookings alone exceed some night's capacity. Just those nights of the week are named, each with its excess. | Proved, and so are each night's rooms booked and rooms left. |
| A change to the bookings leaves the forecast, and notes the week that it was made in. That week is named just while there are bookings and the group is in another. | Proved of `Enquiry.book` and `Enquiry.other_booked_week`. That the grid goes through them is only tested. |
| Each of the nearby dates has its own lowest rate, or "No room", by the same rules. It says "nobody lost" just when the group fits into empty rooms. | Proved. |
| The nearby dates are just the seven that are described above, in order, less any that the group can't be moved to. Its own date is one of them, and a group that's still to come is never offered a day that has gone. | Proved. |
| Choosing a nearby date moves the group to that very date, with the same forecast and bookings, and its rate there is the one that the date showed. | Proved. |
| The date that's suggested is the nearest of those on which the offer leaves the hotel no worse off, or if there's none, the cheapest. Of two that are equally near, it's the cheaper, and then the earlier. Its rate is always lower than on the date that was asked for. | Proved. |
| With "Accept $149 for up to 15 rooms", the hotel is no worse off at 15, no smaller group is quoted more than $149, and every size between 15 and the one that was asked for is too large or would lose. With "for 2 to 5 rooms" or "for exactly 3 rooms", the same holds of the sizes that it names, and every smaller one would lose. Each size keeps all of the free rooms, and with none, the sizes always begin at 1. | Proved of the sizes that are found. How the button words them is only tested. |
| The lines of the sum add up to the displaced profit, and the group's cleaning and meals are what its figures come to. | Proved. |
| An example, "Clear demand" or "Clear bookings" changes your own figures only after a yes. | It's proved which figures are your own, that each kind of clearing leaves the other figures, and that every call to `Week.replace_days` keeps this rule, by Stet's experimental model of a page. That those buttons go through it, and what the question says, are only tested. |

**Where the proofs stop.** The search for the best guests isn't proved. It has to back each plan with a price for every night, and it's proved that a plan which passes that check fits and can't be beaten. The other proofs build on that check, so they cover every answer that's given, and don't show that there always is one. A plan that failed would give an error, and not a wrong rate. In the same way, "up to 15 rooms" and "2 to 5 rooms" cover each smaller group that they name for which the search passes its check, which `stet prove` lists under Assumed. No proof covers what the views draw.

These are only tested:

- That the search always passes its check, and that it disturbs the fewest stays. On small hotels, the search and the whole answer are compared with trying every choice of guests, with bookings and free rooms, and without.
- That with nothing booked, every answer is as it was before there were bookings, and with no free rooms, every answer and sentence is as it was before there were those. The earlier tests still have their figures.
- That the calendar is five weeks with the entered one in the middle, which dates its nights have, and which nearby dates are marked as in another week.
- How the sum's lines divide the displaced profit, and the numbers of stays that are lost and gained.
- That the page passes the rules what was entered and shows what they return, including which counteroffers it shows, and whether one says "Accept" or "Quote".
- All that the page draws, how its fields and its grids read a figure, that a refused figure changes nothing, saving and Undo. Page tests read its figures and ribbons back, and compare them with answers that were worked out by hand.

## The code

- site/src/rules/ has no vars or views. Read bookings, week, optimum, displacement, quotes and alternatives, in that order. model.tests is a slow, plain version of the answer.
- site/src/views/ has a file for each part of the page, and site/src/app.stet puts them together.

The page uses Stet's look, icons, tooltips, dialog, list_keys, extra/undo, and extra/data_table with its grid. Stet has no part for charts, so those are drawn here. It leaves out widgets/tabs, so that the forecast and the answer stay on one page, and widgets/toasts, since Undo is always in sight and a refusal has to stay by its field.
