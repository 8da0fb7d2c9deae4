# Is the Group Worth It?

A calculator for a hotel's revenue manager. It finds the lowest rate worth quoting a group, after counting the other guests that it would displace, including their nights on either side. It runs in the browser, with no server.

It's written in Stet, whose pages are experimental. It has only been tried in Chromium.

    stet run --watch    # serves it at http://127.0.0.1:8080
    stet test           # runs the tests, which need Node 22.15 or later, and Chromium
    stet prove          # proves the claims
    stet release        # writes the site to site/dist

## Using it

1. **Enter the group:** its paying rooms, any free rooms, its dates, its meals and any rate that it has offered.
2. **Enter your week** in the first grid: each night's capacity and rate, and the rooms wanted by arrival day and length of stay. You can paste from a spreadsheet, with dollar signs and commas between the thousands. In a grid, the decimal mark is always a point. The page opens on an example.
3. **Enter what's already booked** in the second grid, in the same way. Each row shows the rooms booked that night, and the rooms left. The forecast still means everyone who'll want a stay, booked or not.
4. **Read the answer.** The charts draw each stay as a ribbon, without the group and with it, and booked rooms have a color of their own. Point at a ribbon to read it, or use Tab and the left and right arrows. Below them are the rate for each nearby date, the stays that are lost, and the sum behind the rate. If the offer is too low, buttons suggest a date or a size at which it would do.

In either grid, what you type is kept in that cell, or you're told that it wasn't:

- **Typing replaces a cell's figure** if you've selected the cell, tapped it or double-clicked it. Enter and F2 open it at the end of its figure.
- **An arrow keeps the entry and moves one cell.** In a cell that was opened by a tap, a double click, Enter or F2, left and right move within the text instead. If you type on Day or a total, the grid says that it can't be edited.
- **Tab goes to the next cell that can be edited,** then on to the next day, and leaves the grid only from the last. Shift+Tab goes back likewise. That's once you've clicked in the grid or pressed a key there, such as a digit or an arrow. If you've only tabbed into it, one more Tab leaves it.
- **A refused entry** stays open at Enter, Tab or an arrow, and Escape drops it. If you leave it in any other way, the old figure stands, and a sentence under that grid names the day and the column, and says what the cell takes. Each such cell has its own, until it changes or is typed in, or the page is reloaded. An open entry that another tab's change closes gets one too.
- **A paste that would put a day's name in the Day column of another day changes nothing,** and the grid names the first such pair. A day's name is a first word in English, whole or its first three letters, in any capitals. Any other paste lands where it's put, and its rows aren't matched to days. So one with no names, or with "Tues" or "Lundi", has to be in the grid's order. Paste a week from Monday in two parts.

Outside the grids, an amount may begin with a dollar sign, and the margin may end with a percent sign. The decimal mark is a point, or a comma if the browser's language has one, and otherwise commas may part the thousands. A figure that's refused leaves the one from before that typing, which ends at Enter or when the field is left. A sentence then says what the field takes, until it's next typed in or the page is reloaded. An empty offer means that there's none. Any other empty field is refused, except "Capacity every night" while the nights differ. The arrival date is the browser's own date field, which takes each part of a date as it's typed, and has no such sentence.

An example clears your bookings, "Clear demand" leaves them, and "Clear bookings" clears only them. None of them changes the group. Each asks first if it would change your own figures, and says whether the bookings go or stay. The figures are your own unless nothing is booked and the forecast is one of the three examples, as it comes or with its demand cleared. Nothing changes until you answer, and the question goes if another tab makes a change.

Everything is saved in the browser, and Undo is beside the rate that stays in sight. Each change is one step, and so is a burst of typing in one field. The steps are forgotten at a reload, or when another tab makes a change.

## How it decides

The page finds the most profitable guests to take, first without the group and then in the rooms that the group leaves. The fall in their profit is the displacement. The lowest rate covers that and the group's cleaning, less the profit on its meals.

A group may have up to 99 free rooms, as for its driver and its guide. They come on top of "Rooms", are held for all of its nights and are cleaned like any other, but bring in no rate and no meal spend. The lowest rate and the offer are for each paying room, each night. A size that's suggested counts paying rooms, and the group keeps all of its free rooms at that size.

Every booked stay is kept, even one that loses money or keeps a better guest out, so the hotel chooses only among the guests who are still to come. Where more are booked than forecast, the booked figure is the demand. A group gets "No room" if its paying and free rooms together are more than are left on one of its nights. If the bookings alone exceed a night's capacity, the page says "Overbooked", names each such night with its excess, and gives no other answer until that's mended.

The brief left these choices open:

- **The hotel chooses its guests well,** and the forecast is taken as certain. So the cheapest stays go first, a stay that would lose money is never taken unless it's booked, and a freed night is resold if someone was being turned away. A hotel that takes bookings as they come would get a different figure.
- **The week runs from Sunday to Saturday, and the two weeks on each side are copies of it.** That's where guests who stay across either end get their rooms and rates. Moving the group to another week keeps the same forecast.
- **The bookings are copied and moved in the same way, which is a limit,** since real ones belong to their dates. Last Saturday's booked guests are taken to be this Saturday's, and a date in another week is priced with this week's bookings. While there are any, and the week isn't the one in which you last changed them, a sentence by the answer and by their grid names that week, with its year if it's over half a year away. Entering the same figure again isn't a change.
- **Nobody arrives before or after those five weeks, so a room that's empty at either end may not really be free.** On their first six nights, and on every night after them, other guests may take no more rooms with the group than they took without it. The plan without the group has no such rule. Nearby dates and suggested sizes are priced in the same way.
- **The five weeks are still a limit, where long stays from different days compete for the whole hotel.** The plan without the group is made as if the hotel were empty beyond them, and a swap of guests is followed no further than their ends. So the rate can be too low or too high. Take the opening example, with no demand but 120 rooms each from Monday for 5 nights, Tuesday for 7 and Saturday for 6. It's quoted $301.50, and would be $560.50 with a third copy on each side. With Wednesday for 6, Friday for 5 and Saturday for 6, it's quoted $497.00, and would be $161.50.
- **The nearby dates are seven in a row,** from three days before the group's arrival, or from today if that day has gone and the group's own date hasn't. One that's outside the entered week is marked, and has the rate that the group would get once it was moved there. Choosing a date moves the group and the week together. At the very ends of the calendar, a date that the group can't be moved to is left out.
- **Where plans beside the group earn the same,** the one that disturbs the fewest stays is shown. The plan without the group is chosen first, so a tie can show one stay swapped for another at no cost. A tie there can also decide how many rooms are taken at the ends, and so move the rate.
- **With free rooms, a group can be too small for its offer,** since too few paying rooms can't carry them. "Up to 7 rooms" is a promise about every smaller group, so where that would be false the button gives both ends, as in "Accept $149 for 2 to 5 rooms", or "for exactly 3 rooms" if they're the same. It sets "Rooms" to the larger. A size that's larger than the one asked for is never suggested, even if it would do.
- **Only the group's meals are counted.** Other guests bring in their room rate.
- **The rate is rounded up to a cent,** and is never below zero. Amounts are in dollars, up to 50,000. A stay is 1 to 7 nights, and a count of rooms is at most 9,999.

## The rules that it keeps

**These rules hold for the five weeks above, and not for a real hotel.** "No worse off" means that the forecast comes true, the hotel turns away just the guests that the page picks, and nobody arrives outside those weeks. Where long stays fill the hotel, a rate can keep every rule here and still lose money.

### Checked on every call

The search for the best guests isn't proved. Each plan that it finds is checked before it's used, and it's proved that a plan which passes keeps these rules, with the group or without it, on any date and at any size:

- Occupied rooms never exceed capacity on any night.
- A booked stay is never displaced or shortened.
- No other choice among the guests who are still to come would earn more. Beside the group, that's among the choices that keep the rule for the ends of the five weeks. So a group isn't charged for a loss that could be avoided, and displacement is never negative.

That the search always passes is only tested. If it ever failed, the page would say "Something went wrong", and **could go on showing the answer for your earlier figures.** The proofs below all take it that the search has passed. For the suggested sizes, `stet prove` lists that under Assumed.

### Proved

**The week**

- The plans use the capacity, rates, cleaning costs and bookings that you entered. A stay's demand is the larger of its forecast and its bookings.
- A week is overbooked, and gets no rate, just when its bookings alone exceed some night's capacity. Just those nights are named, each with its excess. Each night's rooms booked and rooms left are right.
- Entering a booking leaves the forecast as it was. The week in which you last changed a booking is named just while there are bookings and the group is in another week.
- An example, "Clear demand" or "Clear bookings" changes your own figures only after a yes, and each "Clear" leaves the other figures alone. The yes is proved by Stet's experimental model of a page.

**The group and its rate**

- A group gets "No room" just when its paying and free rooms together are more than are left on one of its nights. The first such night is named, with its capacity and its bookings.
- A group that fits entirely into rooms that would have been empty, free rooms and all, displaces nobody and is charged no displacement. Any other group that gets a rate displaces somebody.
- On the first six nights of the five weeks, and on every night after them, other guests take no more rooms with the group than without it. So if the hotel would be full on all the nights between, each room that the group holds is one that other guests give up, and no other night makes up for it.
- A stay that shares a night with the group is weighed against everyone who wants any of that stay's nights.
- A displaced stay is lost whole and counted exactly once, with all its nights. The room nights lost, in all and on either side, are counted right.
- Free rooms are held and cleaned for all of the group's nights, and bring in no rate and no meal spend. Giving more of them never turns a bad deal into a good one.
- With only the paying rooms charged, the hotel is no worse off at the lowest rate or above. Below it, it's worse off whichever guests it takes, within the rule for the ends.
- The amount by which an offer leaves the hotel better or worse off is right, and so are the group's cleaning and its meals' profit, which is rounded down to a cent. The lines of the sum add up to the displaced profit.

**Other dates and sizes**

- The nearby dates are the seven described above, in order, less any that the group can't be moved to. Its own date is one of them, and a group that's still to come is never offered a day that has gone.
- Each has its own lowest rate, or "No room", by the same rules. It says "nobody lost" just when the group fits into empty rooms.
- Choosing one moves the group to that date, with the same forecast and bookings, at the rate that the date showed.
- The suggested date is the nearest on which the offer leaves the hotel no worse off, or if there's none, the cheapest. Of two that are equally near, it's the cheaper, and then the earlier. Its rate is always lower than on the group's own date.
- The suggested sizes, as in "up to 15 rooms" or "2 to 5 rooms", are just the smaller groups that are worth taking at the offer. Each keeps all of the free rooms, and with no free rooms, the sizes always begin at 1.

### Only tested

The proofs cover the calculations, and not the page around them. These are only tested:

- That the fields, grids and buttons pass the calculations what you entered, along with today's date. That includes how a figure is read or refused, and that the examples and "Clear" buttons go through the step that asks first.
- That what's typed in a grid is kept in its cell or said not to be, where the arrows and Tab go, and that a pasted row isn't put on another day than it names. Page tests press the keys in both grids. Their phone is Chromium's emulation of one.
- All that the page shows: the charts, the sentences, the question, which counteroffers appear and how they're worded. Page tests read these back, and compare them with answers that were worked out by hand.
- Saving and Undo.
- That of the plans which earn the same, the search picks one that disturbs the fewest stays. On small hotels, the whole answer is compared with trying every choice of guests, with bookings and free rooms, and without. That comparison takes the rooms at the ends from the page's own plan without the group.
- That where week-long stays sell the hotel out, at one rate every night, a group with no meals is quoted at least that rate. The test has no cleaning costs.
- How the sum's lines divide the displaced profit, and the numbers of stays that are lost and gained.
- That the calendar is five weeks with yours in the middle, which dates its nights have, and which nearby dates are marked as in another week.
- That bookings and free rooms change no answer or sentence while there are none, and that the rule for the ends leaves the city's and the resort's rates as they were.

## The code

- site/src/rules/ has no vars or views. Read bookings, week, optimum, displacement, quotes and alternatives, in that order. model.tests is a slow, plain version of the answer.
- site/src/views/ has a file for each part of the page, and site/src/app.stet puts them together. Both grids are a day_grid, whose open cell is in grid_entry.

The page uses Stet's look, icons, tooltips, dialog, list_keys, extra/undo, and extra/data_table with its grid. The grid's open cell is the page's own field, in place of its `Editor`, so as to select the figure and to know whether an entry was kept. Stet has no part for charts, so those are drawn here. It leaves out widgets/tabs, so that the forecast and the answer stay on one page, and widgets/toasts, since Undo is always in sight and a refusal has to stay by its field.
