# Is the Group Worth It?

This page tells a hotel's revenue manager the lowest rate that's worth quoting to a group. It also finds a nearby date, or a smaller size, at which the group's own offer would do. It runs in the browser, with no server.

On a busy night, a group takes rooms that other guests would have paid for. The profit that's lost on those guests is the **displacement**. It's often more than it looks, because a guest who can't have Tuesday doesn't come for Monday or Wednesday either. The lowest rate covers the displacement and the group's cleaning, less the profit on its meals.

## Running it

The page is written in Stet. Its tests need Node 22.15 or later, and Chromium.

    stet run --watch    # serves it at http://127.0.0.1:8080
    stet test           # runs the tests
    stet prove          # proves the claims
    stet release        # writes the site to site/dist

## Pricing a group

1. Enter the group's rooms, dates and meals, and any rate that it has offered.
2. In the first grid, enter each night's capacity and rate, and the rooms that guests will want, by arrival day and length of stay. This forecast counts everyone, booked or not.
3. In the second grid, enter the rooms that are already sold. Those are the bookings.
4. Read the answer. The charts draw each stay as a ribbon, without the group and with it, and booked rooms have their own color. To read a ribbon, point at it, or use Tab and the left and right arrows. The nearby dates, the lost stays and the sum behind the rate follow.

### An example

On a first visit, the page has a hotel of 120 rooms, and a group that offers $149 for 30 rooms on a Tuesday and a Wednesday about five weeks away. The figures here are the same on any date.

Click "Clear demand". In the first grid, click Monday's cell under "3 nights", type 110 and press Enter. The rate is now **$197.00**, and the page says "Not worth it at $149. You'd be $2,880 worse off."

Only 10 rooms would have been empty, so the group displaces 20 stays. Each would have paid $647 for Monday to Wednesday and cost $80 to clean, so the displacement is $11,340. The group's rooms cost $1,740 to clean, and its meals earn $1,260. That leaves $11,820 to cover over 60 room nights.

One button offers to accept $149 for up to 19 rooms, and the other if they arrive on Thursday. Click the one for Thursday. Nobody is displaced then, and the rate is $8.00.

## Entering figures

### In a grid

- Typing replaces the figure in a cell that you've selected, tapped or double-clicked. Enter and F2 open a cell at the end of its figure. If you type on Day or a total, the grid says that it can't be edited.
- An arrow keeps your entry and moves one cell. If a tap, a double click, Enter or F2 opened the cell, left and right move within its text instead.
- Once you've clicked or pressed a key in a grid, Tab visits each cell that can be edited, day by day, and leaves only from the last. Shift+Tab goes back. If you've only tabbed in, one more Tab leaves.
- A refused entry stays open at Enter, Tab or an arrow, and Escape drops it. If you leave it in any other way, or another tab's change closes an entry, the old figure stands. A sentence under the grid then names the cell and says what it takes, until that cell changes or is typed in, or the page is reloaded.
- You can paste from a spreadsheet, with dollar signs and commas between the thousands. A paste that would put one day's name in another day's Day cell changes nothing, and the grid names the first such pair. A name is a first word in English, whole or its first three letters, in any capitals.

### In a field

- An amount may begin with a dollar sign, and the margin may end with a percent sign. The decimal mark is a point, or a comma if the browser's language has one. Otherwise commas may part the thousands.
- A refused figure leaves the one from before that typing, which ends at Enter or when you leave the field. A sentence says what the field takes, until you type there again or reload.
- An empty offer means that there's none. Any other empty field is refused, except "Capacity every night" while the nights differ.

### Replacing, saving and undoing

An example week clears your bookings, "Clear demand" leaves them, and "Clear bookings" clears only them. None of these changes the group. Each asks before it changes your own figures, and says whether the bookings go or stay. Figures are your own unless nothing is booked and the forecast is an example, as it comes or with its demand cleared. The question goes if another tab makes a change.

Everything is saved in the browser. Undo is beside the rate that stays in sight. Each change is one step, and so is a burst of typing in one field. The steps are forgotten at a reload, or when another tab makes a change.

## How it decides

The page makes a **plan** of the most profitable guests to take, first without the group and then with it. It takes the forecast as certain, and assumes that the hotel can choose among the guests who haven't booked. So the cheapest stays go first, a stay that would lose money isn't taken, and a freed night is resold if someone was being turned away. Other guests bring in only their room rate.

Your week runs from Sunday to Saturday. Stays cross its ends, so the page plans **five weeks**, with two copies of yours on each side. The bookings are copied too. When the group moves to another week, the forecast and the bookings move with it.

A group may have **free rooms**, as for its driver and its guide. They come on top of "Rooms". A rate, an offer or a suggested size counts only the paying rooms.

## The rules that it keeps

These rules hold for the five weeks, and not for a real hotel. "No worse off" means that the forecast comes true and the hotel turns away just the guests that the page picks.

### Checked on every call

The search for a plan isn't proved, so each plan is checked before it's used. It's proved that one which passes keeps these rules, with the group or without it, on any date and at any size.

- Occupied rooms never exceed capacity on any night.
- A booked stay is never displaced or shortened, even if it loses money or keeps a better guest out.
- No other choice of guests would earn more, so displacement is never negative. With the group, the choice has to keep the rule for the ends, which is below.

### Proved

These proofs take it that the search has passed its check. For the suggested sizes, `stet prove` lists that under Assumed.

**The week**

- The plans use the capacity, rates, cleaning costs and bookings that you entered. A stay's demand is the larger of its forecast and its bookings, and entering a booking leaves the forecast as it was.
- Each night's rooms booked and rooms left are right. A week is "Overbooked", and gets no other answer, just when its bookings alone exceed some night's capacity. Just those nights are named, each with its excess.
- The week in which you last changed a booking is named just while there are bookings and the group is in another week. Entering the same figure again isn't a change.
- Your own figures are replaced only after a yes, by Stet's experimental model of a page. Each "Clear" leaves the other figures alone.

**The group and its rate**

- A group gets "No room" just when its paying and free rooms together are more than are left on one of its nights. The first such night is named, with its capacity and its bookings.
- A group that fits entirely into rooms that would have been empty displaces nobody, and is charged no displacement. Any other group that gets a rate displaces somebody.
- A displaced stay is lost whole and counted exactly once, with all its nights. The room nights lost, in all and on either side, are counted right.
- A stay that shares a night with the group is weighed against everyone who wants any of that stay's nights.
- On the first six nights of the five weeks, and on every night after them, other guests take no more rooms with the group than without it. This is the **rule for the ends**, where a room may be empty only because nobody arrives outside those weeks. So if the hotel is full on all the nights between, each room that the group holds is one that other guests give up.
- Free rooms are held and cleaned for all of the group's nights, and bring in no rate and no meal spend. Giving more of them never turns a bad deal into a good one.
- The lowest rate is rounded up to a cent, and is never below zero. At that rate or above, the hotel is no worse off. Below it, the hotel is worse off with any choice of guests that keeps the rule for the ends.
- The amount by which an offer leaves the hotel better or worse off is right. So are the group's cleaning and its meals' profit, which is rounded down to a cent. The lines of the sum add up to the displacement.

**Other dates and sizes**

- The nearby dates are seven in a row from three days before the group's, or from today if that day has gone and the group's own hasn't. At the very ends of the calendar, a date that the group can't be moved to is left out.
- Each date has its own rate or "No room" by the same rules, and says "nobody lost" just when the group fits into empty rooms. Choosing one moves the group there, at the rate that it showed.
- The suggested date is the nearest on which the offer leaves the hotel no worse off, or if there's none, the cheapest. Of two that are equally near, it's the cheaper, and then the earlier. Its rate is always lower than on the group's own date.
- The suggested sizes are just the smaller groups that are worth taking at the offer, each with all of the free rooms. With no free rooms, they begin at 1.

### Only tested

The proofs cover the calculations, and not the page around them. So the rest of "Entering figures" is only tested, as is all that the page shows, and how your figures and today's date reach the calculations. So are these rules.

- The search always passes its check.
- Of the plans with the group that earn the same, the one that disturbs the fewest stays is shown. On small hotels, the whole answer is compared with trying every choice of guests. That comparison takes the rooms at the ends from the page's own plan without the group.
- Where week-long stays sell the hotel out at one rate, with no meals or cleaning, a group is quoted at least that rate. The rule for the ends leaves the city's and the resort's rates as they'd be without it.
- The sum's lines divide the displacement rightly, and the numbers of stays lost and gained are right.
- The five weeks have the right dates, with yours in the middle, and a nearby date outside your week is marked.
- The bookings' week is named by the answer and by their grid, with its year if it's over half a year away.
- Too few paying rooms can't carry the free ones. So a button says "up to 7 rooms" only if every smaller group would do, and otherwise "2 to 5 rooms" or "exactly 3 rooms". It sets "Rooms" to the larger figure.
- While there are no bookings or free rooms, they change no answer or sentence.

## Limits

**The answer**

- Amounts are in dollars, up to 50,000. A stay is 1 to 7 nights, a count of rooms is at most 9,999, and a group has at most 99 free rooms.
- A hotel that takes guests as they come, and doesn't choose, would get a different rate.
- Where long stays from different days compete for the whole hotel, five weeks can be too few. The rate can then keep every rule and still be far too low or too high. Clear the opening example's demand, and enter 120 rooms each from Monday for 5 nights, Tuesday for 7 and Saturday for 6. The rate is $301.50, and would be $560.50 with a third copy on each side. With Wednesday for 6, Friday for 5 and Saturday for 6, it's $497.00, and would be $161.50.
- Copied bookings count on dates that they aren't for, and can give "No room" there. If 100 rooms are booked from Saturday for 3 nights, the opening group has no room on the Monday before.
- The plan without the group is chosen first. A tie there can show one stay swapped for another at no cost, or decide how many rooms are taken at the ends, and so move the rate.
- Once the group's date has gone, the suggested date may have gone too.
- A larger group is never suggested, even if it would do.
- If a plan ever failed its check, the page would say "Something went wrong", and could go on showing the answer for your earlier figures.

**The page**

- A grid's decimal mark is always a point, so it takes "1.200" as $1.20.
- Pasted rows land where they're put. Those with no names, or with "Tues" or "Lundi", have to be in the grid's order, and a week from Monday has to be pasted in two parts.
- A block can't be pasted into a cell that a tap has opened.
- The arrival is the browser's own date field, which takes each part as it's typed and has no sentence for a refusal. So typing 04/31/2027 prices April 3.
- In high contrast, the chosen date's rate is hard to read, and the other dates' bars and most of the charts' key have no color.
- Stet's pages are experimental. This one has only been tried in Chromium, and in its emulation of a phone.

## The code

site/src/rules/ has the calculations, with no vars or views. Read limits, plans, week, optimum, displacement, quotes and alternatives, in that order. The rate is `Market.quote`, and quote_claims says what's promised of it. size_proofs shows why the suggested sizes have no gaps. model.tests is a slow, plain version of the answer. Keep it and the spec functions apart from the code that they check.

site/src/views/ has a file for each part of the page, and site/src/app.stet puts them together. The forecast and the bookings each give their rows and columns to day_grid. Its jobs are in grid_columns, grid_entry, grid_tabbing and grid_refusals. A part's tests are beside it, and share helpers.tests and cells.tests. app.tests covers the page as a whole, including the example above.

The page uses Stet's look, icons, tooltips, dialog, list_keys, extra/undo, and extra/data_table with its grid. The grid's open cell is the page's own field, in place of Stet's `Editor`, so as to select the figure and to know whether an entry was kept. Stet has no part for charts, so those are drawn here. The page leaves out widgets/tabs, so that the forecast and the answer stay together. It leaves out widgets/toasts, since Undo is always in sight and a refusal has to stay by its field.
