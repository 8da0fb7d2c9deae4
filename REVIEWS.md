# Reviews

## January 9, 2027, at dc783a7

**I found no bug outside the limits that README.md gives.** One of those limits can cost far more than it said, and is first in the list below.

### What I tried

All of it was in the built page, in Chromium.

- 1,423 random weeks, against a model written apart from the code. They had up to 9,999 rooms and $50,000 rates, uneven capacity, ties, bookings and free rooms. The rate, displaced profit, nearby dates' rates and rooms left all agreed, and so did the suggested sizes for groups of up to 40. The slowest loaded in 1.1 s.
- Odd figures in the fields, and blank, ragged and oversized pastes in the grid. Five languages, three time zones, a phone, and dates from year 1 to 275760.
- Double clicks, a click straight after typing, Undo, keeping a week when asked, two tabs, a frozen tab, Back, and storage that's full or blocked.

### For the owner to decide

Worst first. Each starts from the opening example on January 9, 2027: 30 rooms for 2 nights from Tuesday, February 9, with an offer of $149.

1. **A hotel that's sold out with week-long stays is told that the group costs it nothing.** Click "Clear demand", and enter 25 under "7 nights" for every day, so that 175 want the 120 rooms each night.
   - The page says **$8.00**, "Worth it at $149. You'd be $8,460 better off.", and a displaced profit of $0.00. It lists 90 stays lost and 90 gained, and the last of those run on into the empty hotel after the five weeks.
   - If the hotel stays full, the group's own 60 room nights lose it $12,300. So the rate should be **at least $213**, and $149 loses at least $3,840.
   - More demand lowers the rate: 17 a day gives $542.09, 18 gives $450.00, 20 gives $192.17, and 25 gives $8.00.
   - You chose to keep the five weeks, so I don't count this as a bug, but the example that README.md gave you was $600 against $700. In my model, six copies on each side still give $8.00. The page's only warning is the small print under the forecast. With stays of mixed lengths, 360 busy weeks were within $1.40 of their rate with five copies on each side.
2. **Bookings count on dates that they aren't for.** Book 100 from Saturday, February 13 for 3 nights, and move the group to Monday, February 8. It gets "No room", and "100 of its 120 are booked", though those guests come five days later. Also, with any bookings, a date in another week is suggested with no word that they're the wrong week's, until it's chosen.
3. **An arrival date that doesn't exist is priced as another.** Type 04/31/2027. The browser's notice says that it's invalid, but the group has moved to April 3, and the page quotes that day's $41.37.
4. **An arrow key doesn't end an entry in a grid, as it does in a spreadsheet.** In Tuesday's booked cell for 1 night, type 6, →, 8 and Enter. That books 68 for 1 night, and not 6 and then 8, and the rate is $346.99.
5. **Once the group's date has gone, so may the suggested one.** Arrive on January 5, and the page says "Accept $149 if they arrive Thu, Jan 7".
6. **A larger group is never suggested.** With 3 free rooms, 1 paying room needs $196.50, and nothing says that 3 would do at $138.50.

### What README.md calls proved

Each rule has a claim behind it. Two things could mislead, and are corrected there:

- "The hotel is no worse off" is proved only of the five weeks, with an empty hotel on each side. Item 1 shows how far that can be from a real hotel.
- It said that a plan which failed its check would give "an error, and not a wrong rate". No input that I tried fails it, so I planted a failure at 45 rooms, in a copy. Typing 45 gave "Something went wrong", but the page went on showing the answer for 4 rooms: $33.38, and "Worth it at $149".

## January 9, 2027, a second review, at 84ce085

**I found one bug: a grid can throw away what was typed, without a word.** I found none in the calculations.

Every case starts from the opening example on January 9, 2027, with its offer of $149 and rate of $211.07.

### The bug

**A refused entry in a grid vanishes with no message, if the next cell is tapped or double-clicked.**

- **Input:** on a phone, tap Tuesday's rate and type 300. Tap Wednesday's rate and type 300. Tap Thursday's.
- **The right answer:** either both rates are $300 and the lowest rate is $270.92, or the page says that the entries were refused. It does say so after Enter, and after a single click with a mouse. You called it a fault in the other fields when figures "go back to the old figure without a word, so I could quote from figures that I thought I'd changed".
- **What it did:** the rates went back to $239 and $219, the page still quoted **$211.07**, and no message appeared. A tap leaves the old figure in the cell, so the first entry was really "239.00300". The cell is too narrow to show that: Wednesday's read "00300".
- The same happens if the cell is emptied first and given "289,50", to 130 typed in a capacity, and to "2.5" in the bookings' grid.
- With a mouse, double-click Tuesday's rate, as the page suggests, type 300, and double-click Wednesday's. The message goes at the second click.

### What I tried

All of it was in the built page, in Chromium. The phone was Chromium's emulation, with touch events.

- 736 random weeks with a rate, reading back what the first review didn't. The lost stays, the summary, each line of the sum, the charts' ribbons and counts, and the suggested date agreed with each other and with the figures entered.
- 700 random clicks, taps, entries and pastes, in 35 runs. After each run, Undo led back to the start, and Redo and a reload gave the same page again.
- Each way of ending an entry in a grid, 25 more pastes, and copying the whole grid and pasting it back.
- Dates typed key by key across the ends of months, the slider, an input method, and sorting and paging the lost stays.
- Going back to a page that's no longer cached after another tab's change, restarting the browser, passing midnight, printing, high contrast, and ten languages and regions.

### For the owner to decide

Worst first. The first review's six points are still open.

1. **The five-week limit reaches an ordinary resort, with a weekend changeover.** Click "Clear demand", and enter 120 under "7 nights" for Saturday. The rate is $560.50, and $149 is "$24,690 worse off". Now add 30 for Sunday, whom the full hotel has no room for. The rate falls to **$8.00**, and $149 is "$8,460 better off". A hotel that stayed full would still need at least $213. This is the first review's point 1, but it takes only two figures. I'd fix it too.
2. **A pasted week that begins on Monday is taken as beginning on Sunday, even with its days named.** Paste the example's own seven rows at the first Day cell, from "Mon" to "Sun". Every figure lands a day early, and the rate is $149.50. The page says only "Changed 37 cells. 7 cells can't be edited."
3. **A grid takes "1.200" for $1.20,** though a German spreadsheet means 1,200 and the other fields refuse it for that reason. Paste it as Tuesday's rate, and the page says "Worth it at $149", with a rate of $107.54 where 1,200 gives $643.52. README.md does say that a grid's decimal mark is always a point.
4. **Tab doesn't skip a cell, and can carry typing into the other grid.** Book 20 from Tuesday for 2 nights. Then in Sunday's forecast for 1 night, type 12, Tab three times to reach "4 nights", and type 12 and Tab. That books 12 rooms from Wednesday for 2 nights.
5. **On a phone, typing in a cell adds to its old figure.** Tap Tuesday's 6 under "1 night" and type 7, and the forecast is 67. A block can't be pasted after a tap either, since it all goes into the one cell and is refused.
6. **In high contrast, the chosen date's rate is white on cream,** and the other dates' bars and most of the charts' key have no color.
