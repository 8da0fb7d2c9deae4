# Reviews

## January 9, 2027, at dc783a7

**I found no bug outside the limits that README.md gives.** One of those limits can cost far more than it said, and is first in the list below.

### What I tried

All of it was in the built page, in Chromium.

- 1,423 random weeks, against a model written apart from the code. They had up to 9,999 rooms and $50,000 rates, uneven capacity, ties, bookings and free rooms. The rate, displaced profit, nearby dates' rates and rooms left all agreed, and so did the suggested sizes for groups of up to 40. The slowest loaded in 1.1 s.
- Odd figures in the fields, and blank, ragged and oversized pastes in the grid. Five languages, three time zones, a phone, and dates from year 1 to 275760.
- Double clicks, a click straight after typing, Undo, keeping a week when asked, two tabs, a frozen tab, Back, and storage that's full or blocked.

### For the owner to decide

Worst first. Each starts from the opening example on January 9, 2027: 30 rooms for 2 nights from Tuesday, February 9, with an offer of $149.

1. **A hotel that's sold out with week-long stays is told that the group costs it nothing.** Click "Clear demand", and enter 25 under "7 nights" for every day, so that 175 want the 120 rooms each night.
   - The page says **$8.00**, "Worth it at $149. You'd be $8,460 better off.", and a displaced profit of $0.00. It lists 90 stays lost and 90 gained, and the last of those run on into the empty hotel after the five weeks.
   - If the hotel stays full, the group's own 60 room nights lose it $12,300. So the rate should be **at least $213**, and $149 loses at least $3,840.
   - More demand lowers the rate: 17 a day gives $542.09, 18 gives $450.00, 20 gives $192.17, and 25 gives $8.00.
   - You chose to keep the five weeks, so I don't count this as a bug, but the example that README.md gave you was $600 against $700. In my model, six copies on each side still give $8.00. The page's only warning is the small print under the forecast. With stays of mixed lengths, 360 busy weeks were within $1.40 of their rate with five copies on each side.
2. **Bookings count on dates that they aren't for.** Book 100 from Saturday, February 13 for 3 nights, and move the group to Monday, February 8. It gets "No room", and "100 of its 120 are booked", though those guests come five days later. Also, with any bookings, a date in another week is suggested with no word that they're the wrong week's, until it's chosen.
3. **An arrival date that doesn't exist is priced as another.** Type 04/31/2027. The browser's notice says that it's invalid, but the group has moved to April 3, and the page quotes that day's $41.37.
4. **An arrow key doesn't end an entry in a grid, as it does in a spreadsheet.** In Tuesday's booked cell for 1 night, type 6, →, 8 and Enter. That books 68 for 1 night, and not 6 and then 8, and the rate is $346.99.
5. **Once the group's date has gone, so may the suggested one.** Arrive on January 5, and the page says "Accept $149 if they arrive Thu, Jan 7".
6. **A larger group is never suggested.** With 3 free rooms, 1 paying room needs $196.50, and nothing says that 3 would do at $138.50.

### What README.md calls proved

Each rule has a claim behind it. Two things could mislead, and are corrected there:

- "The hotel is no worse off" is proved only of the five weeks, with an empty hotel on each side. Item 1 shows how far that can be from a real hotel.
- It said that a plan which failed its check would give "an error, and not a wrong rate". No input that I tried fails it, so I planted a failure at 45 rooms, in a copy. Typing 45 gave "Something went wrong", but the page went on showing the answer for 4 rooms: $33.38, and "Worth it at $149".
