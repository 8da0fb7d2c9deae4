// Made-up weeks, so that there's something to see before a forecast has been entered.
import time { Date }
import ./enquiries { Enquiry, sunday_of }
import ./quotes { Group }
import ./week { Cleaning, Day, Week }

// A tour operator wants thirty rooms for a Tuesday and a Wednesday, about a month from today.
pub fn first_enquiry(today: Date) -> Enquiry {
  Enquiry {
    sunday: sunday_of(today.plus_days(35) else today) else panic("the clock's year is far off"),
    week: Week { days: city_days, cleaning: Cleaning { nightly: 22, checkout: 14 } },
    group: Group { arrival: 2, nights: 2, rooms: 30, meals: 60, meal_margin: 35 },
    offer: 149,
  }
}

const city_days = [
  Day { rooms: 120, rate: 129, arrivals: [12, 6, 9, 12, 8, 0, 2] },
  Day { rooms: 120, rate: 189, arrivals: [10, 5, 33, 20, 3, 0, 0] },
  Day { rooms: 120, rate: 239, arrivals: [6, 8, 7, 4, 0, 0, 0] },
  Day { rooms: 120, rate: 219, arrivals: [4, 8, 3, 2, 0, 0, 0] },
  Day { rooms: 120, rate: 169, arrivals: [8, 6, 10, 2, 0, 0, 0] },
  Day { rooms: 120, rate: 149, arrivals: [12, 38, 6, 0, 0, 0, 0] },
  Day { rooms: 120, rate: 179, arrivals: [34, 8, 2, 0, 0, 0, 0] },
]
