// Made-up weeks, so that there's something to see before a forecast has been entered.
import time { Date }
import ./enquiries { Enquiry, sunday_of }
import ./quotes { Group }
import ./week { Cleaning, Day, Week, without_demand }

pub table Example | label: Str {
  city            | "City hotel"
  resort          | "Resort"
  conference      | "Conference"
}

pub fn Example.days(self) -> [Day; 7] {
  match self {
    :city => city_days
    :resort => resort_days
    :conference => conference_days
  }
}

// The figures are the manager's own unless they're an example, as it comes or with no demand.
// An example has no bookings.
pub fn would_lose_own_figures(days: [Day; 7], replacement: [Day; 7]) -> Bool {
  claim result
    == (replacement != days and every example: Example { not example.accounts_for(days) })

  replacement != days
    and not Example.all.any(it => days == it.days() or days == without_demand(it.days()))
}

spec fn Example.accounts_for(self, days: [Day; 7]) -> Bool {
  given = @days()
  (every i in 0..7 {
    days[i].rooms == given[i].rooms and days[i].rate == given[i].rate and days[i].booked == [0; 7]
  })
    and ((every i in 0..7 { days[i].arrivals == given[i].arrivals })
      or (every day in days {
        every wanted in day.arrivals { wanted == 0 }
      }))
}

// A tour operator wants thirty rooms for a Tuesday and a Wednesday, about a month from today.
pub fn first_enquiry(today: Date) -> Enquiry {
  Enquiry {
    sunday: sunday_of(today.plus_days(35) else today) else panic("the clock's year is far off"),
    week: Week { days: city_days, cleaning: Cleaning { nightly: 22, checkout: 14 } },
    group: Group { arrival: 2, nights: 2, rooms: 30, meals: 60, meal_margin: 35 },
    offer: 149,
  }
}

// Business guests nearly fill the middle of the week.
const city_days = [
  Day { rooms: 120, rate: 129, arrivals: [12, 6, 9, 12, 8, 0, 2] },
  Day { rooms: 120, rate: 189, arrivals: [10, 5, 33, 20, 3, 0, 0] },
  Day { rooms: 120, rate: 239, arrivals: [6, 8, 7, 4, 0, 0, 0] },
  Day { rooms: 120, rate: 219, arrivals: [4, 8, 3, 2, 0, 0, 0] },
  Day { rooms: 120, rate: 169, arrivals: [8, 6, 10, 2, 0, 0, 0] },
  Day { rooms: 120, rate: 149, arrivals: [12, 38, 6, 0, 0, 0, 0] },
  Day { rooms: 120, rate: 179, arrivals: [34, 8, 2, 0, 0, 0, 0] },
]

// It's quiet until Friday, apart from those who come for a whole week.
const resort_days = [
  Day { rooms: 80, rate: 169, arrivals: [2, 3, 2, 2, 6, 0, 4] },
  Day { rooms: 80, rate: 149, arrivals: [1, 3, 3, 5, 0, 0, 0] },
  Day { rooms: 80, rate: 149, arrivals: [2, 3, 2, 0, 0, 0, 0] },
  Day { rooms: 80, rate: 159, arrivals: [2, 2, 2, 5, 0, 0, 0] },
  Day { rooms: 80, rate: 189, arrivals: [2, 2, 14, 4, 0, 0, 0] },
  Day { rooms: 80, rate: 289, arrivals: [2, 24, 10, 0, 0, 0, 0] },
  Day { rooms: 80, rate: 329, arrivals: [8, 4, 0, 0, 0, 0, 10] },
]

// Guests are already being turned away, so some of the nights that a group frees can be resold.
const conference_days = [
  Day { rooms: 200, rate: 179, arrivals: [10, 4, 10, 40, 30, 0, 0] },
  Day { rooms: 200, rate: 279, arrivals: [24, 4, 70, 44, 0, 0, 0] },
  Day { rooms: 200, rate: 299, arrivals: [2, 6, 8, 0, 0, 0, 0] },
  Day { rooms: 200, rate: 289, arrivals: [3, 6, 2, 0, 0, 0, 0] },
  Day { rooms: 200, rate: 219, arrivals: [20, 10, 14, 0, 0, 0, 0] },
  Day { rooms: 200, rate: 159, arrivals: [24, 56, 8, 0, 0, 0, 0] },
  Day { rooms: 200, rate: 169, arrivals: [44, 10, 0, 0, 0, 0, 0] },
]
