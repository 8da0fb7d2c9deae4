// The limit on each figure that can be entered, and the sentence that tells it to the user.
//
// A `where` can only have a sentence that's written out in full, which would be a second copy. So
// these types have none, and the fields and the grids show the constants.

pub const max_rooms = 9999
pub const max_free_rooms = 99
pub const max_nights = 7
const max_percent = 100
const max_dollars = 50_000

pub type Rooms = Int where 0 <= it <= max_rooms
pub const takes_rooms = takes_whole_number(0, max_rooms)

pub type GroupRooms = Int where 1 <= it <= max_rooms
pub const takes_group_rooms = takes_whole_number(1, max_rooms)

pub type FreeRooms = Int where 0 <= it <= max_free_rooms
pub const takes_free_rooms = takes_whole_number(0, max_free_rooms)

pub type Percent = Int where 0 <= it <= max_percent
pub const takes_percent = takes_whole_number(0, max_percent)

pub type Money = Decimal(2)
pub type Price = Money where 0 <= it <= max_dollars
pub const takes_price = "Enter an amount from 0 to {max_dollars.with_commas()}."

// Nights are picked from a list, so they need no sentence.
pub type Nights = Int where 1 <= it <= max_nights

fn takes_whole_number(least: Int, most: Int) -> Text {
  "Enter a whole number from {least} to {most.with_commas()}."
}
