// The rules prove which deals are worth taking. These tests check that the buttons say just those.
//
// In the first example, the rates from Sunday to Saturday are 84.17, 192.65, 211.07, 149.50, 8,
// 41.37 and 41.37.
import test_tabs { BrowserTab, css, open_tab, wait }
import ./cells { enter }
import ./helpers { counteroffers, rate }

with test_tabs

fn offering(offer: Str, arriving: Str = "2027-02-09") -> BrowserTab {
  tab = open_tab("/")
  tab.type("Arriving", arriving)
  tab.type("Their offer", offer)
  tab
}

test "each counteroffer does what it says" {
  tab = open_tab("/")
  tab.type("Arriving", "2027-02-09")
  tab.click("Accept $149 for up to 15 rooms")
  expect rate(tab) == "$146.90"
  expect tab.count(css("#counteroffers")) == 0

  tab.type("Rooms", "16")
  expect rate(tab) == "$150.72"

  tab.type("Rooms", "30")
  tab.click("Accept $149 if they arrive Thu, Feb 11")
  expect tab.texts(css("#offer")) == ["Worth it at $149. You'd be $8,460 better off."]
}

test "with no offer, the cheapest date is suggested" {
  tab = open_tab("/")
  tab.type("Arriving", "2027-02-09")
  tab.type("Their offer", "")
  expect counteroffers(tab) == ["Quote $8 or more if they arrive Thu, Feb 11"]
}

test "an offer of exactly a date's lowest rate is enough for that date" {
  tab = open_tab("/")
  tab.type("Arriving", "2027-02-09")
  tab.type("Their offer", "149.50")
  expect tab.is_visible("Accept $149.50 if they arrive Wed, Feb 10")
}

test "an offer that's too low on every date is never to be accepted" {
  tab = offering("8.24")

  // Even in empty rooms, a night costs 22 + 14.50 / 2 to clean, and meals leave only 21.
  tab.type("Cleaning checkout extra", "14.50")
  expect counteroffers(tab) == ["Quote $8.25 or more if they arrive Thu, Feb 11"]
  tab.click("Quote $8.25 or more if they arrive Thu, Feb 11")
  expect tab.texts(css("#offer.bad")) == ["Not worth it at $8.24. You'd be $0.60 worse off."]
  expect counteroffers(tab) == []

  tab.type("Their offer", "8.25")
  expect tab.texts(css("#offer.good")) == ["At $8.25, you'd just break even."]
}

test "a cent less on the offer is a room less on the button" {
  tab = offering("146.90")
  expect counteroffers(tab)
    == ["Accept $146.90 if they arrive Thu, Feb 11", "Accept $146.90 for up to 15 rooms"]
  tab.type("Their offer", "146.89")
  expect counteroffers(tab)
    == ["Accept $146.89 if they arrive Thu, Feb 11", "Accept $146.89 for up to 14 rooms"]
}

test "the buttons go by the date that was asked for" {
  tab = offering("84.17", arriving: "2027-02-07")
  expect tab.texts(css("#dates [aria-pressed=true] b")) == ["Sun–Mon"]
  expect counteroffers(tab) == []

  // With 29 rooms, one stay of 370 is kept, and the rate is 80.42.
  tab.type("Their offer", "84.16")
  expect counteroffers(tab)
    == ["Accept $84.16 if they arrive Sat, Feb 6", "Accept $84.16 for up to 29 rooms"]
}

test "a group that's too large is offered the whole hotel, and no other date" {
  tab = offering("1000")
  tab.type("Rooms", "121")
  expect counteroffers(tab) == ["Accept $1,000 for up to 120 rooms"]
  tab.click("Accept $1,000 for up to 120 rooms")
  expect tab.has_text(css("#offer.good"), "Worth it at $1,000.")
}

test "one small night refuses the group, and is named, and the deals that are offered avoid it" {
  tab = open_tab("/")
  tab.type("Arriving", "2027-02-09")
  tab.type("Their offer", "1000")
  enter(tab, :forecast, 3, 1, "20")
  expect tab.texts(css("#summary"))
    == ["The group wants 30 rooms, but the hotel has 20 to sell on Wed, Feb 10."]
  expect tab.texts(css("#dates .price > *"))[6..10]
    == ["No room", "at any price", "No room", "at any price"]
  expect counteroffers(tab)
    == ["Accept $1,000 if they arrive Mon, Feb 8", "Accept $1,000 for up to 20 rooms"]

  // 114 want that night, but the chart has just those who fit, at the scale of the largest night.
  expect tab.texts(css("#without .counts b"))[3] == "20"
  expect tab.attribute(css("#without svg"), "viewBox") == "1400 -120 700 120"
}

// Each room costs 58 to clean, and a paying one's meals leave 42. With 3 free rooms, the rates from
// one paying room to five are 196.50, 153, 138.50, 154.13 and 163.50.
test "a size is never offered as \"up to\" if a smaller group couldn't carry its free rooms" {
  tab = offering("138.49")
  tab.type("Free rooms", "3")
  expect counteroffers(tab) == ["Accept $138.49 if they arrive Thu, Feb 11"]
  for (offer, button) in [
    ("149", "Accept $149 for exactly 3 rooms"),
    ("155", "Accept $155 for 2 to 4 rooms"),
  ] {
    tab.type("Their offer", offer)
    expect counteroffers(tab)[1..] == [button]
  }

  tab.click("Accept $155 for 2 to 4 rooms")
  expect (tab.value("Rooms"), tab.value("Free rooms")) == ("4", "3")
  expect tab.count(css("#offer.good")) == 1
  tab.type("Rooms", "1")
  expect tab.count(css("#offer.bad")) == 1
}

test "a group that's coming today isn't asked to come yesterday" {
  tab = offering("100", arriving: "2027-03-01")
  expect counteroffers(tab)[0] == "Accept $100 if they arrive Thu, Mar 4"
}

test "the dates on offer are just those that are still to come, as each day of the week goes by" {
  set_time_limit(120s)
  days = List.filled_by(12, i => "Mar {i + 1}")
  tab = offering("", arriving: "2027-03-06")
  for today in 1..7 {
    for arrival in today..7 {
      tab.type("Arriving", "2027-03-0{arrival}")
      tab.press("enter")
      nearby = days[max(today, arrival - 3) - 1..][..7]
      expect tab.texts(css("#dates .when small")) == nearby
      expect counteroffers(tab).all(text => nearby.any(date => text.ends_with(date)))
    }

    wait(24h)
  }

  // Once the group's own date has gone, the page is a look back, and has the days before it again.
  expect tab.texts(css("#dates .when small")) == days[2..9]
}
