// How sums of money and nights are written.
import locale
import ../rules/enquiries { Sunday, date_of }
import ../rules/limits { Money }
import ../rules/plans { Cents }

// Such as "$1,250.00".
pub fn exact_money(amount: Cents) -> Text { locale.money_minor(amount, "USD") }

// The same, with a proper minus sign.
pub fn signed_money(amount: Cents) -> Text {
  if amount < 0 { "−{exact_money(-amount)}" } else { exact_money(amount) }
}

// Such as "$12.50", but "$1,250" if there are no cents. Nothing is rounded.
pub fn money(amount: Cents) -> Text {
  if amount % 100 != 0 { return exact_money(amount) }
  locale.money(Money.units(amount), "USD", decimals: 0)
}

// Such as "Tue".
pub fn short_day(night: Int) -> Text { locale.weekday_name((night + 6) % 7 + 1, short: true) }

// Such as "Tuesday".
pub fn long_day(night: Int) -> Text { locale.weekday_name((night + 6) % 7 + 1) }

// Such as "Feb 9".
pub fn short_date(sunday: Sunday, night: Int) -> Text {
  locale.date(date_of(sunday, night), :month_and_day)
}

// Such as "Tue, Feb 9".
pub fn day_and_date(sunday: Sunday, night: Int) -> Text {
  "{short_day(night)}, {short_date(sunday, night)}"
}

// Such as "Tue–Thu", for the three nights from a Tuesday.
pub fn span(arrival: Int, nights: Int) -> Text {
  if nights == 1 { return short_day(arrival) }
  "{short_day(arrival)}–{short_day(arrival + nights - 1)}"
}
