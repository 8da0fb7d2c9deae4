test "an example isn't the manager's own, but is once any one of its 112 figures is changed" {
  given = each(Example.all).days()
  days = each(given, without_demand(given))
  expect Example.all.all(it => not would_lose_own_figures(days, it.days()))

  var changed = copy days
  edit day = changed[each(0..7)]
  match each(0..16) {
    14 => day.rooms += 1
    15 => day.rate += 0.01
    cell if cell < 7 => day.arrivals[cell] += 1
    cell => day.booked[cell - 7] += 1
  }

  expect would_lose_own_figures(changed, days)
  expect not would_lose_own_figures(changed, changed)
}
