import test_tabs { BrowserTab, css, open_tab }

with test_tabs

const takes_amount = "Enter an amount from 0 to 50,000."
const takes_percent = "Enter a whole number from 0 to 100."

fn leave(tab: BrowserTab) { tab.focus("Nights") }

fn sentences(tab: BrowserTab) -> List<Text> { tab.texts(css(".field-error")) }

test "an amount can have a dollar sign, typed or pasted, and the margin a percent sign" {
  tab = open_tab("/")
  if each(true, false) {
    tab.type("Their offer", "$219")
  } else {
    tab.press_in("Their offer", "ctrl+a")
    tab.paste("Their offer", "$219")
  }

  expect tab.texts(css("#offer")) == ["Worth it at $219. You'd be $476 better off."]
  tab.type("Meal spend", "$80")
  expect tab.texts(css("#lowest-rate")) == ["$204.07"]
  tab.type("Meal margin", "40%")
  leave(tab)
  expect tab.texts(css("#lowest-rate")) == ["$200.07"]
  expect ["Their offer", "Meal spend", "Meal margin"].map(field => tab.value(field))
    == ["219.00", "80.00", "40"]
  expect sentences(tab) == []
}

test "a refused offer or margin leaves the old one, and a sentence that says what to enter" {
  tab = open_tab("/")
  tab.type("Their offer", "189,50")
  leave(tab)
  expect tab.value("Their offer") == "149.00"
  expect tab.texts(css("#offer")) == ["Not worth it at $149. You'd be $3,724 worse off."]
  expect sentences(tab) == [takes_amount]

  tab.type("Meal margin", "32.5")
  leave(tab)
  expect tab.value("Meal margin") == "35"
  expect tab.texts(css("#lowest-rate")) == ["$211.07"]
  expect sentences(tab) == [takes_amount, takes_percent]

  tab.type("Their offer", "")
  leave(tab)
  expect tab.count(css("#offer")) == 0
  expect sentences(tab) == [takes_percent]
}
