import test_tabs { BrowserTab, css }
import ./opening { click_through, say_that, start_show }

with test_tabs

fn rename(tab: BrowserTab, screen: Str, name: Str, new_name: Str) {
  click_through(tab, [screen, "Edit {name}"])
  tab.type("Name", new_name)
  tab.click("Save")
}

fn wearers(tab: BrowserTab) -> List<Text> {
  tab.click("Fitting room")
  tab.texts(css(".wearer"))
}

test "a model keeps her look through a correction, and her replacement has to try it" {
  tab = start_show(["Ann", "Bea"], ["Red gown"])
  say_that(tab, "Fits")
  rename(tab, "Models", "Ann", "Anne")
  tab.click("Correction")
  expect wearers(tab) == ["Anne"]

  click_through(tab, ["Models", "Edit Anne"])
  tab.type("Hips, cm", "91")
  tab.click("Save")
  expect tab.count(css("dialog")) == 0 and wearers(tab) == ["Anne"]

  click_through(tab, ["Models", "Edit Anne"])
  tab.type("Name", "Zoe")
  tab.type("Hips, cm", "104")
  click_through(tab, ["Save", "Replacement"])
  expect tab.texts(css("tbody td:first-child")) == ["Bea", "Zoe"]
  expect tab.texts(css(".figures dd"))[0] == "0 of 1" and wearers(tab) == ["Bea?"]
  expect tab.texts(css(".fitting h2")) == ["Bea tries look 1"]
  tab.click(css(".tools [aria-label=Undo]"))
  expect wearers(tab) == ["Anne"]
}

test "a look that replaces another takes its place uncast, unless the question is canceled" {
  tab = start_show(["Ann", "Bea"], ["Red gown", "Blue suit"])
  for _ in 0..2 { say_that(tab, "Fits") }
  rename(tab, "Running order", "Red gown", "Green coat")
  tab.click(css(".renaming button", text: "Cancel"))
  expect tab.value("Name") == "Green coat"
  tab.click("Cancel")
  expect tab.texts(css(".look b")) == ["1. Red gown", "2. Blue suit"]
  expect wearers(tab) == ["Ann", "Bea"]

  rename(tab, "Running order", "Red gown", "Green coat")
  tab.click("Replacement")
  expect tab.texts(css(".look b")) == ["1. Green coat", "2. Blue suit"]
  expect wearers(tab) == ["Ann?", "Bea"]
}
