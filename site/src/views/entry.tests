import test_tabs { BrowserTab, css }
import ./helpers {
  card, click_through, fill_in, open_file, paste, save_to_file, say_that, start_show, wearers,
}

with test_tabs

fn rename(tab: BrowserTab, screen: Str, name: Str, new_name: Str) {
  click_through(tab, [screen, "Edit {name}"])
  tab.type("Name", new_name)
  tab.click("Save")
}

test "a model keeps her look through a correction, and her replacement has to try it" {
  tab = start_show(["Ann", "Bea"], ["Red gown"])
  say_that(tab, "Fits")
  rename(tab, "Models", "Ann", "Anne")
  tab.click("Correction")
  expect wearers(tab) == ["Anne"]

  click_through(tab, ["Models", "Edit Anne"])
  tab.type("Hips, cm", "91")
  tab.click("Save")
  expect tab.count(css("dialog")) == 0 and wearers(tab) == ["Anne"]

  click_through(tab, ["Models", "Edit Anne"])
  tab.type("Name", "Zoe")
  tab.type("Hips, cm", "104")
  click_through(tab, ["Save", "Replacement"])
  expect tab.texts(css("tbody td:first-child")) == ["Bea", "Zoe"]
  expect tab.texts(css(".figures dd"))[0] == "0 of 1" and wearers(tab) == ["Bea?"]
  expect card(tab) == ["Bea tries look 1"]
  tab.click(css(".tools [aria-label=Undo]"))
  expect wearers(tab) == ["Anne"]
}

test "a look that replaces another takes its place uncast, unless the question is canceled" {
  tab = start_show(["Ann", "Bea"], ["Red gown", "Blue suit"])
  for _ in 0..2 { say_that(tab, "Fits") }
  rename(tab, "Running order", "Red gown", "Green coat")
  tab.click(css(".renaming button", text: "Cancel"))
  expect tab.value("Name") == "Green coat"
  tab.click("Cancel")
  expect tab.texts(css(".look b")) == ["1. Red gown", "2. Blue suit"]
  expect wearers(tab) == ["Ann", "Bea"]

  rename(tab, "Running order", "Red gown", "Green coat")
  tab.click("Replacement")
  expect tab.texts(css(".look b")) == ["1. Green coat", "2. Blue suit"]
  expect wearers(tab) == ["Ann?", "Bea"]
}

test "a removed model's yes is listed under her name, unless the save has lost it" {
  tab = start_show(["Ann", "Bea"], ["Red gown"])
  say_that(tab, "Fits")
  click_through(tab, ["Models", "Edit Ann", "Remove", "Fitting room"])
  expect tab.texts(css(".verdicts .pairing")) == ["Look 1 on Ann (removed)"]

  saved = tab.stored(:unsent, "evening") else panic("it was saved")
  tab.store(:unsent, "evening", saved.replace(`[[1,"Ann"]]`, "[]"))
  expect tab.texts(css(".verdicts .pairing")) == ["Look 1 on a model who was removed"]
}

// Ann gives this answer in the red gown, and then both are removed.
fn after_both_are_removed(answer: Str) -> BrowserTab {
  tab = start_show(["Ann", "Bea"], ["Red gown"])
  say_that(tab, answer)
  click_through(tab, ["Models", "Edit Ann", "Remove", "Running order", "Edit Red gown", "Remove"])
  tab.reload()
  tab
}

test "a model and a look that are pasted in again get their no back, until it's undone" {
  tab = after_both_are_removed("No")
  paste(tab, "Models", ["Ann"])
  paste(tab, "Running order", ["Red gown"])
  expect wearers(tab) == ["Bea?"] and card(tab) == ["Bea tries look 1"]
  expect tab.texts(css(".verdicts :is(.pairing, .badge)")) == ["Look 1 on Ann", "No"]
  expect tab.texts(css(".figures dd"))[1] == "59 of 60"
  click_through(tab, ["Undo look 1 on Ann", css(".figure"), "Try look 1 on Ann"])
  expect card(tab) == ["Ann tries look 1"]
  expect tab.texts(css(".figures dd"))[1] == "60 of 60"
}

test "a model and a look that are pasted in again don't get their yes back, nor its fitting" {
  tab = after_both_are_removed("Fits")
  paste(tab, "Models", ["Ann"])
  paste(tab, "Running order", ["Red gown"])
  expect wearers(tab) == ["Ann?"] and tab.texts(css(".figures dd"))[..2] == ["0 of 1", "59 of 60"]
}

test "a no waits in a file, and comes back to names that are typed another way" {
  tab = after_both_are_removed("No")
  text = save_to_file(tab)
  click_through(tab, ["Start an empty show", "Replace"])
  open_file(tab, text)
  for (screen, button, name) in [
    ("Running order", "Add a look", " RED gown"),
    ("Models", "Add a model", "ann"),
  ] {
    click_through(tab, [screen, button])
    fill_in(tab, name, [178, 83, 61, 90])
    tab.click("Save")
  }

  expect wearers(tab) == ["Bea?"] and tab.texts(css(".verdicts .pairing")) == ["Look 1 on ann"]
}

test "a removed name that has a no can replace another, but can't be a correction" {
  set_time_limit(120s)
  (screen, gone, other, waiting) = each(
    ("Models", "Ann", "Bea", "Look 1 on Ann (removed)"),
    ("Running order", "Red gown", "Blue suit", "Red gown (removed) on Ann"),
  )
  tab = start_show(["Ann", "Bea"], ["Red gown", "Blue suit"])
  say_that(tab, "No")
  click_through(tab, [screen, "Edit {gone}", "Remove", "Fitting room"])
  expect tab.texts(css(".verdicts .pairing")) == [waiting]

  // With no verdict of its own, the other is renamed without a question.
  has_verdict = each(false, true)
  if has_verdict { say_that(tab, "Fits") }
  rename(tab, screen, other, gone)
  if has_verdict {
    expect tab.is_disabled("Correction")
    tab.click("Replacement")
  }

  tab.click("Fitting room")
  expect tab.texts(css(".verdicts .pairing")).last() == "Look 1 on Ann"
  expect tab.texts(css(".figures dd"))[0].starts_with("0 of")
}

test "after a reload, neither Undo nor a paste brings back a removed model's yes" {
  tab = start_show(["Ann", "Bea"], ["Red gown"])
  say_that(tab, "Fits")
  click_through(tab, ["Models", "Edit Ann", "Remove"])
  tab.reload()
  expect tab.is_disabled(css(".tools [aria-label=Undo]"))
  paste(tab, "Models", ["Ann"])
  tab.click("Fitting room")
  expect tab.texts(css(".figures dd"))[..2] == ["0 of 1", "59 of 60"]
  expect tab.texts(css(".verdicts :is(.pairing, .badge)")) == ["Look 1 on Ann (removed)", "Fits"]
}
