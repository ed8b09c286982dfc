import test_tabs { BrowserTab, css }
import ../rules/fixtures { pair, small_show }
import ./helpers { click_through, fill_in, open_show, paste, paste_rows, paste_with_calls }

with test_tabs

test "a model needs a name of her own and centimeters, and is then penciled in" {
  tab = open_show(small_show(2, 1))
  tab.click("Models")
  tab.click("Add a model")
  fill_in(tab, "m0", [180, 34, 62, 91])
  expect tab.is_visible("That name is in use.") and tab.is_disabled("Save")
  tab.type("Name", "Ana")
  tab.click("Save")
  expect tab.is_visible("1 model")
  tab.type("Bust, cm", "84")
  tab.click("Save")
  expect tab.texts(css("tbody td"))[..6] == ["Ana", "180", "84", "62", "91", "2?"]
}

test "editing a model doesn't bring back a look that she failed" {
  var show = small_show(1, 1)
  show.record(pair(0, 0), :no)
  tab = open_show(show)
  tab.click("Models")
  tab.click("Edit M0")
  fill_in(tab, "Mia", [179, 82, 61, 89])
  click_through(tab, ["Save", "Correction"])
  expect tab.texts(css("tbody td"))[..6] == ["Mia", "179", "82", "61", "89", ""]
}

test "removing a model takes her looks out of the cast, until that's undone" {
  var show = small_show(1, 2)
  show.record(pair(0, 0), :fits)
  tab = open_show(show)
  click_through(tab, ["Models", "Edit M0", "Remove", "Fitting room"])
  expect tab.texts(css(".wearer")) == ["M1?"]
  tab.click(css(".tools [aria-label=Undo]"))
  expect tab.texts(css(".wearer")) == ["M0"]
}

test "pasted rows are added all together or not at all" {
  tab = open_show(small_show(0, 0))
  tab.click("Models")
  tab.click("Paste from a spreadsheet")
  tab.type("Rows", "Ana\t180\t84\t62\t91\nBo\t175\t80")
  tab.click("Add rows")
  expect tab.has_text(css("dialog"), "Row 2, Bo: give the waist") and tab.is_visible("0 models")
  tab.type("Rows", "Ana\t180\t84\t62\t91\nBo\t175\t80\t60\t88")
  tab.click("Add rows")
  expect tab.is_visible("2 models")
}

// Each model's call time and where she is, by name.
fn calls(tab: BrowserTab) -> List<(Text, Text)> {
  places = tab.texts(css("tbody [aria-pressed=true]"))
  times = tab.texts(css("tbody td:nth-child(7)"))
  List.filled_by(places.size, row => (copy times[row], copy places[row]))
}

test "pasting sets, keeps and clears call times, and never moves a model who's known" {
  set_time_limit(120s)
  tab = open_show(small_show(0, 0))
  paste_with_calls(tab, [("Ann", "0:15"), ("Bea", "19h30"), ("Cleo", ""), ("Dora", "19:30")])
  expect calls(tab)
    == [("0:15", "Expected"), ("19:30", "Expected"), ("", "Here"), ("19:30", "Expected")]

  tab.click("Bea is here")
  paste(tab, "Models", ["Ann", "Bea", "Cleo", "Dora"])
  tab.reload()
  paste_with_calls(tab, [("Ann", "1:00"), ("Bea", "19h30"), ("Cleo", ""), ("Dora", "24:00")])
  expect tab.has_text(css("dialog [role=alert]"), "Row 5, Dora: give the call time")
  tab.click("Cancel")
  expect calls(tab)
    == [("0:15", "Expected"), ("19:30", "Here"), ("", "Here"), ("19:30", "Expected")]

  paste_with_calls(tab, [("Ann", ""), ("Cleo", "21h")])
  expect calls(tab)
    == [("", "Expected"), ("19:30", "Here"), ("21:00", "Here"), ("19:30", "Expected")]
}

test "a model's form takes a call time or none, and refuses anything else" {
  set_time_limit(120s)
  tab = open_show(small_show(0, 0))
  click_through(tab, ["Models", "Add a model"])
  fill_in(tab, "Ann", [178, 83, 61, 90])
  for typed in ["24:00", " 19h "] {
    expect tab.is_visible("0 models")
    tab.type("Call time", typed)
    tab.click("Save")
  }

  expect calls(tab) == [("19:00", "Expected")]
  tab.click("Edit Ann")
  expect tab.value("Call time") == "19:00"
  for typed in ["soon", ""] {
    expect tab.count(css("dialog")) == 1
    tab.type("Call time", typed)
    tab.click("Save")
  }

  expect calls(tab) == [("", "Expected")]
}

test "a column headed Call time is ignored without a word, and Waist size (cm) is refused" {
  tab = open_show(small_show(0, 0))
  paste_rows(tab, "Models", "Name,Height,Bust,Waist,Hips,Call time\nBea,180,85,63,92,19:30")
  expect calls(tab) == [("", "Here")] and tab.count(css("dialog, [data-kind]")) == 0
  paste_rows(tab, "Models", "Name,Height,Bust,Waist size (cm),Hips\nDora,186,95,74,102")
  expect tab.texts(css("dialog [role=alert]"))
    == ["No column is sure to be the waist. Head a column “Waist”."]
}
