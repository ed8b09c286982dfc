// A form that's open in one tab while another tab saves.
import json
import test_tabs { BrowserTab, css, open_tab }
import ../evening { Saved }
import ../rules/fixtures { hem, pair, planned, sample_size, small_show }
import ../rules/show { Show }
import ./opening { open_show }

with test_tabs

fn save_elsewhere(tab: BrowserTab, show: Show) {
  tab.store(:unsent, "evening", json.encode(Saved.of(planned(show))))
}

test "saving a title doesn't put back the changing time that another tab has raised" {
  (first, second) = (open_show(small_show(4, 1)), open_tab("/"))
  for tab in [first, second] { tab.click("Timing") }
  second.type("Seconds to change", "61")
  second.click("Save")
  first.type("Title", "Paris")
  first.click("Save")
  expect first.texts(css(".wearer")) == ["M0?", "Nobody", "Nobody", "Nobody"]
}

test "an alteration that's being typed outlasts another tab's change to the hours" {
  var show = small_show(3, 3)
  show.record(pair(0, 0), hem(50))
  (first, second) = (open_show(show), open_tab("/"))
  first.click("Fits with alteration")
  first.type("What to sew", "Lift the straps")
  second.click("Sewing list")
  second.type("Hours left", "0.5")
  second.press("enter")
  expect first.texts(css("dialog h2")) == ["Alter look 2 on M1"]
  expect first.value("What to sew") == "Lift the straps"
}

test "an alteration that's being typed can't give a yes to a model in another show" {
  var other = small_show(1, 1)
  other.describe_model(other.models[0].id, "Zoe", sample_size)
  tab = open_show(small_show(1, 1))
  tab.click("Fits with alteration")
  save_elsewhere(tab, other)
  tab.press("enter")
  expect tab.texts(css(".wearer")) == ["Zoe?"]
}
