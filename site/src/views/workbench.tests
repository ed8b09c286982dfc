import json
import test_tabs { BrowserTab, css, wait }
import ../rules/fixtures { hem, pair, small_show }
import ../rules/show { Show, Verdict }
import ./helpers { card, click_through, enter, give, open_show, start_show, wearers }

with test_tabs

fn open_sewing() -> BrowserTab {
  var show = small_show(3, 3)
  show.limits.sewing_minutes = 90
  show.record(pair(2, 2), hem(25))
  show.record(pair(0, 0), hem(40))
  show.record(pair(1, 1), hem(50))
  tab = open_show(show)
  tab.click("Sewing list")
  tab
}

test "the list has what fits into the hours left, in the order it was pinned" {
  tab = open_sewing()
  expect tab.texts(css(".bench b")) == ["3. L2, for M2", "1. L0, for M0"]
  expect tab.texts(css(".bench small")) == ["25 min, ready in 25 min", "40 min, ready in 1 h 5 min"]
  expect tab.texts(css(".bench header p")) == ["1 h 5 min booked, 25 min free"]
  expect tab.texts(css(".unbooked small")) == ["50 min, no time to sew it"]
  expect tab.texts(css(".figures dd")) == ["2 of 3", "57 of 60", "1 h 5 min of 1 h 30 min"]
}

test "each job covers its share of the tailor's tape" {
  tab = open_sewing()
  whole = tab.bounding_box(css(".measuring-tape")).width
  minutes =
    tab.bounding_boxes(css(".measuring-tape span")).map(box => (90.0 * box.width / whole).round())
  expect minutes == [25.0, 40.0]
}

test "another tailor takes on more, and fewer hours drop what can't be finished" {
  tab = open_sewing()
  enter(tab, "Tailors", "2")
  expect tab.texts(css(".bench header p"))
    == ["1 h 5 min booked, 25 min free", "50 min booked, 40 min free"]
  enter(tab, "Hours left", "0.75")
  expect tab.texts(css(".figures dd")) == ["2 of 3", "57 of 60", "1 h 5 min of 1 h 30 min"]
  enter(tab, "Hours left", "-1")
  expect tab.texts(css(".unbooked b")) == ["2. L1, for M1"]
}

test "a job that's ticked off frees its time, even by a double click" {
  tab = open_sewing()
  tab.double_click("Sewn: look 3 on M2")
  wait(1s)
  expect tab.texts(css(".sewn b")) == ["3. L2, for M2"]
  expect tab.texts(css(".bench small"))
    == ["40 min, ready in 40 min", "50 min, ready in 1 h 30 min"]
  expect not tab.is_checked("Sewn: look 1 on M0")
}

test "a job's length can be corrected" {
  tab = open_sewing()
  tab.click("Edit look 2 on M1")
  tab.type("Minutes of work", "30")
  expect tab.is_visible("This would take look 1 out of the cast.")
  enter(tab, "Minutes of work", "25")
  expect tab.texts(css(".bench header p")) == ["1 h 30 min booked, 0 min free"]
}

// One gown, with an alteration for M0 and this verdict for M1.
fn shared_gown(second: Verdict) -> Show {
  var show = small_show(1, 2)
  show.record(pair(0, 0), hem(20))
  show.record(pair(0, 1), second)
  show
}

fn tick(tab: BrowserTab, model: Str) {
  tab.click("Sewing list")
  tab.click("Sewn: look 1 on {model}")
  wait(1s)
}

test "a gown can't be ticked off for a second model until the first tick is taken back" {
  tab = open_show(shared_gown(hem(30)))
  tick(tab, "M0")
  expect tab.is_disabled("Sewn: look 1 on M1")
  expect wearers(tab) == ["M0"]
  for model in ["M0", "M1"] { tick(tab, model) }
  expect tab.is_disabled("Sewn: look 1 on M0")
  expect wearers(tab) == ["M1"]
}

test "undoing a sewn alteration doesn't cast the gown on a model who tried it before" {
  tab = open_show(shared_gown(:fits))
  tick(tab, "M0")
  expect wearers(tab) == ["M0"]
  tab.click("Undo look 1 on M0")
  expect tab.texts(css(".legend li")) == ["Cast: 0", "Penciled in: 1", "No wearer: 0"]
  expect tab.is_visible("Look 1 has been altered, so M1 has to try it again.")
}

test "a gown that an older page ticked off for two goes to neither, until a tick is taken back" {
  text = json.encode(shared_gown(hem(30))).replace(`"is_sewn":false`, `"is_sewn":true`)
  tab = open_show(json.decode<Show>(text))
  expect wearers(tab) == ["Nobody"]
  tab.click("Sewing list")
  expect tab.texts(css(".sewn small")) == ["20 min, kept for M1", "30 min, kept for M0"]
  tick(tab, "M0")
  expect wearers(tab) == ["M1"]
}

test "lowering the hours unbooks a job, and cutting its minutes brings it back" {
  set_time_limit(120s)
  tab = start_show(["Ann", "Bea"], ["Red gown"])
  give(tab, hem(240))
  expect tab.is_visible("The cast is complete.")
  tab.click("Sewing list")
  enter(tab, "Hours left", "3")
  expect tab.texts(css(".unbooked :is(h3, small)")) == ["Not booked", "4 h, no time to sew it"]
  tab.click("Fitting room")
  expect card(tab) == ["Bea tries look 1"]

  click_through(tab, ["Sewing list", "Edit look 1 on Ann"])
  enter(tab, "Minutes of work", "120")
  expect tab.texts(css(".bench :is(h3, small)")) == ["Tailor 1", "2 h, ready in 2 h", "Tailor 2"]
  expect wearers(tab) == ["Ann"] and tab.is_visible("The cast is complete.")
}
