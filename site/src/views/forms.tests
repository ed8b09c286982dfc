// A form that's open in one tab while another tab saves.
import json
import test_tabs { BrowserTab, css, open_tab }
import ../rules/calls { read_call }
import ../rules/edits { Edit, edited }
import ../rules/fixtures { hem, pair, planned, sample_size, small_show }
import ../rules/limits { Limits }
import ../rules/show { Show }
import ../rules/wardrobe { Design, Measurements }
import ../saves { Saved }
import ./helpers { click_through, enter, open_show }

with test_tabs

fn save_elsewhere(tab: BrowserTab, show: Show) {
  tab.store(:unsent, "evening", json.encode(Saved.of(planned(show))))
}

test "saving a title doesn't put back the changing time that another tab has raised" {
  (first, second) = (open_show(small_show(4, 1)), open_tab("/"))
  for tab in [first, second] { tab.click("Timing") }
  second.type("Seconds to change", "61")
  second.click("Save")
  first.type("Title", "Paris")
  first.click("Save")
  expect first.texts(css(".wearer")) == ["M0?", "Nobody", "Nobody", "Nobody"]
}

test "an alteration that's being typed outlasts another tab's change to the hours" {
  var show = small_show(3, 3)
  show.record(pair(0, 0), hem(50))
  (first, second) = (open_show(show), open_tab("/"))
  first.click("Fits with alteration")
  first.type("What to sew", "Lift the straps")
  second.click("Sewing list")
  enter(second, "Hours left", "0.5")
  expect first.texts(css("dialog h2")) == ["Alter look 2 on M1"]
  expect first.value("What to sew") == "Lift the straps"
}

test "an alteration that's being typed can't give a yes to a model in another show" {
  var other = small_show(1, 1)
  other.update_model(other.models[0].id, "Zoe", sample_size, none)
  tab = open_show(small_show(1, 1))
  tab.click("Fits with alteration")
  save_elsewhere(tab, other)
  tab.press("enter")
  expect tab.texts(css(".wearer")) == ["Zoe?"]
}

// The way to each form that's filled in from the show, and its fields.
fn forms() -> List<(List<Text>, List<Text>)> {
  entry: List<Text> = ["Name", "Height, cm", "Bust, cm", "Waist, cm", "Hips, cm"]
  [
    (["Timing"], ["Title", "Seconds to change", "Fittings there's time for, in all"]),
    (["Models", css("tbody td:last-child button")], entry + ["Call time"]),
    (["Running order", css(".look button")], entry + ["Color", "Extra seconds to put on"]),
    (["Sewing list", css(".benches button")], ["What to sew", "Minutes of work"]),
  ]
}

fn contents(tab: BrowserTab, fields: [Text]) -> List<Text> {
  tab.texts(css("dialog h2")) + fields.map(field => tab.value(field))
}

test "a form starts over if another tab changes what it shows, and otherwise keeps its typing" {
  set_time_limit(240s)
  (way, fields) = forms()[each(0..forms().size)]
  var show = small_show(1, 1)
  show.record(pair(0, 0), hem(20))
  (look, model) = (copy show.looks[0], copy show.models[0])
  taller = Measurements { ..sample_size, height: 184 }
  changes: List<Edit> = [
    :set_timing("Paris", show.limits),
    :set_timing("Paris", Limits { ..show.limits, change: 90 }),
    :set_timing("Paris", Limits { ..show.limits, change: 90, fittings: 9 }),
    :set_sewing_time(0),
    :set_whereabouts(model.id, :expected),
    :describe_model(model.id, model.name, taller, none, :unasked),
    :describe_model(model.id, model.name, taller, read_call("19h"), :unasked),
    :describe_model(model.id, "Zoe", taller, none, :correction),
    :reserve(look.id, model.id),
    :describe_look(look.id, Design { ..look.design(), color: :red }, :unasked),
    :describe_look(
      look.id,
      Design { name: "Cape", cut_for: taller, extra_seconds: 30 },
      :correction,
    ),
    :revise(pair(0, 0), "Hem", 25),
  ]

  (tab, fresh) = (open_show(show), open_tab("/"))
  click_through(tab, way)
  var was = contents(tab, fields)
  for change in changes {
    tab.type(fields[0], "Half typed")
    typed = contents(tab, fields)
    show = edited(show, change)
    save_elsewhere(tab, show)

    fresh.reload()
    click_through(fresh, way)
    now = contents(fresh, fields)
    expect contents(tab, fields) == if now == was { typed } else { now }
    was = now
  }
}

test "a new alteration's form lasts as long as its fitting does, and doesn't come back" {
  set_time_limit(120s)
  show = small_show(2, 2)
  (look, model) = (show.looks[0], show.models[0])
  changes: List<(Edit, Bool)> = [
    (:reserve(show.looks[1].id, model.id), true),
    (
      :describe_model(
        model.id,
        model.name,
        Measurements { ..sample_size, waist: 75 },
        none,
        :unasked,
      ),
      true,
    ),
    (:set_whereabouts(model.id, :expected), false),
    (:set_whereabouts(model.id, :gone_home), false),
    (:describe_model(model.id, "Zoe", sample_size, none, :unasked), false),
    (:describe_look(look.id, Design { ..look.design(), name: "Cape" }, :unasked), false),
  ]
  (change, lasts) = changes[each(0..changes.size)]

  tab = open_show(show)
  tab.click("Fits with alteration")
  tab.type("What to sew", "Half typed")
  for saved in [edited(show, change), show] {
    save_elsewhere(tab, saved)
    expect tab.count(css("dialog")) == if lasts { 1 } else { 0 }
    if lasts { expect tab.value("What to sew") == "Half typed" }
  }
}
