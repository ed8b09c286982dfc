// Looks that go out together, as a stylist would join and part them.
import test_tabs { BrowserTab, css, open_tab }
import ../rules/sample { sample_show }
import ./helpers {
  click_through, fill_in, open_file, open_save, paste_rows, save_to_file, say_that, start_slow_show,
}

with test_tabs

const checkbox = "Goes out with the look before"
const models: List<Str> = ["Ann", "Bea", "Cleo", "Dora"]

const looks = """
  Red gown,178,83,61,90
  Blue suit,180,85,63,92
  Green dress,176,81,59,88
  Black coat,186,95,74,102
  """

// Four looks a minute apart, each reserved for the model that it was cut for.
fn start() -> BrowserTab {
  tab = start_slow_show(models, ["Red gown"])
  paste_rows(tab, "Running order", looks)
  tab.click("Fitting room")
  for index, model in models {
    tab.click(css(".lineup li:nth-child({index + 1}) .figure"))
    tab.type("Reserved for", model)
    tab.click("Close")
  }

  tab
}

// Joins a look, or parts it if it's joined.
fn toggle(tab: BrowserTab, look: Str) {
  click_through(tab, ["Running order", "Edit {look}", checkbox, "Save"])
}

fn times(tab: BrowserTab) -> Text {
  tab.click("Running order")
  tab.texts(css(".going-out")).map(text => text.cut(',').0.replace("Out at ", "")).join(" ")
}

fn cards(tab: BrowserTab) -> List<Text> {
  tab.click("Dressing board")
  expect tab.texts(css(".rail h3")) == ["Ann", "Bea", "Cleo", "Dora"]
  tab.texts(css(".hanger small"))
}

test "a joined look goes out with the one before, until Undo takes that back" {
  set_time_limit(120s)
  tab = start()
  expect times(tab) == "0:00 1:00 2:00 3:00"
  toggle(tab, "Green dress")
  expect times(tab) == "0:00 1:00 1:00 2:00"
  expect cards(tab)
    == ["Out at 0:00", "Out at 1:00, with look 3", "Out at 1:00, with look 2", "Out at 2:00"]
  tab.click("Undo")
  expect tab.is_visible("Undid the change to Green dress.")
  expect times(tab) == "0:00 1:00 2:00 3:00"
}

test "several joined looks in a row make one group, which can be parted in the middle" {
  set_time_limit(120s)
  tab = start()
  for look in ["Green dress", "Black coat"] { toggle(tab, look) }
  expect times(tab) == "0:00 1:00 1:00 1:00"
  expect cards(tab)[2] == "Out at 1:00, with looks 2 and 4"
  toggle(tab, "Green dress")
  expect times(tab) == "0:00 1:00 2:00 2:00"
}

test "joining the first look does nothing, until that look is moved" {
  set_time_limit(120s)
  tab = start()
  toggle(tab, "Red gown")
  expect cards(tab)[0] == "Out at 0:00"
  expect times(tab) == "0:00 1:00 2:00 3:00"
  tab.drag(css(".look b", text: "1. Red gown"), css(".look b", text: "4. Black coat"))
  expect tab.texts(css(".look b"))
    == ["1. Blue suit", "2. Green dress", "3. Black coat", "4. Red gown"]
  expect times(tab) == "0:00 1:00 2:00 2:00"
  expect cards(tab)[0] == "Out at 2:00, with look 3"
}

test "once the look before it is removed, a joined look goes out with the one that's there now" {
  set_time_limit(120s)
  tab = start()
  toggle(tab, "Green dress")
  click_through(tab, ["Edit Blue suit", "Remove"])
  expect tab.texts(css(".look b")) == ["1. Red gown", "2. Green dress", "3. Black coat"]
  expect times(tab) == "0:00 0:00 1:00"
}

test "joining asks nothing and keeps the verdicts, and the times follow the pace" {
  set_time_limit(120s)
  tab = start()
  for _ in 0..4 { say_that(tab, "Fits") }
  verdicts = tab.texts(css(".verdicts li"))
  toggle(tab, "Blue suit")
  expect tab.count(css("dialog")) == 0
  tab.click("Fitting room")
  expect verdicts.size == 4 and tab.texts(css(".verdicts li")) == verdicts
  expect tab.texts(css(".figures dd"))[..2] == ["4 of 4", "56 of 60"]
  expect times(tab) == "0:00 0:00 1:00 2:00"
  tab.click("Timing")
  tab.type("Seconds between looks", "30")
  tab.click("Save")
  expect times(tab) == "0:00 0:00 0:30 1:00"
}

test "a look stays joined through a reload, a file and a paste, and says so on a phone" {
  set_time_limit(120s)
  tab = start()
  toggle(tab, "Green dress")
  tab.reload()
  expect times(tab) == "0:00 1:00 1:00 2:00"

  text = save_to_file(tab)
  click_through(tab, ["Start an empty show", "Replace"])
  open_file(tab, text)
  expect times(tab) == "0:00 1:00 1:00 2:00"

  paste_rows(tab, "Running order", looks.replace("dress,176", "dress,177"))
  expect tab.is_visible("177 cm, 81–59–88")
  expect times(tab) == "0:00 1:00 1:00 2:00"

  tab.resize(390, 800)
  expect tab.is_visible("Out at 1:00, with look 3") and tab.is_visible("Out at 1:00, with look 2")
  expect not tab.overflows_horizontally(css("html"))
}

test "no look is joined in the sample" {
  expect sample_show().looks.all(look => not look.is_joined)
  tab = open_tab("/")
  tab.click("Running order")
  expect tab.texts(css(".going-out"))[39] == "Out at 13:00"
}

// The page wrote this before looks could be joined.
const older_save = [
  `{"show":{"title":"Test","limits":{"pace":60,"walk":40,"change":80,"sewing_minutes":300,`,
  `"tailors":2,"fittings":60},"models":[{"stet_version":2,"id":1,"name":"Ann","body":`,
  `{"height":178,"bust":83,"waist":61,"hips":90},"whereabouts":"here"},{"stet_version":2,"id":2,`,
  `"name":"Bea","body":{"height":180,"bust":85,"waist":63,"hips":92},"whereabouts":"here"}],`,
  `"looks":[{"id":3,"name":"Red gown","cut_for":{"height":178,"bust":83,"waist":61,"hips":90},`,
  `"shape":"gown","color":"red","extra_seconds":0},{"id":4,"name":"Blue suit","cut_for":`,
  `{"height":180,"bust":85,"waist":63,"hips":92},"shape":"suit","color":"blue","extra_seconds":0},`,
  `{"id":5,"name":"Green dress","cut_for":{"height":178,"bust":83,"waist":61,"hips":90},`,
  `"shape":"dress","color":"green","extra_seconds":0}],"verdicts":[[{"look":3,"model":1},"fits"]],`,
  `"former_models":[],"former_looks":[],"last_id":5},"proposals":[{"pairing":{"look":3,"model":1}},`,
  `{"pairing":{"look":4,"model":2}},{"pairing":{"look":5,"model":1}}],"is_sample":false,`,
  `"opening":0}`,
].join("")

test "no look is joined in an older save or file" {
  tab = open_save(older_save, is_file: each(false, true))
  expect tab.texts(css(".wearer")) == ["Ann", "Bea?", "Ann?"]
  expect times(tab) == "0:00 1:00 2:00"
  tab.click("Edit Red gown")
  expect not tab.is_checked(checkbox)
}

test "a new look is only joined if its own form says so" {
  tab = start_slow_show(["Ann"], ["Red gown"])
  for (name, is_joined) in [("Cape", true), ("Coat", false)] {
    click_through(tab, ["Running order", "Add a look"])
    fill_in(tab, name, [178, 83, 61, 90])
    if is_joined { tab.click(checkbox) }
    tab.click("Save")
  }

  expect times(tab) == "0:00 0:00 1:00"
  click_through(tab, ["Edit Cape", "Remove"])
  paste_rows(tab, "Running order", "Cape,178,83,61,90")
  expect times(tab) == "0:00 1:00 2:00"
}

test "a model keeps both yeses, but only one look, while a group leaves her no time to change" {
  tab = start_slow_show(["Ann"], ["Red gown", "Blue suit", "Green dress"])
  for _ in 0..2 { say_that(tab, "Fits") }
  toggle(tab, "Blue suit")
  tab.click("Fitting room")
  expect tab.texts(css(".wearer")) == ["Ann", "Nobody", "Nobody"]
  expect tab.texts(css(".verdicts small"))
    == ["Green dress: too close to her look 1", "Red gown: cast"]
  toggle(tab, "Blue suit")
  tab.click("Fitting room")
  expect tab.texts(css(".wearer")) == ["Ann", "Nobody", "Ann"]
}

test "a form that's open doesn't part a look that another tab has joined" {
  set_time_limit(120s)
  tab = start_slow_show(["Ann"], ["Red gown", "Blue suit"])
  click_through(tab, ["Running order", "Edit Blue suit"])
  toggle(open_tab("/"), "Blue suit")
  tab.click("Save")
  expect times(tab) == "0:00 0:00"
}
