// Names that differ only in what can't be seen.
import test_tabs { BrowserTab, css }
import ./helpers {
  card, click_through, enter, fill_in, open_save, paste, paste_rows, say_that, start_show, wearers,
}

with test_tabs

// A name is kept as it was given, so this leaves out what doesn't show.
fn as_seen(names: [Text]) -> List<Text> {
  names.map(it => it.replace("\u{ad}", "").replace("\u{200b}", ""))
}

fn verdicts(tab: BrowserTab) -> List<Text> { tab.texts(css(".verdicts :is(.pairing, .badge)")) }

// She's ruled out of look 1, and cast in look 2.
fn after_two_answers(name: Str) -> BrowserTab {
  tab = start_show([name], ["Red gown", "Blue suit"])
  for answer in ["No", "Fits"] { say_that(tab, answer) }
  tab
}

test "a model or a look that's pasted again with other spaces is the same one" {
  set_time_limit(120s)
  tab = after_two_answers(each("Awa  Diallo", "Awa\u{a0}Diallo", "Awa\u{200b} Diallo"))
  paste_rows(tab, "Models", "Awa Diallo,179,83,61,90")
  expect tab.is_visible("1 model") and tab.texts(css("tbody td"))[1] == "179"
  paste_rows(tab, "Running order", "Red  gown,179,83,61,90")
  expect tab.is_visible("2 looks")
  expect as_seen(wearers(tab)) == ["Nobody", "Awa"]
  expect tab.is_visible("No fitting is left for look 1.")
  expect tab.texts(css(".verdicts .badge")) == ["Fits", "No"]

  paste(tab, "Models", ["AwaDiallo"])
  expect tab.is_visible("2 models")
}

test "a model who's typed in again with other spaces gets her no back" {
  tab = after_two_answers("Awa  Diallo")
  click_through(tab, ["Models", "Edit Awa Diallo", "Remove", "Add a model"])
  fill_in(tab, "Awa Diallo", [178, 83, 61, 90])
  tab.click("Save")
  expect wearers(tab) == ["Nobody", "Awa?"] and verdicts(tab)[2..] == ["Look 1 on Awa Diallo", "No"]
}

test "a paste that has both spellings is refused, and the form takes neither a twin nor a blank" {
  tab = start_show(["Ann Lee"], ["Red gown"])
  saved = tab.stored(:unsent, "evening")
  paste(tab, "Models", ["Awa  Diallo", "Awa Diallo"])
  expect tab.has_text(css("dialog [role=alert]"), "Awa Diallo comes twice.")
  click_through(tab, ["Cancel", "Add a model"])
  for name in ["Ann\u{ad}\u{a0}Lee", "\u{200b}"] {
    fill_in(tab, name, [178, 83, 61, 90])
    expect tab.is_disabled("Save")
  }

  expect tab.stored(:unsent, "evening") == saved
}

test "the lineup gives whole names to two whose first names read alike" {
  tab = start_show(["Awa\u{ad} Diallo", "Awa Diop"], ["Red gown", "Green dress"])
  expect as_seen(wearers(tab)) == ["Awa Diallo?", "Awa Diop?"]
}

// The page wrote this when two spaces made another name. The first of her is ruled out of look 1,
// which is penciled in for the second.
const with_twins = [
  `{"show":{"title":"Tomorrow's show","limits":{"pace":20,"walk":50,"change":180,`,
  `"sewing_minutes":300,"tailors":2,"fittings":60},"models":[{"stet_version":2,"id":1,`,
  `"name":"Awa  Diallo","body":{"height":178,"bust":83,"waist":61,"hips":90},`,
  `"whereabouts":"here"},{"stet_version":2,"id":4,"name":"Awa Diallo","body":{"height":178,`,
  `"bust":83,"waist":61,"hips":90},"whereabouts":"here"}],"looks":[{"id":2,"name":"Red gown",`,
  `"cut_for":{"height":178,"bust":83,"waist":61,"hips":90},"shape":"gown","color":"red",`,
  `"extra_seconds":0,"is_joined":false},{"id":3,"name":"Blue suit","cut_for":{"height":180,`,
  `"bust":85,"waist":63,"hips":92},"shape":"suit","color":"blue","extra_seconds":0,`,
  `"is_joined":false}],"verdicts":[[{"look":2,"model":1},"no"],[{"look":3,"model":1},"fits"]],`,
  `"former_models":[],"former_looks":[],"last_id":4},"proposals":[{"pairing":{"look":2,`,
  `"model":4}},{"pairing":{"look":3,"model":1}}],"is_sample":false,"opening":1}`,
].join("")

fn edit_row(tab: BrowserTab, row: Int) {
  click_through(tab, ["Models", css("tbody tr:nth-child({row}) [aria-label^=Edit]")])
}

test "a save with twins opens with both and their verdicts, and warns until one is gone" {
  set_time_limit(120s)
  tab = open_save(with_twins, is_file: each(false, true))
  expect verdicts(tab) == ["Look 2 on Awa Diallo", "Fits", "Look 1 on Awa Diallo", "No"]
  expect tab.has_text(css(".twins"), "2 models are named Awa Diallo.")
  tab.click("Models")
  expect tab.is_visible("2 models") and tab.count(css(".twins")) == 1
  edit_row(tab, 2)
  if each(false, true) {
    tab.click("Remove")
  } else {
    tab.type("Name", "Awa Diop")
    tab.click("Save")
  }

  expect tab.count(css(".twins")) == 0
}

test "a save with twin looks warns of them by name" {
  tab = open_save(with_twins.replace("Awa  Diallo", "Ann").replace("Blue suit", "Red\u{a0}gown"))
  expect tab.texts(css(".twins")).size == 1
  expect tab.has_text(css(".twins"), "2 looks are named Red gown.")
}

test "a no on one twin rules the other out too, and still does once the first is removed" {
  set_time_limit(120s)
  tab = open_save(with_twins, is_file: each(false, true))
  expect wearers(tab) == ["Nobody", "Awa Diallo"] and tab.count(css(".fitting")) == 0
  edit_row(tab, 1)
  tab.click("Remove")
  expect wearers(tab) == ["Nobody", "Awa?"]
  tab.click(css(".lineup li:first-child .figure"))
  expect tab.texts(css(".candidate small")) == ["Ruled out"]
  expect tab.is_disabled("Try look 1 on Awa Diallo")
  click_through(tab, [
    "Close",
    "Undo look 1 on Awa Diallo (removed)",
    css(".lineup li:first-child .figure"),
  ])
  expect not tab.is_disabled("Try look 1 on Awa Diallo")
}

test "a twin's own yes counts until the one with the no is removed, and she can be respelled" {
  set_time_limit(120s)
  tab = open_save(with_twins.replace(`"fits"]`, `"fits"],[{"look":2,"model":4},"fits"]`))
  expect wearers(tab) == ["Awa Diallo", "Awa Diallo"]
  edit_row(tab, 1)
  tab.click("Remove")
  expect wearers(tab) == ["Nobody", "Awa?"]

  edit_row(tab, 1)
  tab.type("Name", "Awa DIALLO")
  click_through(tab, ["Save", "Correction"])
  expect tab.is_visible("Edit Awa DIALLO") and wearers(tab) == ["Nobody", "Awa?"]
  tab.click("Undo look 1 on Awa Diallo (removed)")
  expect wearers(tab) == ["Awa", "Nobody"]
}

// It has only the red gown, and only the first twin has a verdict, which is a no.
const with_one_look = [
  `{"show":{"title":"Tomorrow's show","models":[{"stet_version":2,"id":1,"name":"Awa  Diallo",`,
  `"body":{"height":178,"bust":83,"waist":61,"hips":90}},{"stet_version":2,"id":3,`,
  `"name":"Awa Diallo","body":{"height":178,"bust":83,"waist":61,"hips":90}}],"looks":[{"id":2,`,
  `"name":"Red gown","cut_for":{"height":178,"bust":83,"waist":61,"hips":90}}],`,
  `"verdicts":[[{"look":2,"model":1},"no"]],"last_id":3},`,
  `"proposals":[{"pairing":{"look":2,"model":3}}]}`,
].join("")

test "a removed twin's no stays under the old name if the other is then renamed" {
  tab = open_save(with_one_look)
  edit_row(tab, 1)
  tab.click("Remove")
  expect wearers(tab) == ["Nobody"]
  edit_row(tab, 1)
  enter(tab, "Name", "Awa Diop")
  expect tab.count(css("dialog")) == 0
  tab.click("Fitting room")
  expect card(tab) == ["Awa Diop tries look 1"]
  expect verdicts(tab) == ["Look 1 on Awa Diallo (removed)", "No"]
}
