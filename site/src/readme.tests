// The example in README.md, step by step.
import test_tabs { css, open_tab }
import ./views/helpers { card, click_through, paste_rows, say_that, wearers }

with test_tabs

const models = """
  Ann,178,83,61,90
  Bea,180,85,63,92
  Cleo,181,86,64,93
  """

const looks = """
  Red gown,178,83,61,90
  Blue suit,180,85,63,92
  Green dress,178,83,61,90
  """

test "README.md's evening runs as shown, from the pasted rows to the dressing board" {
  set_time_limit(120s)
  tab = open_tab("/")
  click_through(tab, ["Start your own show", "Timing"])
  tab.type("Seconds between looks", "120")
  tab.click("Save")
  paste_rows(tab, "Models", models)
  paste_rows(tab, "Running order", looks)
  expect wearers(tab) == ["Ann?", "Bea?", "Ann?"]

  expect card(tab) == ["Ann tries look 1"]
  say_that(tab, "Fits")
  expect wearers(tab) == ["Ann", "Bea?", "Ann?"]

  expect card(tab) == ["Ann tries look 3"]
  say_that(tab, "Fits")
  expect wearers(tab) == ["Ann", "Bea?", "Ann"]

  expect card(tab) == ["Bea tries look 2"]
  say_that(tab, "No")
  expect wearers(tab) == ["Ann", "Cleo?", "Ann"]

  expect card(tab) == ["Cleo tries look 2"]
  tab.click("Fits with alteration")
  tab.type("What to sew", "Take in the waist")
  say_that(tab, "Save alteration")
  expect wearers(tab) == ["Ann", "Cleo", "Ann"] and tab.is_visible("The cast is complete.")

  tab.click("See the dressing board")
  expect tab.texts(css(".rail :is(h3, b, small, .change)")) == [
    "Ann",
    "1. Red gown",
    "Out at 0:00",
    "Quick change: has 3:10, needs 3:00",
    "3. Green dress",
    "Out at 4:00",
    "Cleo",
    "2. Blue suit",
    "Out at 2:00",
    "To sew: Take in the waist",
  ]
  expect tab.is_visible("Not walking: Bea.")
  tab.click("Sewing list")
  expect tab.texts(css(".bench small")) == ["30 min, ready in 30 min"]
}
