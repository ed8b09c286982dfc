// Pasting a sheet that begins with its headings.
import test_tabs { BrowserTab, css }
import ../rules/fixtures { small_show }
import ../rules/show { Show }
import ./helpers { open_show, paste, paste_rows, say_that }

with test_tabs

fn paste_looks(tab: BrowserTab, first: Str, second: Str) {
  paste_rows(tab, "Running order", "No.,Name,Height,Bust,Waist,Hips\n1,{first}\n2,{second}")
}

test "looks are known by their names and not their numbers, so swapping them changes no wearer" {
  set_time_limit(120s)
  (gown, coat) = ("Red gown,178,83,61,90", "Black coat,186,95,74,102")
  tab = open_show(Show("Test"))
  paste(tab, "Models", ["Ann", "Dora"])
  paste_looks(tab, gown, coat)
  tab.click("Fitting room")
  for _ in 0..2 { say_that(tab, "Fits") }
  paste_looks(tab, coat, gown)
  expect tab.texts(css(".look :is(b, small)"))
    == ["1. Red gown", "178 cm, 83–61–90", "2. Black coat", "186 cm, 95–74–102"]
  tab.click("Fitting room")
  expect tab.texts(css(".wearer")) == ["Ann", "Dora"]
}

test "a sheet that can't be read for sure is refused, says what to head a column, and changes nothing" {
  (sheet, heading) = each(
    ("Name,Height,Bust,Waist to floor,Natural waist,Hips\nRed gown,178,83,112,61,90", "“Waist”"),
    ("Look,Height,Bust,Waist,Hips\nL0,190,83,61,90\n3,178,83,61,90", "“Name”"),
  )
  tab = open_show(small_show(1, 1))
  saved = tab.stored(:unsent, "evening")
  paste_rows(tab, "Running order", sheet)
  expect tab.has_text(css("dialog [role=alert]"), heading)
  expect tab.is_visible("1 look") and tab.stored(:unsent, "evening") == saved
}
