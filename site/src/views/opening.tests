// Opens the page on a show of the test's own.
import json
import test_tabs { BrowserTab, css, open_tab, wait }
import ../evening { Saved }
import ../rules/fixtures { planned }
import ../rules/limits { Limits }
import ../rules/show { Show, Verdict }

pub fn open_show(show: Show) -> BrowserTab {
  tab = open_tab("/")
  tab.store(:unsent, "evening", json.encode(Saved.of(planned(show))))
  tab.reload()
  tab
}

table sizes_of(name: Str) -> Str {
  "Bea" or "Blue suit" => "180,85,63,92"
  "Cleo"               => "176,81,59,88"
  "Dora"               => "186,95,74,102"
  else                 => "178,83,61,90"
}

pub fn paste(tab: BrowserTab, screen: Str, names: [Str]) {
  paste_rows(tab, screen, names.map(name => "{name},{sizes_of(name)}").join("\n"))
}

// Each model has a name, and what's in her cell of the Call column.
pub fn paste_with_calls(tab: BrowserTab, models: [(Str, Str)]) {
  rows = models.map(((name, call)) => "{name},{sizes_of(name)},{call}")
  paste_rows(tab, "Models", "Name,Height,Bust,Waist,Hips,Call\n{rows.join("\n")}")
}

pub fn paste_rows(tab: BrowserTab, screen: Str, rows: Str) {
  click_through(tab, [screen, "Paste from a spreadsheet"])
  tab.type("Rows", rows)
  tab.click("Add rows")
}

// Starts an empty show as a stylist would, and ends in the fitting room.
pub fn start_show(models: [Str], looks: [Str]) -> BrowserTab {
  tab = open_tab("/")
  tab.click("Start your own show")
  paste(tab, "Models", models)
  paste(tab, "Running order", looks)
  tab.click("Fitting room")
  tab
}

// The same, with a minute between looks, so that a model can wear every other one.
pub fn start_slow_show(models: [Str], looks: [Str]) -> BrowserTab {
  var show = Show("Test")
  show.limits = Limits { pace: 60, walk: 40, change: 80 }
  tab = open_show(show)
  paste(tab, "Models", models)
  paste(tab, "Running order", looks)
  tab.click("Fitting room")
  tab
}

pub fn open_file(tab: BrowserTab, text: Str) {
  tab.add_file("show.json", "application/json", text.bytes)
  tab.click("File")
  tab.type("Open a file", "show.json")
}

pub fn click_through(tab: BrowserTab, targets: [Str]) {
  for target in targets { tab.click(target) }
}

// Gives a verdict, and waits for the next model to dress.
pub fn say_that(tab: BrowserTab, answer: Str) {
  tab.click(answer)
  wait(1s)
}

pub fn give(tab: BrowserTab, verdict: Verdict) {
  match verdict {
    :fits => say_that(tab, "Fits")
    :no => say_that(tab, css(".answers .no"))
    :alter(alteration) => {
      tab.click("Fits with alteration")
      tab.type("What to sew", alteration.work)
      tab.type("Minutes of work", "{alteration.minutes}")
      say_that(tab, "Save alteration")
    }
  }
}

pub fn fill_in(tab: BrowserTab, name: Str, sizes: [Int]) {
  tab.type("Name", name)
  for index, field in ["Height", "Bust", "Waist", "Hips"] {
    tab.type("{field}, cm", "{sizes[index]}")
  }
}
