// What the page tests share: ways to open the page, to work its controls, and to read it back.
import json
import test_tabs { BrowserTab, becomes_true, css, open_tab, wait }
import ../rules/fixtures { planned }
import ../rules/limits { Limits }
import ../rules/show { Show, Verdict }
import ../saves { Saved }

// Opens the page on a text that the browser has stored, or that comes in a file.
pub fn open_save(text: Str, is_file: Bool = false) -> BrowserTab {
  tab = open_tab("/")
  if is_file { open_file(tab, text) } else { tab.store(:unsent, "evening", text) }
  tab.reload()
  tab
}

pub fn open_show(show: Show) -> BrowserTab { open_save(json.encode(Saved.of(planned(show)))) }

// Starts an empty show as a stylist would, and ends in the fitting room.
pub fn start_show(models: [Str], looks: [Str]) -> BrowserTab {
  tab = open_tab("/")
  tab.click("Start your own show")
  paste_show(tab, models, looks)
  tab
}

// This show has a minute between looks, so that a model can wear every other one.
pub fn start_slow_show(models: [Str], looks: [Str]) -> BrowserTab {
  var show = Show("Test")
  show.limits = Limits { pace: 60, walk: 40, change: 80 }
  tab = open_show(show)
  paste_show(tab, models, looks)
  tab
}

fn paste_show(tab: BrowserTab, models: [Str], looks: [Str]) {
  paste(tab, "Models", models)
  paste(tab, "Running order", looks)
  tab.click("Fitting room")
}

table sizes_of(name: Str) -> Str {
  "Bea" or "Blue suit" => "180,85,63,92"
  "Cleo"               => "176,81,59,88"
  "Dora"               => "186,95,74,102"
  else                 => "178,83,61,90"
}

pub fn paste(tab: BrowserTab, screen: Str, names: [Str]) {
  paste_rows(tab, screen, names.map(name => "{name},{sizes_of(name)}").join("\n"))
}

// Each model has a name, and what's in her cell of the Call column.
pub fn paste_with_calls(tab: BrowserTab, models: [(Str, Str)]) {
  rows = models.map(((name, call)) => "{name},{sizes_of(name)},{call}")
  paste_rows(tab, "Models", "Name,Height,Bust,Waist,Hips,Call\n{rows.join("\n")}")
}

pub fn paste_rows(tab: BrowserTab, screen: Str, rows: Str) {
  click_through(tab, [screen, "Paste from a spreadsheet"])
  tab.type("Rows", rows)
  tab.click("Add rows")
}

pub fn click_through(tab: BrowserTab, targets: [Str]) {
  for target in targets { tab.click(target) }
}

pub fn enter(tab: BrowserTab, field: Str, text: Str) {
  tab.type(field, text)
  tab.press("enter")
}

pub fn fill_in(tab: BrowserTab, name: Str, sizes: [Int]) {
  tab.type("Name", name)
  for index, field in ["Height", "Bust", "Waist", "Hips"] {
    tab.type("{field}, cm", "{sizes[index]}")
  }
}

// Gives a verdict, and waits for the next model to dress.
pub fn say_that(tab: BrowserTab, answer: Str) {
  tab.click(answer)
  wait(1s)
}

pub fn give(tab: BrowserTab, verdict: Verdict) {
  match verdict {
    :fits => say_that(tab, "Fits")
    :no => say_that(tab, css(".answers .no"))
    :alter(alteration) => {
      tab.click("Fits with alteration")
      tab.type("What to sew", alteration.work)
      tab.type("Minutes of work", "{alteration.minutes}")
      say_that(tab, "Save alteration")
    }
  }
}

pub fn open_file(tab: BrowserTab, text: Str) {
  tab.add_file("show.json", "application/json", text.bytes)
  tab.click("File")
  tab.type("Open a file", "show.json")
}

// Returns the file's text, and leaves the File dialog open.
pub fn save_to_file(tab: BrowserTab) -> Text {
  tab.click("File")
  download(tab, "Save to a file")
}

// Presses a button, and waits for its file.
pub fn download(tab: BrowserTab, target: Str) -> Text {
  earlier = tab.downloads().size
  tab.click(target)
  expect becomes_true(10s, () => tab.downloads().size == earlier + 1)
  tab.downloads()[earlier].text()
}

// The card's heading, if there's a card.
pub fn card(tab: BrowserTab) -> List<Text> { tab.texts(css(".fitting h2")) }

// Goes to the fitting room, and reads the name under each look of the lineup.
pub fn wearers(tab: BrowserTab) -> List<Text> {
  tab.click("Fitting room")
  tab.texts(css(".wearer"))
}
