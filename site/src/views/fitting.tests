import test_tabs { BrowserTab, css, open_tab, wait }
import ../rules/fixtures { remeasure, small_show }
import ./helpers {
  card, click_through, open_file, open_show, paste, save_to_file, say_that, start_show,
}

with test_tabs

test "a yes casts the look, a no reshuffles the rest, and both outlast a reload" {
  tab = open_show(small_show(3, 3))
  expect card(tab) == ["M0 tries look 1"]
  expect tab.texts(css(".why"))
    == ["She has time to change into it. After her, it has a fair chance on 2 other free models."]
  say_that(tab, "Fits")
  expect tab.texts(css(".wearer")) == ["M0", "M1?", "M2?"]
  say_that(tab, "No")
  tab.reload()
  expect tab.texts(css(".wearer")) == ["M0", "M2?", "M1?"]
  expect card(tab) == ["M1 tries look 3"]
}

test "the card says when a fit is a long shot, and the lineup marks its look" {
  var show = small_show(2, 1)
  remeasure(edit show, 0, it => it.waist = 75)
  tab = open_show(show)
  expect tab.texts(css(".fitting .outlook")) == ["Long shot"]
  expect tab.texts(css(".on-now b")) == ["1"]
}

test "a double click doesn't pass the next look untried" {
  tab = open_show(small_show(3, 3))
  tab.double_click("Fits")
  wait(2s)
  expect tab.texts(css(".wearer")) == ["M0", "M1?", "M2?"]
}

test "the tape compares the look with the model, and drafts the alteration" {
  var show = small_show(1, 1)
  remeasure(edit show, 0, it => it = wardrobe.Measurements {
    height: 174,
    bust: 82,
    waist: 64,
    hips: 88,
  })

  tab = open_show(show)
  expect tab.texts(css(".tape .muted")) == ["178 on 174", "82 on 82", "61 on 64", "89 on 88"]
  expect tab.texts(css(".ease")) == ["4 cm long", "exact", "3 cm tight", "1 cm loose"]
  tab.click("Fits with alteration")
  expect tab.value("What to sew") == "Take up the hem 4 cm, let out the waist 3 cm"
  expect tab.value("Minutes of work") == "60"
  tab.click("Save alteration")
  expect tab.texts(css(".wearer")) == ["M0"]
}

test "an alteration that's half filled in or canceled records nothing" {
  set_time_limit(120s)
  tab = open_show(small_show(1, 1))
  tab.click("Fits with alteration")
  tab.type("Minutes of work", each("", "0", "soon"))
  tab.click("Save alteration")
  tab.click("Cancel")
  expect tab.texts(css(".wearer")) == ["M0?"]
}

test "an alteration that takes too long gets a warning, and doesn't cast its look" {
  tab = open_show(small_show(1, 2))
  tab.click("Fits with alteration")
  tab.type("Minutes of work", "60")
  expect tab.count(css("dialog .alert")) == 0
  tab.type("Minutes of work", "61")
  expect tab.has_text(css("dialog .alert"), "can't fit this into the hours left")
  tab.click("Save alteration")
  expect tab.texts(css(".wearer")) == ["M1?"]
}

// Once Cleo has come, the queue would rather have Bea try look 2.
fn with_ann_dressing() -> BrowserTab {
  tab = start_show(["Ann", "Bea"], ["Red gown", "Blue suit"])
  expect card(tab) == ["Ann tries look 1"]
  paste(tab, "Models", ["Cleo"])
  tab.click("Fitting room")
  tab
}

test "the card keeps its fitting through an edit and a reload, and the answer goes to it" {
  set_time_limit(120s)
  tab = with_ann_dressing()
  expect card(tab) == ["Ann tries look 1"]
  expect tab.texts(css(".up-next li div"))[0] == "Bea 2. Blue suit"
  tab.reload()
  expect card(tab) == ["Ann tries look 1"]
  tab.press("f")
  expect tab.texts(css(".wearer")) == ["Ann", "Bea?"]
}

test "a new tab opens on the fitting that's under way, and then each keeps its own" {
  set_time_limit(120s)
  first = with_ann_dressing()
  second = open_tab("/")
  expect card(second) == ["Ann tries look 1"]
  click_through(second, [css(".lineup li:last-child .figure"), "Try look 2 on Cleo"])
  for tab in [first, second] { tab.reload() }
  expect card(first) == ["Ann tries look 1"] and card(second) == ["Cleo tries look 2"]
  say_that(second, "No")
  expect card(first) == ["Ann tries look 1"]
}

test "undoing, redoing and opening a show ask the queue afresh" {
  set_time_limit(120s)
  tab = with_ann_dressing()
  tab.press("ctrl+z")
  expect card(tab) == ["Ann tries look 1"]
  tab.click("Redo")
  expect card(tab) == ["Bea tries look 2"]

  tab.click("Try now: look 1 on Ann")
  text = save_to_file(tab)
  other = open_tab("/")
  open_file(other, text)
  other.click("Replace")
  expect card(tab) == ["Bea tries look 2"] and card(other) == ["Bea tries look 2"]
}

test "a fitting isn't kept until the card has shown it, or once it has been called off" {
  set_time_limit(120s)
  tab = open_tab("/")
  tab.click("Start your own show")
  paste(tab, "Running order", ["Red gown", "Blue suit"])
  for name in ["Ann", "Bea", "Cleo"] { paste(tab, "Models", [name]) }
  click_through(tab, ["Fitting room", "Try now: look 1 on Ann"])
  click_through(tab, ["Models", "Ann is expected", "Ann is here", "Fitting room"])
  expect card(tab) == ["Bea tries look 2"]
}

test "the card says why a fitting is for a look with no wearer, and what its model would give up" {
  tab = start_show(["Ann", "Bea"], ["Red gown", "Blue suit"])
  for answer in ["Fits", "No"] { say_that(tab, answer) }
  expect card(tab) == ["Bea tries look 1"]
  expect tab.texts(css(".why"))
    == ["This look is cast, but a second wearer could make room for look 2."]
  tab.click("Try now: look 2 on Ann")
  expect tab.texts(css(".why"))
    == ["Nobody who's free is left to try this look. To wear it, she'd have to give up look 1."]
  say_that(tab, "Fits")
  expect tab.texts(css(".news"))
    == ["Look 2 on Ann: cast. Look 1 is now penciled in for Bea. Look 2 is now cast on Ann."]
}
