import test_tabs { css, wait }
import ../rules/fixtures { remeasure, small_show }
import ./opening { open_show, say_that }

with test_tabs

test "a yes casts the look, a no reshuffles the rest, and both outlast a reload" {
  tab = open_show(small_show(3, 3))
  expect tab.texts(css(".fitting h2")) == ["M0 tries look 1"]
  expect tab.texts(css(".why"))
    == ["She has time to change into it. After her, it has a fair chance on 2 other free models."]
  say_that(tab, "Fits")
  expect tab.texts(css(".wearer")) == ["M0", "M1?", "M2?"]
  say_that(tab, "No")
  tab.reload()
  expect tab.texts(css(".wearer")) == ["M0", "M2?", "M1?"]
  expect tab.texts(css(".fitting h2")) == ["M2 tries look 2"]
}

test "the card says when a fit is a long shot, and the lineup marks its look" {
  var show = small_show(2, 1)
  remeasure(edit show, 0, it => it.waist = 75)
  tab = open_show(show)
  expect tab.texts(css(".fitting .outlook")) == ["Long shot"]
  expect tab.texts(css(".on-now b")) == ["1"]
}

test "a double click doesn't pass the next look untried" {
  tab = open_show(small_show(3, 3))
  tab.double_click("Fits")
  wait(2s)
  expect tab.texts(css(".wearer")) == ["M0", "M1?", "M2?"]
}

test "the tape compares the look with the model, and drafts the alteration" {
  var show = small_show(1, 1)
  remeasure(edit show, 0, it => it = wardrobe.Measurements {
    height: 174,
    bust: 82,
    waist: 64,
    hips: 88,
  })

  tab = open_show(show)
  expect tab.texts(css(".tape .muted")) == ["178 on 174", "82 on 82", "61 on 64", "89 on 88"]
  expect tab.texts(css(".ease")) == ["4 cm long", "exact", "3 cm tight", "1 cm loose"]
  tab.click("Fits with alteration")
  expect tab.value("What to sew") == "Take up the hem 4 cm, let out the waist 3 cm"
  expect tab.value("Minutes of work") == "60"
  tab.click("Save alteration")
  expect tab.texts(css(".wearer")) == ["M0"]
}

test "an alteration that's half filled in or canceled records nothing" {
  set_time_limit(120s)
  tab = open_show(small_show(1, 1))
  tab.click("Fits with alteration")
  tab.type("Minutes of work", each("", "0", "soon"))
  tab.click("Save alteration")
  tab.click("Cancel")
  expect tab.texts(css(".wearer")) == ["M0?"]
}

test "an alteration that takes too long gets a warning, and doesn't cast its look" {
  tab = open_show(small_show(1, 2))
  tab.click("Fits with alteration")
  tab.type("Minutes of work", "60")
  expect tab.count(css("dialog .alert")) == 0
  tab.type("Minutes of work", "61")
  expect tab.has_text(css("dialog .alert"), "can't fit this into the hours left")
  tab.click("Save alteration")
  expect tab.texts(css(".wearer")) == ["M1?"]
}
