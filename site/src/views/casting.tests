import test_tabs { css }
import ../rules/fixtures { pair, small_show }
import ./helpers { open_show, say_that }

with test_tabs

test "a look that fits isn't cast on a model who has no time to change into it" {
  var show = small_show(2, 3)
  show.record(pair(0, 0), :fits)
  show.record(pair(1, 1), :no)
  tab = open_show(show)
  tab.click("Look 2, L1. Penciled in: M2?")
  expect tab.texts(css(".candidate small"))
    == ["Penciled in", "Too close to her look 1", "Ruled out"]
  expect not tab.is_visible("Try look 2 on M1")
  tab.click("Try look 2 on M0")
  expect tab.texts(css(".why"))
    == ["This fitting goes ahead of the queue. To wear it, she'd have to give up look 1."]
  say_that(tab, "Fits")
  expect tab.texts(css(".wearer")) == ["M0", "M2?"]
  expect tab.texts(css(".news")) == ["Look 2 on M0: too close to her look 1."]
}

test "reserving a look for another model pencils her in, but doesn't cast her" {
  var show = small_show(1, 2)
  show.record(pair(0, 0), :fits)
  tab = open_show(show)
  tab.click(css(".figure"))
  tab.type("Reserved for", "M1")
  expect tab.texts(css(".candidate small")) == ["Penciled in", "Kept for M1"]
  expect tab.texts(css(".wearer")) == ["M1?"]
  tab.type("Reserved for", "Whoever it fits")
  expect tab.texts(css(".wearer")) == ["M0"]
}
