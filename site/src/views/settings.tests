import test_tabs { css }
import ../rules/fixtures { join, pair, small_show }
import ./helpers { open_show }

with test_tabs

test "a longer changing time takes away a look that's now too close, once it's saved" {
  var show = small_show(4, 3)
  for look in 0..4 { show.record(pair(look, look % 3), :fits) }
  tab = open_show(show)
  tab.click("Timing")
  tab.type("Seconds to change", "")
  tab.click("Save")
  tab.type("Seconds to change", "61")
  expect tab.texts(css("dialog .alert")) == [
    "A model who opens the show can't be back before look 5. This running order needs at least 4 models.",
  ]
  expect tab.texts(css(".wearer")) == ["M0", "M1", "M2", "M0"]
  tab.click("Save")
  expect tab.texts(css(".wearer")) == ["M0", "M1", "M2", "Nobody"]
  expect tab.has_text(css(".room .alert"), "needs at least 4 models. You have 3.")
}

test "the look that an opening model can be back for, and the models needed, allow for groups" {
  var show = small_show(6, 3)
  join(edit show, [1, 5])
  tab = open_show(show)
  expect tab.has_text(css(".room .alert"), "needs at least 4 models. You have 3.")
  tab.click("Timing")
  expect tab.texts(css("dialog .alert")) == [
    "A model who opens the show can't be back before look 5. This running order needs at least 4 models.",
  ]
  tab.type("Seconds to change", "61")
  expect tab.texts(css("dialog .alert")) == [
    "A model who opens the show can't be back before look 7. This running order needs at least 6 models.",
  ]
}
