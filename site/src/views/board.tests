import test_tabs { css }
import ../rules/fixtures { hem, join, pair, redesign, small_show }
import ./helpers { open_show }

with test_tabs

test "a model's card has her looks in order, with the time for each change" {
  var show = small_show(9, 1)
  redesign(edit show, 8, it => it.extra_seconds = 45)
  show.record(pair(3, 0), hem(20))
  show.record(pair(0, 0), :fits)
  for look in [6, 7] { show.record(pair(look, 0), :no) }
  show.limits.walk = 15
  tab = open_show(show)
  tab.click("Dressing board")
  expect tab.texts(css(".hanger b")) == ["1. L0", "4. L3", "9. L8"]
  expect tab.texts(css(".hanger :is(small, .badge)"))
    == ["Out at 0:00", "Out at 1:30", "To sew: Hem", "Out at 4:00", "Not tried on yet"]
  expect tab.texts(css(".change"))
    == ["Quick change: has 1:15, needs 1:00", "Change: has 2:15, needs 1:45"]
  expect tab.is_visible("Nobody wears looks 2, 3, 5, 6, 7 and 8.")
  expect tab.attribute(css(".timeline"), "viewBox") == "0 0 255 10"
  expect tab.attribute(css(".changing.quick"), "x") == "15"
  expect tab.attribute(css(".changing.quick"), "width") == "60"
  expect tab.attribute(css(".walking.untried"), "x") == "240"
}

test "a card names the rest of each look's group, and its changes and timeline allow for groups" {
  var show = small_show(8, 1)
  join(edit show, [0, 2, 3, 7])
  for look in [2, 6] { show.record(pair(look, 0), :fits) }
  tab = open_show(show)
  tab.click("Dressing board")
  expect tab.texts(css(".hanger b")) == ["3. L2", "7. L6"]
  expect tab.texts(css(".hanger small"))
    == ["Out at 0:30, with looks 2 and 4", "Out at 2:00, with look 8"]
  expect tab.texts(css(".change")) == ["Quick change: has 1:00, needs 1:00"]
  expect tab.attribute(css(".timeline"), "viewBox") == "0 0 150 10"
  expect tab.attribute(css(".changing"), "x") == "60"
  expect tab.attribute(css(".walking:last-child"), "x") == "120"
}

test "a change that spans a group has that much less time" {
  var show = small_show(6, 1)
  join(edit show, [2])
  for look in [0, 5] { show.record(pair(look, 0), :fits) }
  tab = open_show(show)
  tab.click("Dressing board")
  expect tab.texts(css(".hanger small")) == ["Out at 0:00", "Out at 2:00"]
  expect tab.texts(css(".change")) == ["Change: has 1:30, needs 1:00"]
}

test "a model with no look is named, and the verdict keys do nothing here" {
  tab = open_show(small_show(1, 2))
  tab.click("Dressing board")
  tab.press("f")
  expect tab.is_visible("Not walking: M1.") and tab.is_visible("Not tried on yet")
}
