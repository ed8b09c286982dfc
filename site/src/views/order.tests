import test_tabs { css }
import ../rules/fixtures { join, pair, small_show }
import ./helpers { click_through, fill_in, open_show, paste_rows, start_show }

with test_tabs

test "moving a model's two looks together takes one from her, unless the move is canceled" {
  var show = small_show(4, 1)
  for look in [0, 3] { show.record(pair(look, 0), :fits) }
  tab = open_show(show)
  tab.click("Running order")
  tab.focus(css(".looks > li:last-of-type button:not(.link)"))
  for key in ["space", "left", "escape"] { tab.press(key) }
  expect tab.texts(css(".figures dd"))[0] == "2 of 4"
  for key in ["space", "left", "space"] { tab.press(key) }
  expect tab.texts(css(".look b")) == ["1. L0", "2. L1", "3. L3", "4. L2"]
  tab.click("Fitting room")
  expect tab.texts(css(".wearer")) == ["M0", "Nobody", "Nobody", "M0?"]
  expect tab.texts(css(".verdicts small")) == ["L3: too close to her look 1", "L0: cast"]
}

test "editing a look keeps it reserved" {
  var show = small_show(1, 2)
  show.reserve(show.looks[0].id, show.models[1].id)
  tab = open_show(show)
  click_through(tab, ["Running order", "Edit L0", "Save", "Fitting room", "No"])
  expect tab.texts(css(".wearer")) == ["Nobody"]
}

test "a look can be added, edited and cut" {
  tab = open_show(small_show(1, 1))
  tab.click("Running order")
  tab.click("Add a look")
  fill_in(tab, "Odile", [180, 84, 62, 91])
  tab.type("Color", "Red")
  tab.click("Save")
  tab.click("Edit Odile")
  tab.type("Extra seconds to put on", "90")
  tab.click("Save")
  tab.click("Edit L0")
  tab.click("Remove")
  expect tab.texts(css(".look :is(b, small)"))
    == ["1. Odile", "180 cm, 84–62–91", "1:30 longer to put on"]
  expect tab.count(css(".look .dyed-red")) == 1
}

test "each look has its time, and is linked to the neighbors that it goes out with" {
  var show = small_show(7, 1)
  join(edit show, [0, 2, 3, 5])
  tab = open_show(show)
  tab.click("Running order")
  expect tab.texts(css(".going-out")) == [
    "Out at 0:00",
    "Out at 0:30, with looks 3 and 4",
    "Out at 0:30, with looks 2 and 4",
    "Out at 0:30, with looks 2 and 3",
    "Out at 1:00, with look 6",
    "Out at 1:00, with look 5",
    "Out at 1:30",
  ]
  expect tab.texts(css(".with-next b")) == ["2. L1", "3. L2", "5. L4"]
  expect tab.texts(css(".with-previous b")) == ["3. L2", "4. L3", "6. L5"]
}

test "pasting adds new looks at the end, and never reorders those that are there" {
  tab = start_show(["Ann"], ["Red gown", "Blue suit"])
  rows = "Blue suit,181,85,63,92\nNew cape,178,83,61,90\nRed gown,178,83,61,90"
  paste_rows(tab, "Running order", rows)
  expect tab.texts(css(".look b")) == ["1. Red gown", "2. Blue suit", "3. New cape"]
  expect tab.texts(css(".look small"))[1] == "181 cm, 85–63–92"
}
