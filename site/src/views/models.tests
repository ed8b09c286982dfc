import test_tabs { css }
import ../rules/fixtures { pair, small_show }
import ./opening { fill_in, open_show }

with test_tabs

test "a model needs a name of her own and centimeters, and is then penciled in" {
  tab = open_show(small_show(2, 1))
  tab.click("Models")
  tab.click("Add a model")
  fill_in(tab, "m0", [180, 34, 62, 91])
  expect tab.is_visible("That name is in use.") and tab.is_disabled("Save")
  tab.type("Name", "Ana")
  tab.click("Save")
  expect tab.is_visible("1 model")
  tab.type("Bust, cm", "84")
  tab.click("Save")
  expect tab.texts(css("tbody td"))[..6] == ["Ana", "180", "84", "62", "91", "2?"]
}

test "editing a model doesn't bring back a look that she failed" {
  var show = small_show(1, 1)
  show.record(pair(0, 0), :no)
  tab = open_show(show)
  tab.click("Models")
  tab.click("Edit M0")
  fill_in(tab, "Mia", [179, 82, 61, 89])
  for target in ["Save", "Correction"] { tab.click(target) }
  expect tab.texts(css("tbody td"))[..6] == ["Mia", "179", "82", "61", "89", ""]
}

test "a model who leaves takes her looks out of the cast, until that's undone" {
  var show = small_show(1, 2)
  show.record(pair(0, 0), :fits)
  tab = open_show(show)
  for target in ["Models", "Edit M0", "Remove", "Fitting room"] { tab.click(target) }
  expect tab.texts(css(".wearer")) == ["M1?"]
  tab.click(css(".tools [aria-label=Undo]"))
  expect tab.texts(css(".wearer")) == ["M0"]
}

test "pasted rows are added all together or not at all" {
  tab = open_show(small_show(0, 0))
  tab.click("Models")
  tab.click("Paste from a spreadsheet")
  tab.type("Rows", "Ana\t180\t84\t62\t91\nBo\t175\t80")
  tab.click("Add rows")
  expect tab.has_text(css("dialog"), "Row 2, Bo: give the waist") and tab.is_visible("0 models")
  tab.type("Rows", "Ana\t180\t84\t62\t91\nBo\t175\t80\t60\t88")
  tab.click("Add rows")
  expect tab.is_visible("2 models")
}
