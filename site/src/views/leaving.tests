import test_tabs { BrowserTab, css, open_tab }
import ../rules/fixtures { small_show }
import ./helpers {
  card, click_through, open_file, open_show, save_to_file, say_that, start_show, start_slow_show,
}

with test_tabs

const three_looks: List<Str> = ["Red gown", "Blue suit", "Green dress"]

fn here(tab: BrowserTab) -> List<Text> { tab.texts(css(".here li div > *")) }

test "a model tries her looks together, and can then be sent home with no question" {
  set_time_limit(120s)
  tab = start_slow_show(["Ann", "Bea"], three_looks)
  expect here(tab) == ["Ann", "On the card · Looks 1 and 3", "Bea", "Look 2"]
  say_that(tab, "Fits")
  expect card(tab) == ["Ann tries look 3"]
  say_that(tab, "Fits")
  expect here(tab) == ["Ann", "Free to go", "Bea", "On the card · Look 2"]
  expect card(tab) == ["Bea tries look 2"]

  tab.click("Send home: Ann")
  expect tab.count(css("dialog")) == 0 and tab.texts(css(".gone_home span")) == ["Ann"]
  expect tab.texts(css(".figures dd"))[0] == "2 of 3"
  tab.click(css(".tools [aria-label=Undo]"))
  expect tab.is_visible("Ann has no longer gone home, and is here.") and here(tab)[0] == "Ann"
}

test "sending a model home too soon asks first, and then gives her penciled looks to others" {
  set_time_limit(120s)
  tab = start_slow_show(["Ann", "Bea", "Cleo"], three_looks)
  click_through(tab, [css(".lineup li:first-child .figure"), "Try look 1 on Ann"])
  say_that(tab, "Fits")
  saved = tab.stored(:unsent, "evening")
  tab.click("Send home: Ann")
  expect tab.texts(css(".leaving li div")) == ["3. Green dress"]
  tab.press("f")
  tab.click("Cancel")
  expect tab.stored(:unsent, "evening") == saved
  expect here(tab)[0] == "Ann" and card(tab) == ["Ann tries look 3"]

  click_through(tab, ["Send home: Ann", "Send her home"])
  expect tab.texts(css(".wearer")) == ["Ann", "Bea?", "Cleo?"]
  expect tab.texts(css(".fitting h2, .up-next li div")).map(it => it[..3]).sorted()
    == ["Bea", "Cle"]
  tab.click(css(".lineup li:last-child .figure"))
  expect tab.texts(css(".candidate")).last() == "Ann Has gone home"
  expect tab.is_disabled("Try look 3 on Ann")

  tab.reload()
  expect tab.texts(css(".wearer")) == ["Ann", "Bea?", "Cleo?"]
  text = save_to_file(tab)
  click_through(tab, ["Start an empty show", "Replace"])
  open_file(tab, text)
  expect tab.texts(css(".wearer")) == ["Ann", "Bea?", "Cleo?"]
  expect tab.texts(css(".gone_home span")) == ["Ann"]
}

test "sending a model home under Models asks first, and Try now puts the look on the card" {
  tab = open_show(small_show(2, 2))
  click_through(tab, ["Models", "M1 has gone home", "Try look 2 on M1"])
  expect card(tab) == ["M1 tries look 2"] and tab.count(css("dialog")) == 0
}

test "sending home a model who's expected asks first, but she can't try anything" {
  tab = open_show(small_show(2, 2))
  click_through(tab, ["Not here: M1", "Send home: M1"])
  expect tab.is_disabled("Try look 2 on M1")
  click_through(tab, ["Send her home", "Expect her: M1"])
  expect tab.texts(css(".expected li div > *")) == ["M1", "Look 2"]
}

test "a stand-in who's on the card isn't free to go" {
  tab = open_show(small_show(1, 2))
  tab.click("She's not here")
  expect here(tab) == ["M1", "On the card"]
  tab.click("Send home: M1")
  expect tab.texts(css(".leaving li div")) == ["1. L0"]
}

test "when another tab sends a model home, the card and the question about her go for good" {
  set_time_limit(120s)
  first = start_slow_show(["Ann", "Bea"], ["Red gown"])
  expect card(first) == ["Ann tries look 1"]
  if each(false, true) { first.click("Send home: Ann") }
  second = open_tab("/")
  click_through(second, ["Send home: Ann", "Send her home"])
  expect card(first) == ["Bea tries look 1"] and first.count(css("dialog")) == 0
  first.press("f")
  expect first.texts(css(".wearer")) == ["Bea"]
  second.click("She's here: Ann")
  expect first.count(css("dialog")) == 0
}

test "a model isn't free to go while the queue has her down for a look with no wearer" {
  set_time_limit(120s)
  tab = start_show(["Ann", "Bea"], ["Red gown", "Blue suit"])
  for answer in ["Fits", "No"] { say_that(tab, answer) }
  expect card(tab) == ["Bea tries look 1"]
  expect here(tab) == ["Ann", "Look 2", "Bea", "On the card · Look 1"]
  tab.click("Send home: Ann")
  expect tab.texts(css(".leaving li div")) == ["2. Blue suit"]
  expect not tab.is_disabled("Try look 2 on Ann")

  tab.click("Cancel")
  say_that(tab, css(".answers .no"))
  expect tab.is_visible("No fitting is left for look 2.")
  expect here(tab) == ["Ann", "Free to go", "Bea", "Free to go"]
}
