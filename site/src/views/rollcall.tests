import test_tabs { BrowserTab, css }
import ../rules/fixtures { hem }
import ./helpers { card, click_through, give, say_that, start_show, start_slow_show }

with test_tabs

fn call_backs(tab: BrowserTab) -> List<Text> { tab.texts(css(".call-back > *")) }

fn set_hours(tab: BrowserTab, hours: Str) {
  tab.click("Sewing list")
  tab.type("Hours left", hours)
  tab.click("Fitting room")
}

test "a look with no wearer names the likeliest model to call back, and never one who failed it" {
  set_time_limit(120s)
  tab = start_slow_show(["Ann", "Bea", "Cleo"], ["Red gown"])
  for name in ["Ann", "Cleo"] { click_through(tab, ["Send home: {name}", "Send her home"]) }
  expect call_backs(tab).is_empty()
  say_that(tab, "No")
  expect tab.texts(css(".wearer")) == ["Nobody"]
  expect call_backs(tab) == ["Look 1 has no wearer.", "Call back Ann"]

  tab.click("Call back Ann for look 1")
  expect tab.texts(css(".wearer")) == ["Ann?"] and tab.is_visible("Nothing to try for now.")
  expect tab.texts(css(".awaited div")) == ["Ann is expected."]
  tab.click("She's here: Ann")
  expect card(tab) == ["Ann tries look 1"]
  give(tab, :no)
  expect call_backs(tab) == ["Look 1 has no wearer.", "Call back Cleo"]
  tab.click("Send home: Ann")
  expect tab.texts(css(".gone_home span")) == ["Ann", "Cleo"]
  expect call_backs(tab) == ["Look 1 has no wearer.", "Call back Cleo"]
}

test "the yes of a model who has gone home can still cast a look" {
  set_time_limit(120s)
  tab = start_slow_show(["Ann", "Bea"], ["Red gown"])
  set_hours(tab, "0")
  give(tab, hem(30))
  expect tab.texts(css(".wearer")) == ["Bea?"]
  expect tab.texts(css(".here li div > *"))[..2] == ["Ann", "Free to go"]
  tab.click("Send home: Ann")
  set_hours(tab, "1")
  expect tab.texts(css(".wearer")) == ["Ann"] and tab.texts(css(".gone_home span")) == ["Ann"]
}

test "a look that's reserved for a model who left it untried says so, and goes to nobody else" {
  set_time_limit(120s)
  tab = start_slow_show(["Ann", "Bea"], ["Red gown"])
  tab.click(css(".figure"))
  tab.type("Reserved for", "Ann")
  click_through(tab, ["Close", "Send home: Ann", "Send her home"])
  expect tab.texts(css(".wearer")) == ["Nobody"] and tab.count(css(".fitting, .up-next")) == 0
  expect call_backs(tab)
    == ["Look 1 has no wearer. It's kept for Ann, who has gone home.", "Call back Ann"]
  tab.click(css(".figure"))
  expect tab.texts(css(".candidate small")) == ["Kept for Ann, who has gone home", "Has gone home"]
  expect tab.is_disabled("Try look 1 on Bea")
}

test "a model who's cast too close is called back once another can take that look over" {
  set_time_limit(120s)
  tab = start_show(["Ann", "Bea"], ["Red gown", "Blue suit"])
  for answer in ["Fits", "No"] { say_that(tab, answer) }
  click_through(tab, ["Send home: Ann", "Send her home"])
  expect call_backs(tab).is_empty() and card(tab) == ["Bea tries look 1"]
  give(tab, :fits)
  expect call_backs(tab) == ["Look 2 has no wearer.", "Call back Ann"]

  click_through(tab, ["Call back Ann for look 2", "She's here: Ann"])
  expect card(tab) == ["Ann tries look 2"]
  give(tab, :fits)
  expect tab.is_visible("The cast is complete.") and tab.texts(css(".wearer")) == ["Bea", "Ann"]
}
