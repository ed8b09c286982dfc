import test_tabs { css, open_tab, wait }
import ../rules/fixtures { hem, pair, small_show }
import ./helpers {
  card, click_through, enter, give, open_show, paste, paste_with_calls, say_that, start_show,
}

with test_tabs

test "a no says who was reshuffled, and comes back only when it's undone" {
  tab = open_show(small_show(2, 2))
  say_that(tab, "No")
  expect tab.texts(css(".news")) == [
    "Look 1 on M0: ruled out. Look 1 is now penciled in for M1. Look 2 is now penciled in for M0.",
  ]
  say_that(tab, "Fits")
  say_that(tab, "No")
  expect tab.is_visible("No fitting is left for look 1.")
  expect tab.texts(css(".verdicts .pairing")) == ["Look 1 on M1", "Look 2 on M0", "Look 1 on M0"]
  expect tab.texts(css(".figures dd")) == ["1 of 2", "57 of 60", "0 min of 1 h"]
  tab.double_click("Undo look 1 on M1")
  expect tab.texts(css(".verdicts .badge")) == ["Fits", "No"]
  expect card(tab) == ["M1 tries look 1"]
}

test "the keys answer, undo and redo, and a held key answers once" {
  tab = open_show(small_show(2, 2))
  tab.key_down("f")
  wait(1s)
  tab.key_repeat("f")
  tab.key_up("f")
  expect tab.texts(css(".wearer")) == ["M0", "M1?"]
  tab.press("ctrl+z")
  expect tab.texts(css(".wearer")) == ["M0?", "M1?"]
  tab.click("Redo")
  tab.press("f")
  expect tab.is_visible("The cast is complete.")
}

test "a later fitting can be called up, and the verdict goes to it" {
  tab = open_show(small_show(3, 3))
  expect tab.texts(css(".up-next small")) == ["2. L1", "3. L2"]
  tab.click("Try now: look 3 on M2")
  say_that(tab, "Fits")
  expect tab.texts(css(".wearer")) == ["M0?", "M1?", "M2"]
  expect tab.texts(css(".news")) == ["Look 3 on M2: cast."]
}

test "a model who's not here is skipped, with no verdict, until she's back" {
  tab = open_show(small_show(2, 2))
  tab.click("She's not here")
  say_that(tab, "Fits")
  expect tab.is_visible("Nothing to try for now.")
  tab.click("She's here: M0")
  expect card(tab) == ["M0 tries look 1"]
}

test "it warns once there are more looks to cast than fittings left" {
  var show = small_show(2, 3)
  show.limits.fittings = 2
  tab = open_show(show)
  expect tab.count(css(".room .alert")) == 0
  say_that(tab, "No")
  expect tab.texts(css(".room .alert"))
    == ["There's time for 1 more fitting, with 2 looks still to cast."]
}

test "two tabs share their verdicts, and Undo in one can't erase the other's" {
  first = open_show(small_show(3, 3))
  second = open_tab("/")
  say_that(first, "Fits")
  first.click("Fits with alteration")
  say_that(second, "No")
  expect first.count(css("dialog")) == 0 and first.is_disabled("Undo")
  expect first.texts(css(".verdicts .badge")) == ["No", "Fits"]
}

test "a model who comes back doesn't push in on the fitting that's under way" {
  tab = open_show(small_show(2, 2))
  tab.click("She's not here")
  tab.click("She's here: M0")
  expect card(tab) == ["M1 tries look 2"]
}

test "lowering the hours doesn't send an answer to a look that nobody has on" {
  var show = small_show(3, 3)
  show.record(pair(0, 0), hem(50))
  tab = open_show(show)
  expect card(tab) == ["M1 tries look 2"]
  tab.click("Sewing list")
  tab.type("Hours left", "0.5")
  tab.click("Fitting room")
  tab.press("f")
  expect tab.texts(css(".verdicts .pairing")) == ["Look 2 on M1", "Look 1 on M0"]
}

test "once the sewing list completes the cast, no fitting is asked for" {
  var show = small_show(2, 3)
  for look in 0..2 { show.record(pair(look, look), hem(40)) }
  tab = open_show(show)
  expect tab.count(css(".fitting")) == 1
  tab.click("Sewing list")
  if each(false, true) { tab.click("Sewn: look 1 on M0") } else { tab.type("Tailors", "2") }
  tab.click("Fitting room")
  expect tab.is_visible("The cast is complete.")
}

test "an expected model's penciled look goes to one who's idle, unless it's reserved" {
  set_time_limit(120s)
  is_reserved = each(false, true)
  tab = start_show(["Ann", "Bea", "Cleo"], ["Red gown", "Blue suit"])
  if is_reserved {
    tab.click(css(".lineup li:first-child .figure"))
    tab.type("Reserved for", "Ann")
    tab.click("Close")
  }

  click_through(tab, ["Models", "Ann is expected", "Fitting room"])
  expect card(tab) == ["Bea tries look 2"]
  say_that(tab, "Fits")
  if is_reserved {
    expect tab.is_visible("Nothing to try for now.")
  } else {
    expect card(tab) == ["Cleo tries look 1"]
    expect tab.texts(css(".why")) == [
      "Ann is expected, and this look is penciled in for her. There's nothing else to try meanwhile.",
    ]
    say_that(tab, "Fits")
    expect tab.is_visible("The cast is complete.")
  }
}

test "on any screen, Undo and Redo say which verdict or tick they changed" {
  set_time_limit(120s)
  tab = start_show(["Ann", "Bea"], ["Red gown"])
  say_that(tab, "No")
  tab.click("Dressing board")
  tab.press("ctrl+z")
  expect tab.is_visible("The No for look 1 on Ann was taken back.")
  tab.click("Redo")
  expect tab.is_visible("The No for look 1 on Ann has been put back.")

  tab.click("Fitting room")
  give(tab, hem(30))
  click_through(tab, ["Sewing list", "Sewn: look 1 on Bea"])
  tab.press("ctrl+z")
  expect tab.is_visible("Look 1 is no longer ticked off as sewn for Bea.")
}

test "a look waits for a model who has a call time, unless a stand-in has a fair chance" {
  set_time_limit(120s)
  tab = open_show(small_show(0, 0))
  paste_with_calls(tab, [("Ann", "21:00"), ("Dora", "")])
  paste(tab, "Running order", ["Red gown"])
  tab.click("Fitting room")
  expect tab.texts(css(".wearer")) == ["Ann?"] and tab.is_visible("Nothing to try for now.")
  expect tab.texts(css(".awaited div")) == ["Ann is expected at 21:00."]

  if each(false, true) {
    click_through(tab, ["Models", "Edit Ann"])
    tab.type("Call time", "")
    click_through(tab, ["Save", "Fitting room"])
    expect tab.texts(css(".fitting :is(h2, .outlook)")) == ["Dora tries look 1", "Long shot"]
    expect tab.texts(css(".why"))[0].starts_with("Ann is expected, and")
  } else {
    paste(tab, "Models", ["Cleo"])
    tab.click("Fitting room")
    expect card(tab) == ["Cleo tries look 1"] and tab.count(css(".up-next")) == 0
    expect tab.texts(css(".why"))[0].starts_with("Ann is expected at 21:00, and")
  }
}

test "with nothing to try, the page says who's expected, soonest first" {
  set_time_limit(120s)
  tab = start_show(["Cleo"], ["Red gown"])
  tab.click("She's not here")
  paste_with_calls(tab, [("Ann", "0:15"), ("Bea", "23h")])
  tab.click("Fitting room")
  expect tab.texts(css(".awaited div"))
    == ["Bea is expected at 23:00.", "Ann is expected at 0:15.", "Cleo is expected."]
  tab.click("Ann has come")
  expect card(tab) == ["Ann tries look 1"]
}

test "once the cast is as full as it can be, no more fittings are asked for" {
  set_time_limit(120s)
  tab = start_show(["Ann", "Fay", "Gia", "Ida"], ["One", "Two", "Three", "Four", "Five"])
  for _ in 0..4 { say_that(tab, "Fits") }
  expect tab.count(css(".fitting")) == 0 and tab.is_visible("No fitting is left for look 5.")
  expect tab.texts(css(".figures dd"))[..2] == ["4 of 5", "56 of 60"]

  click_through(tab, [css(".lineup li:last-child .figure"), "Try look 5 on Ann"])
  expect card(tab) == ["Ann tries look 5"]

  // Undoing and redoing ask the queue afresh, which takes that fitting off the card.
  click_through(tab, [css(".tools [aria-label=Undo]"), "Redo"])

  paste(tab, "Models", ["Eve"])
  tab.click("Fitting room")
  expect card(tab) == ["Eve tries look 5"]
  say_that(tab, "Fits")
  expect tab.is_visible("The cast is complete.")
}

test "Undo names each step in turn, and Redo names them in the opposite order" {
  set_time_limit(120s)
  tab = start_show(["Ann", "Bea"], ["Red gown"])
  tab.click(css(".figure"))
  for choice in ["Bea", "Whoever it fits"] { tab.type("Reserved for", choice) }
  click_through(tab, ["Close", "Sewing list"])
  enter(tab, "Hours left", "4")
  enter(tab, "Tailors", "3")
  click_through(tab, ["File", "Open the sample", "Replace"])

  steps: List<Str> = [
    "switching to another show",
    "the change to the number of tailors",
    "the change to the hours left",
    "lifting the reservation of look 1",
    "reserving look 1 for Bea",
  ]
  for (arrow, verb, in_turn) in [("Undo", "Undid", steps), ("Redo", "Redid", steps.reversed())] {
    for step in in_turn {
      wait(6s)
      tab.click(css(".tools [aria-label={arrow}]"))
      expect tab.is_visible("{verb} {step}.") and tab.count(css("[data-kind=info]")) == 1
    }
  }
}
