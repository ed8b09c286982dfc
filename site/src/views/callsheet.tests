import test_tabs { BrowserTab, css, open_tab }
import ../rules/fixtures { pair, small_show }
import ./helpers { open_show, paste, paste_with_calls }

with test_tabs

fn column(tab: BrowserTab, number: Int) -> List<Text> {
  tab.texts(css("tbody td:nth-child({number})"))
}

test "the call sheet runs by time and then name, with those who have no time last" {
  set_time_limit(120s)
  tab = open_show(small_show(0, 0))
  tab.click("Call sheet")
  expect tab.is_visible("Add your models, and each will get a line here.")
  paste_with_calls(tab, [("Ann", "0:15"), ("Bea", "19h30"), ("Cleo", ""), ("Dora", "19:30")])
  paste(tab, "Running order", ["Red gown"])
  tab.click("Call sheet")
  expect column(tab, 1) == ["Bea", "Dora", "Ann", "Cleo"]
  expect column(tab, 2) == ["19:30", "19:30", "0:15", "–"]
  expect column(tab, 3) == ["Expected", "Expected", "Expected", "Here"]
  expect column(tab, 4) == ["–", "–", "1. Red gown", "–"]
}

test "a model's line has her penciled looks apart from her cast ones" {
  var show = small_show(7, 2)
  for (look, model) in [(3, 0), (1, 1)] { show.record(pair(look, model), :fits) }
  show.set_whereabouts(show.models[1].id, :gone_home)
  tab = open_show(show)
  tab.click("Call sheet")
  expect tab.texts(css("tbody td"))
    == ["M0", "–", "Here", "1. L0 7. L6", "4. L3", "M1", "–", "Gone home", "–", "2. L1"]
}

test "the call sheet prints every model, with no buttons or tabs" {
  set_time_limit(120s)
  is_sample = each(true, false)
  tab = if is_sample { open_tab("/") } else { open_show(small_show(1, 60)) }
  tab.click("Call sheet")
  controls = css("button, [role=tab]")
  expect tab.is_visible(controls)
  tab.set_printing(true)
  expect column(tab, 1).size == if is_sample { 18 } else { 60 }
  expect column(tab, 2).has("–") != is_sample
  expect not tab.is_visible(controls)
}
