import test_tabs { css, open_tab }
import ./rules/sample { sample_evening }

with test_tabs

test "a first visit shows the sample, part way through its evening" {
  tab = open_tab("/")
  expect tab.texts(css(".legend li")) == ["Cast: 13", "Penciled in: 27", "No wearer: 0"]
  expect tab.count(css(".lineup .sketch.cast")) == 13
  expect tab.count(css(".lineup .sketch.penciled")) == 27
}

// The page runs as JavaScript, and the rules' own tests run natively.
test "the page comes to the same plan as the rules do" {
  plan = sample_evening()
  expected = plan.roles.map(role => {
    model = plan.show.model(role.model) else panic("she's in the sample")
    "{model.name.cut(' ').0}{if role.is_cast { "" } else { "?" }}"
  })

  expect open_tab("/").texts(css(".lineup .wearer")) == expected
}

test "every screen fits a phone" {
  set_time_limit(120s)
  tab = open_tab("/")
  tab.resize(360, 760)
  for screen in Screen.all {
    tab.click(screen.label)
    expect not tab.overflows_horizontally(css("html"))
  }
}
