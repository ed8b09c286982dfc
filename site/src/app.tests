import test_tabs { css, open_tab }
import ./rules/fixtures { hem }
import ./rules/planner { replan }
import ./rules/queue { fitting_queue }
import ./rules/sample { sample_evening }
import ./rules/show { Verdict }
import ./views/helpers { give }

with test_tabs

test "a first visit shows the sample, part way through its evening" {
  tab = open_tab("/")
  expect tab.texts(css(".legend li")) == ["Cast: 13", "Penciled in: 27", "No wearer: 0"]
  expect tab.count(css(".lineup .sketch.cast")) == 13
  expect tab.count(css(".lineup .sketch.penciled")) == 27
}

// The page runs as JavaScript, and the rules' own tests run natively.
test "over a whole evening, the page comes to the same cast as the rules do" {
  set_time_limit(180s)
  tab = open_tab("/")
  var plan = sample_evening()
  while fitting_queue(plan).first() is some(next) {
    var show = copy plan.show
    verdict: Verdict = match show.verdicts.size % 6 {
      0 => :no
      1 => hem(40)
      else => :fits
    }

    give(tab, verdict)
    show.record(next.pairing, verdict)
    plan = replan(plan, show)
  }

  expected = plan.roles.map(role => {
    model = plan.show.model(role.model) else panic("she's in the sample")
    "{model.name.cut(' ').0}{if role.is_cast { "" } else { "?" }}"
  })

  expect tab.texts(css(".lineup .wearer")) == expected
  expect tab.is_visible("The cast is complete.")
}

test "every screen fits a phone" {
  set_time_limit(120s)
  tab = open_tab("/")
  tab.resize(360, 760)
  for screen in Screen.all {
    tab.click(screen.label)
    expect not tab.overflows_horizontally(css("html"))
  }
}

test "on a phone, every tab can be read whole" {
  set_time_limit(120s)
  tab = open_tab("/")
  width = each(360, 390, 680)
  tab.resize(width, 800)
  expect not tab.overflows_horizontally(css("[role=tablist]"))
  for screen in Screen.all {
    target = css("[role=tab]", text: screen.label)
    box = tab.bounding_box(target)
    expect box.x >= 0.0
      and box.x + box.width <= F64(width)
      and not tab.overflows_horizontally(target)
  }
}

test "on a laptop, the card and the lineup are in view" {
  set_time_limit(120s)
  tab = open_tab("/")
  tab.resize(1440, 900)
  for target in [css("#fitting"), css(".lineup")] {
    box = tab.bounding_box(target)
    expect box.y + box.height <= 900.0
  }
}

test "clicking and typing at random breaks nothing" {
  set_time_limit(180s)
  open_tab("/").run_random_steps(80)
}
