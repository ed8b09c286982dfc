import ./calls { read_call }
import ./fixtures { hem, join, pair, planned, redesign, remeasure, sample_size, small_show }
import ./queue { fitting_queue }

test "models are in order of call time and then name, with those who have no time last" {
  var show = Show("Test")
  for (name, call) in [
    ("Zoe", ""), ("Ann", "0:15"), ("Fay", "19:30"), ("élise", "19h30"), ("Cleo", ""),
    ("Yara", "6h"),
  ] {
    show.add_model(name, sample_size, read_call(call))
  }

  expect in_call_order(show).map(model => model.name)
    == ["Yara", "élise", "Fay", "Ann", "Cleo", "Zoe"]
}

fn named(show: Show) -> Text? {
  plan = planned(show)
  model_to_call_back(Prospects(plan), 0)?.name
}

test "the likeliest fit is called back, then the first by name, and nobody who couldn't wear it" {
  var show = small_show(2, 4)
  remeasure(edit show, 0, it => it.waist = 70)
  show.update_model(ModelId(1), "Zoe", sample_size, none)
  for model in 0..4 { show.set_whereabouts(ModelId(model), :gone_home) }
  expect named(show) == "M2"
  show.record(pair(0, 2), :no)
  expect named(show) == "M3"
  show.record(pair(1, 3), :fits)
  expect named(show) == "Zoe"
  show.reserve(show.looks[0].id, ModelId(0))
  expect named(show) == "M0"
  show.reserve(show.looks[0].id, ModelId(3))
  expect named(show) is none and missed_keeper(show, show.looks[0]) == ModelId(3)
}

test "a model who's to make room is needed, but only if that's for a look with no wearer" {
  // M0's looks 1 and 4 keep her out of the two between, and look 2 is a long shot for the others.
  var show = small_show(5, 4)
  redesign(edit show, 1, it => it.cut_for.waist = 50)
  for look in [0, 3, 1, 2] { show.record(pair(look, 0), :fits) }
  for model in [1, 2] { show.record(pair(2, model), :no) }
  has_wearer = each(true, false)
  show.record(pair(2, 3), if has_wearer { :fits } else { :no })

  plan = planned(show)
  queue = fitting_queue(plan)
  expect queue.filter(it => it.reason is :makes_room(_)).map(it => it.pairing) == [pair(0, 1)]
  expect Agenda(plan, queue, ModelId(1), none).to_try.has(0) != has_wearer
}

test "one who'd have to pass a look on is only called back if nobody is idle, and it has a taker" {
  // M0, M1 and M2 are cast in the three looks that go out with look 1. M4 has failed look 1.
  var show = small_show(4, 5)
  join(edit show, [1, 2, 3])
  remeasure(edit show, 1, it => it.waist = 65)
  remeasure(edit show, 3, it => it.waist = 75)
  for model in 0..3 { show.record(pair(model + 1, model), :fits) }
  show.record(pair(0, 4), :no)
  for look in [2, 3] { show.record(pair(look, 4), hem(10)) }
  for model in 0..4 { show.set_whereabouts(ModelId(model), :gone_home) }
  expect named(show) == "M3"
  show.record(pair(0, 3), :no)
  expect named(show) == "M2"
  show.undo_verdict(pair(3, 4))
  expect named(show) == "M1"
  show.limits.sewing_minutes = 0
  expect named(show) is none
}

test "a model is called back if giving up one look would cast both the wanted one and another" {
  var show = small_show(4, 1)
  for look in [1, 3] { show.record(pair(look, 0), :fits) }
  show.set_whereabouts(ModelId(0), :gone_home)
  expect planned(show).is_cast(1) and named(show) == "M0"
}
