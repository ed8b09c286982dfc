import ./calls { read_call }
import ./fixtures { hem, pair, planned, redesign, remeasure, sample_size, small_show }
import ./show { Show }
import ./wardrobe { LookId, ModelId }

fn queued(show: Show) -> List<(Pairing, Reason)> {
  fitting_queue(planned(show)).map(it => (it.pairing, it.reason))
}

test "the look that only one model is likely to fit comes first" {
  var show = small_show(2, 3)
  redesign(edit show, 1, it => it.cut_for.waist = 52)
  remeasure(edit show, 2, it => it.waist = 53)
  expect queued(show) == [(pair(1, 2), :penciled(0)), (pair(0, 0), :penciled(2))]
}

test "a cast look leaves the queue, and its model is no understudy for the looks near it" {
  var show = small_show(2, 3)
  show.record(pair(0, 0), :fits)
  expect queued(show) == [(pair(1, 1), :penciled(1))]
}

test "a model's fittings wait while she's expected" {
  var show = small_show(2, 2)
  show.set_whereabouts(show.models[0].id, :expected)
  expect queued(show) == [(pair(1, 1), :penciled(1))]
}

// Look 1 is penciled in for M0, who's expected. M1 is cast next to it, and M2 has failed it.
fn waiting_for_one() -> Show {
  var show = small_show(2, 5)
  remeasure(edit show, 3, it => it.waist = 68)
  remeasure(edit show, 4, it => it.waist = 64)
  show.record(pair(1, 1), :fits)
  show.record(pair(0, 2), :no)
  show.set_whereabouts(ModelId(0), :expected)
  show
}

test "with nothing else to try, an expected model's look is offered to the idle, likeliest first" {
  expect queued(waiting_for_one()) == [(pair(0, 4), :stands_in), (pair(0, 3), :stands_in)]
}

test "a look that waits for a model with a call time isn't offered to a long shot" {
  var show = waiting_for_one()
  show.update_model(ModelId(0), "M0", sample_size, read_call("21h"))
  expect queued(show) == [(pair(0, 4), :stands_in)]
}

test "a look that's reserved or sewn for an expected model is offered to nobody else" {
  var show = waiting_for_one()
  if each(false, true) {
    show.reserve(LookId(0), ModelId(0))
  } else {
    show.record(pair(0, 0), hem(20, is_sewn: true))
  }

  expect queued(show) == []
}

test "a look that every free model has failed is tried on one who's cast nearby" {
  var show = small_show(2, 2)
  show.record(pair(0, 0), :fits)
  show.record(pair(1, 1), :no)
  expect queued(show) == [(pair(1, 0), :nobody_free)]
}

test "a cast look is tried on someone else, to free its model for a look that needs her" {
  var show = small_show(4, 3)
  for (look, model) in [(0, 0), (3, 0), (1, 0), (2, 1)] { show.record(pair(look, model), :fits) }
  for model in [1, 2] { show.record(pair(1, model), :no) }
  expect queued(show) == [(pair(0, 2), :makes_room([1]))]
}

test "an altered look is tried on someone else, to free the tailor for a look that needs her" {
  var show = small_show(3, 4)
  show.record(pair(0, 0), hem(20))
  show.record(pair(1, 1), hem(20))
  show.record(pair(2, 2), hem(50))
  for model in [0, 1, 3] { show.record(pair(2, model), :no) }
  expect queued(show) == [(pair(0, 3), :makes_room([2]))]
}

test "nothing is proposed for a look that everyone has failed" {
  var show = small_show(1, 1)
  show.record(pair(0, 0), :no)
  expect queued(show) == []
}

// Only M0 can wear look 1. She could pass look 2 to M1, if M2 took over both of M1's looks.
fn two_moves_from_complete(looks: Size) -> Show {
  var show = small_show(looks, 3)
  for (look, model) in [(0, 1), (3, 1), (2, 0), (2, 1)] { show.record(pair(look, model), :fits) }
  show.record(pair(1, 0), hem(10))
  for (look, model) in [(1, 1), (1, 2), (2, 2)] { show.record(pair(look, model), :no) }
  show
}

test "a look isn't given up while fittings further off could make room for it" {
  var show = two_moves_from_complete(4)
  expect planned(show).cast_count() == 3
  for look in [0, 3] {
    expect queued(show).map(it => it.0) == [pair(look, 2)]
    show.record(pair(look, 2), :fits)
  }

  expect planned(show).cast_count() == 4
}

test "a fitting that could fill a look is proposed, and one that couldn't isn't" {
  var show = two_moves_from_complete(8)
  for look in [4, 5] {
    for model in 0..3 { show.record(pair(look, model), :no) }
  }

  // These two can't both be worn, whatever is tried.
  for look in [6, 7] { show.reserve(show.looks[look].id, show.models[0].id) }
  show.record(pair(6, 0), :fits)
  expect queued(show).map(it => it.0) == [pair(0, 2)]
}

test "a model who has gone home is no understudy" {
  var show = small_show(1, 3)
  show.set_whereabouts(ModelId(0), :gone_home)
  expect queued(show) == [(pair(0, 1), :penciled(1))]
}

test "a model isn't asked to give up a look that only one who has gone home could take over" {
  var show = small_show(2, 2)
  show.record(pair(0, 0), :fits)
  show.record(pair(1, 1), :no)
  show.set_whereabouts(ModelId(1), :expected)
  expect queued(show) == [(pair(1, 0), :nobody_free)]
  show.set_whereabouts(ModelId(1), :gone_home)
  expect queued(show) == []

  // Her yes still counts.
  show.record(pair(0, 1), :fits)
  show.undo_verdict(pair(1, 1))
  expect queued(show) == [(pair(1, 0), :penciled(0))]
}

test "room isn't made for a look if the rest of the way needs one who has gone home" {
  // Only M0 can wear look 3, between her looks 1 and 5. Look 5 could only go to M2.
  var show = small_show(5, 3)
  for look in [1, 3] {
    for model in 0..3 { show.record(pair(look, model), :no) }
  }

  for look in [0, 4, 2] { show.record(pair(look, 0), :fits) }
  for (look, model) in [(2, 1), (2, 2), (4, 1)] { show.record(pair(look, model), :no) }
  expect queued(show)[0] == (pair(0, 1), :makes_room([2]))
  show.set_whereabouts(ModelId(2), :gone_home)
  expect queued(show) == []
}

test "the looks of the model who was fitted last go first, in their usual order, while she's here" {
  var show = small_show(7, 4)
  for (look, model) in [(1, 1), (2, 2), (0, 0)] { show.record(pair(look, model), :fits) }
  for (look, model) in [(4, 1), (6, 0)] { show.reserve(LookId(look), ModelId(model)) }
  usual = by_usefulness(planned(show)).map(it => it.pairing)
  expect usual == [pair(4, 1), pair(6, 0), pair(3, 0), pair(5, 2)]
  expect queued(show).map(it => it.0) == [pair(6, 0), pair(3, 0), pair(4, 1), pair(5, 2)]

  show.undo_verdict(pair(0, 0))
  expect queued(show)[0].0 == pair(5, 2)
  show.set_whereabouts(ModelId(2), each(:expected, :gone_home))
  expect fitting_queue(planned(show)) == by_usefulness(planned(show))
}
