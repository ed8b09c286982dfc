import json
import ./fixtures { hem, pair, planned, sample_size, small_show }

test "a verdict stands until it's undone" {
  var show = small_show(1, 1)
  show.record(pair(0, 0), :no)
  show.record(pair(0, 0), :fits)
  show.revise(pair(0, 0), "Hem", 5)
  show.set_sewn(pair(0, 0), true)
  expect show.verdicts.values() == [:no]
  show.undo_verdict(pair(0, 0))
  show.record(pair(0, 0), :fits)
  expect show.verdicts.values() == [:fits]
}

test "a look is kept for the model it was sewn for, or else the one it's reserved for" {
  var show = small_show(1, 2)
  show.reserve(show.looks[0].id, ModelId(0))
  show.record(pair(0, 1), hem(20))
  expect show.keepers(show.looks[0]) == [ModelId(0)]
  show.set_sewn(pair(0, 1), true)
  expect show.keepers(show.looks[0]) == [ModelId(1)]
  show.remove_model(ModelId(1))
  show.remove_model(ModelId(0))
  expect show.keepers(show.looks[0]).is_empty()
}

test "once a model is removed, a look that was sewn for her has to be tried again" {
  var show = small_show(2, 3)
  show.record(pair(0, 0), :fits)
  show.record(pair(0, 1), :no)
  show.record(pair(1, 0), :fits)
  show.record(pair(0, 2), hem(20, is_sewn: true))
  show.remove_model(ModelId(2))
  expect show.verdicts.keys() == [pair(0, 1), pair(1, 0), pair(0, 2)]
}

test "a look that's sewn for one model isn't tried on another, or sewn for her, until it's unticked" {
  var show = small_show(1, 3)
  for model in [0, 1] { show.record(pair(0, model), hem(20)) }
  for model in [0, 1] { show.set_sewn(pair(0, model), true) }
  show.record(pair(0, 2), :fits)
  show.revise(pair(0, 0), "Hem", 25)
  expect show.verdicts.values() == [hem(25, is_sewn: true), hem(20)]
  show.set_sewn(pair(0, 0), false)
  show.set_sewn(pair(0, 1), true)
  expect show.verdicts.values() == [hem(25), hem(20, is_sewn: true)]
}

test "once a sewn alteration is undone, the others who had a yes have to try the look again" {
  is_sewn = each(false, true)
  var show = small_show(2, 3)
  show.record(pair(0, 0), :fits)
  show.record(pair(0, 1), :no)
  show.record(pair(1, 0), :fits)
  show.record(pair(0, 2), hem(20, is_sewn: is_sewn))
  show.undo_verdict(pair(0, 2))
  expect show.verdicts.keys() == [pair(0, 0), pair(0, 1), pair(1, 0)][if is_sewn { 1 } else { 0 }..]
}

test "a yes that's given after the look's model is removed outlasts the undoing of her verdict" {
  var show = small_show(1, 2)
  show.record(pair(0, 0), hem(20, is_sewn: true))
  show.remove_model(ModelId(0))
  show.record(pair(0, 1), :fits)
  show.undo_verdict(pair(0, 0))
  expect show.verdicts.keys() == [pair(0, 1)]
}

test "undoing a sewn alteration in a look that's been cut leaves its other verdicts alone" {
  var show = small_show(1, 2)
  show.record(pair(0, 0), :fits)
  show.record(pair(0, 1), hem(20, is_sewn: true))
  show.cut_look(LookId(0))
  show.undo_verdict(pair(0, 1))
  expect show.verdicts.keys() == [pair(0, 0)]
}

test "a model and a look that are removed and added again start with no yeses" {
  var show = Show("Test")
  for _ in 0..2 {
    show.add_look(Design { name: "Gown", cut_for: sample_size })
    show.add_model("Ann", sample_size, none)
    pairing = Pairing { look: show.looks[0].id, model: show.models[0].id }
    expect planned(show).can_try(pairing)
    show.record(pairing, :fits)
    show.cut_look(pairing.look)
    show.remove_model(pairing.model)
  }

  expect show.verdicts.keys() == [pair(1, 2), pair(3, 4)]
}

test "a verdict on a stranger isn't kept for whoever gets that id" {
  var show = small_show(1, 1)
  show.record(each(pair(0, 2), pair(2, 0)), :fits)
  expect show.verdicts.is_empty()
}

test "a look can't be reserved for a stranger" {
  var show = small_show(1, 1)
  show.reserve(LookId(0), ModelId(2))
  expect show.looks[0].reserved_for is none
}

test "a file can't be read if its ids are shared, or have yet to be given out" {
  var show = small_show(2, 2)
  show.record(pair(1, 1), :fits)
  text = json.encode(show)
  expect json.try_decode<Show>(text) is not none
  (sound, unsound) = each(
    (`"id":1,"name":"L1"`, `"id":0,"name":"L1"`),
    (`"id":1,"name":"M1"`, `"id":0,"name":"M1"`),
    (`"id":1,"name":"L1"`, `"id":3,"name":"L1"`),
    (`"id":1,"name":"M1"`, `"id":3,"name":"M1"`),
    (`"name":"L1"`, `"name":"L1","reserved_for":2`),
    (`"name":"L1"`, `"name":"L1","reserved_for":3`),
    (`"look":1`, `"look":3`),
    (`"model":1`, `"model":3`),
    (`"former_models":[]`, `"former_models":[[1,"Ann"]]`),
    (`"former_models":[]`, `"former_models":[[3,"Ann"]]`),
    (`"former_looks":[]`, `"former_looks":[[1,"Gown"]]`),
    (`"former_looks":[]`, `"former_looks":[[3,"Gown"]]`),
  )
  expect json.try_decode<Show>(text.replace(sound, unsound)) is none
}

test "an older save opens, and a name that it has lost stays lost" {
  var show = json.decode<Show>("""
    \{"title":"Old","last_id":2,"models":[],"verdicts":[[\{"look":2,"model":1},"no"]],
    "looks":[\{"id":2,"name":"Gown","cut_for":\{"height":178,"bust":83,"waist":61,"hips":90}}]}
    """)
  show.add_model("Ann", sample_size, none)
  expect planned(show).can_try(pair(2, 3)) and show.fittings_left() == 59
}
