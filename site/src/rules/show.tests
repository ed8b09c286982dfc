import ./fixtures { hem, pair, small_show }

test "a verdict stands until it's undone" {
  var show = small_show(1, 1)
  show.record(pair(0, 0), :no)
  show.record(pair(0, 0), :fits)
  show.revise(pair(0, 0), Alteration { work: "Hem", minutes: 5 })
  expect show.verdicts.values() == [:no]
  show.undo_verdict(pair(0, 0))
  show.record(pair(0, 0), :fits)
  expect show.verdicts.values() == [:fits]
}

test "a change may take all the time backstage, and not a second more" {
  var show = small_show(5, 1)
  expect show.can_wear_both(0, 3) and show.can_wear_both(3, 0) and not show.can_wear_both(0, 2)
  show.limits.change = 61
  expect not show.can_wear_both(0, 3)
}

test "a look's extra time counts when changing into it" {
  var show = small_show(7, 1)
  show.looks[3].extra_seconds = 1
  expect not show.can_wear_both(3, 0) and show.can_wear_both(3, 6)
}

test "a look is kept for the model it was sewn for, or else the one it's reserved for" {
  var show = small_show(1, 2)
  show.looks[0].reserved_for = ModelId(0)
  show.record(pair(0, 1), hem(20))
  expect show.keeper(show.looks[0]) == ModelId(0)
  show.revise(pair(0, 1), Alteration { work: "Hem", minutes: 20, is_sewn: true })
  expect show.keeper(show.looks[0]) == ModelId(1)
  show.remove_model(ModelId(1))
  show.remove_model(ModelId(0))
  expect show.keeper(show.looks[0]) is none
}

test "once a model leaves, a look that was sewn for her has to be tried again" {
  var show = small_show(2, 3)
  show.record(pair(0, 0), :fits)
  show.record(pair(0, 1), :no)
  show.record(pair(1, 0), :fits)
  show.record(pair(0, 2), hem(20, is_sewn: true))
  show.remove_model(ModelId(2))
  expect show.verdicts.keys() == [pair(0, 1), pair(1, 0), pair(0, 2)]
}
