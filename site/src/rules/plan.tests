import ./fixtures { hem, pair, small_show }

fn ask(look: Int, model: Int) -> Proposal { Proposal { pairing: pair(look, model) } }

fn book(look: Int, tailor: Size, start: Minutes, end: Minutes) -> Proposal {
  Proposal { pairing: pair(look, look), booking: Booking { tailor, start, end } }
}

fn positions(plan: Plan) -> List<Size> { plan.roles.map(role => role.position) }

test "a look that comes too soon for its model is left out" {
  plan = Plan(small_show(7, 1), [ask(3, 0), ask(1, 0), ask(5, 0), ask(6, 0), ask(0, 0)])
  expect positions(plan) == [3, 6, 0]
}

test "a look is cast if it fits, penciled if it's untried, and left out if it was rejected" {
  var show = small_show(3, 3)
  show.record(pair(0, 0), :fits)
  show.record(pair(1, 0), :fits)
  show.record(pair(2, 2), :no)
  plan = Plan(show, [ask(0, 0), ask(1, 1), ask(2, 2)])
  expect plan.roles.map(role => (role.position, role.is_cast)) == [(0, true), (1, false)]
}

test "an alteration needs a free tailor for its whole length, within the hours left" {
  var show = small_show(2, 2)
  show.record(pair(0, 0), hem(40))
  show.record(pair(1, 1), hem(20))
  expect positions(Plan(show, [book(0, 0, 0, 40), book(1, 0, 40, 60)])) == [0, 1]

  bad = each(
    ask(1, 1),
    book(1, 0, 39, 59),
    book(1, 0, 41, 61),
    book(1, 0, 40, 59),
    book(1, 1, 0, 20),
  )
  expect positions(Plan(show, [book(0, 0, 0, 40), bad])) == [0]
}

test "a look isn't given to a stranger, to two models, or away from its keeper" {
  var show = small_show(2, 3)
  show.reserve(show.looks[1].id, ModelId(2))
  plan = Plan(show, [ask(9, 0), ask(0, 9), ask(0, 0), ask(0, 1), ask(1, 1), ask(1, 2)])
  expect plan.roles.map(role => plan.pairing_of(role)) == [pair(0, 0), pair(1, 2)]
}

test "a model who has gone home keeps the look that she's cast in, but no pencil" {
  var show = small_show(4, 1)
  show.record(pair(0, 0), :fits)
  show.set_whereabouts(ModelId(0), :gone_home)
  expect positions(Plan(show, [ask(3, 0), ask(0, 0)])) == [0]
}
