// Whole evenings at the real size, with a stylist whose answers follow the tape's odds.
import random
import ./attendance { Agenda, in_call_order, model_to_call_back }
import ./fixtures { planned }
import ./prospects { Prospects }
import ./queue { Suggestion, by_usefulness }
import ./wardrobe { Look, Model, ModelId, Whereabouts }

// On any one evening, a pairing always gets the same answer.
fn answer(evening: Int, look: Look, model: Model) -> Verdict {
  var rng = random.new(u64(evening * 10_000 + Int(look.id) * 100 + Int(model.id)))
  if rng.below(100) >= tape.chance(look, model) { return :no }
  if rng.below(4) == 0 { :alter(tape.guess_alteration(look, model)) } else { :fits }
}

fn play(evening: Int, choose: fn(Plan) -> Suggestion?) -> Plan {
  var show = sample_show()
  var plan = planned(show)
  while choose(plan) is some(next) {
    model = show.model(next.pairing.model) else panic("the queue only has the show's models")
    verdict = answer(evening, show.looks[next.position], model)
    show.record(next.pairing, verdict)
    cast_before = plan.cast_count()
    plan = replan(plan, show)

    // No verdict sets the cast back, and a penciled fitting that fits always adds to it.
    expect plan.cast_count() >= cast_before
    if verdict == :fits and next.reason is :penciled(_) { expect plan.cast_count() > cast_before }
  }

  plan
}

test "in four evenings of the sample, every look ends up cast or tried on every model" {
  plan = play(each(0..4), it => fitting_queue(it).first())
  for position, look in plan.show.looks {
    expect plan.is_cast(position)
      or plan.show.models.all(model => plan.show.verdict(look.id, model.id) is not none)
  }
}

test "the queue's order casts as many looks as the running order does, in fewer fittings" {
  set_time_limit(120s)
  by_use = List.filled_by(12, evening => play(evening, it => fitting_queue(it).first()))
  in_order = List.filled_by(
    12,
    evening => play(evening, plan => by_usefulness(plan).min_by(it => it.position)),
  )
  expect by_use.sum(plan => plan.cast_count()) >= in_order.sum(plan => plan.cast_count())
  expect by_use.sum(plan => plan.show.verdicts.size) < in_order.sum(plan => plan.show.verdicts.size)
}

// The looks cast, the fittings and the changes of model, over twelve evenings.
fn totals(queue: fn(Plan) -> List<Suggestion>) -> (Int, Int, Int) {
  plans = List.filled_by(12, evening => play(evening, it => queue(it).first()))
  changes = plans.sum(plan => {
    fitted = plan.show.verdicts.keys()
    List.filled_by(fitted.size - 1, i => fitted[i].model != fitted[i + 1].model).count(it => it)
  })

  (plans.sum(plan => plan.cast_count()), plans.sum(plan => plan.show.verdicts.size), changes)
}

test "staying with a model costs the fittings and saves the changes that README.md gives" {
  set_time_limit(120s)
  expect totals(fitting_queue) == (477, 606, 288)
  expect totals(by_usefulness) == (477, 605, 583)
}

fn pasted_show() -> Show {
  var show = sample_show()
  for look in copy show.looks {
    show.update_look(look.id, Design { ..look.design(), extra_seconds: 0 })
  }

  show
}

test "with too few models, the queue runs out soon after the cast stops growing" {
  set_time_limit(120s)

  // Pasted looks take no extra time. The sample's last two do, so two models have one look fewer.
  (start, most) = each((pasted_show(), 37), (sample_show(), 35))
  var show = copy start
  for model in copy show.models[11..] { show.remove_model(model.id) }
  var plan = planned(show)
  while fitting_queue(plan).first() is some(next) {
    expect show.verdicts.size < 45
    show.record(next.pairing, :fits)
    plan = replan(plan, show)
  }

  expect plan.cast_count() == most
}

fn move(edit plan: Plan, id: ModelId, place: Whereabouts) {
  var show = copy plan.show
  show.set_whereabouts(id, place)
  cast_before = plan.cast_count()
  plan = replan(plan, show)
  expect plan.cast_count() >= cast_before
  expect plan.roles.all(role => role.is_cast or not show.has_gone_home(role.model))
}

// The stylist does all that the queue proposes, and then sends home whoever is here.
fn fit_and_send_home(edit plan: Plan, evening: Int) {
  while fitting_queue(plan).first() is some(next) {
    var show = copy plan.show
    model = show.model(next.pairing.model) else panic("the queue only has the show's models")
    expect model.whereabouts is :here
    show.record(next.pairing, answer(evening, show.looks[next.position], model))
    plan = replan(plan, show)
  }

  for model in copy plan.show.models {
    if model.whereabouts is not :here { continue }
    expect Agenda(plan, fitting_queue(plan), model.id, none).is_free_to_go()
    move(edit plan, model.id, :gone_home)
  }
}

fn first_call_back(plan: Plan) -> Model? {
  plan.looks_with_no_wearer()
    .filter_map(position => model_to_call_back(Prospects(plan), position))
    .first()
}

test "with models coming in threes, each leaves free to go, and no look is left in pencil" {
  set_time_limit(120s)
  evening = each(0..6)
  var plan = planned(sample_show())
  ids = in_call_order(plan.show).map(model => model.id)
  for id in ids { move(edit plan, id, :expected) }
  for three in ids.chunks(3) {
    for id in three { move(edit plan, id, :here) }
    fit_and_send_home(edit plan, evening)
  }

  // Nobody is called back for nothing.
  while first_call_back(plan) is some(model) {
    fittings = plan.show.verdicts.size
    for place in [Whereabouts.expected, Whereabouts.here] { move(edit plan, model.id, place) }
    fit_and_send_home(edit plan, evening)
    expect plan.show.verdicts.size > fittings
  }

  expect plan.roles.all(role => role.is_cast)
  expect plan.cast_count() >= [40, 40, 38, 39, 40, 40][evening]
}

test "the sample evening has someone in every look" {
  plan = sample_evening()
  expect (plan.show.looks.size, plan.show.models.size) == (40, 18)
  expect (plan.cast_count(), plan.roles.size) == (13, 40)
}
