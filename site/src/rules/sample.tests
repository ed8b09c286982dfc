// Whole evenings at the real size, with a stylist whose answers follow the tape's odds.
import random
import ./fixtures { planned }
import ./queue { Suggestion, by_usefulness }
import ./wardrobe { Look, Model }

// On any one evening, a pairing always gets the same answer.
fn answer(evening: Int, look: Look, model: Model) -> Verdict {
  var rng = random.new(u64(evening * 10_000 + Int(look.id) * 100 + Int(model.id)))
  if rng.below(100) >= tape.chance(look, model) { return :no }
  if rng.below(4) == 0 { :alter(tape.guess_alteration(look, model)) } else { :fits }
}

fn play(evening: Int, choose: fn(Plan) -> Suggestion?) -> Plan {
  var show = sample_show()
  var plan = planned(show)
  while choose(plan) is some(next) {
    model = show.model(next.pairing.model) else panic("the queue only has the show's models")
    verdict = answer(evening, show.looks[next.position], model)
    show.record(next.pairing, verdict)
    cast_before = plan.cast_count()
    plan = replan(plan, show)

    // No verdict sets the cast back, and a penciled fitting that fits always adds to it.
    expect plan.cast_count() >= cast_before
    if verdict == :fits and next.reason is :penciled(_) { expect plan.cast_count() > cast_before }
  }

  plan
}

test "the queue only gives up on a look once everyone has tried it" {
  plan = play(each(0..4), it => fitting_queue(it).first())
  for position, look in plan.show.looks {
    expect plan.is_cast(position)
      or plan.show.models.all(model => plan.show.verdict(look.id, model.id) is not none)
  }
}

test "the queue's order casts as many looks as the running order does, in fewer fittings" {
  set_time_limit(120s)
  by_use = List.filled_by(12, evening => play(evening, it => fitting_queue(it).first()))
  in_order = List.filled_by(
    12,
    evening => play(evening, plan => by_usefulness(plan).min_by(it => it.position)),
  )
  expect by_use.sum(plan => plan.cast_count()) >= in_order.sum(plan => plan.cast_count())
  expect by_use.sum(plan => plan.show.verdicts.size) < in_order.sum(plan => plan.show.verdicts.size)
}

// The looks cast, the fittings and the changes of model, over twelve evenings.
fn totals(queue: fn(Plan) -> List<Suggestion>) -> (Int, Int, Int) {
  plans = List.filled_by(12, evening => play(evening, it => queue(it).first()))
  changes = plans.sum(plan => {
    fitted = plan.show.verdicts.keys()
    List.filled_by(fitted.size - 1, i => fitted[i].model != fitted[i + 1].model).count(it => it)
  })

  (plans.sum(plan => plan.cast_count()), plans.sum(plan => plan.show.verdicts.size), changes)
}

test "staying with a model costs the fittings and saves the changes that README.md gives" {
  set_time_limit(120s)
  expect totals(fitting_queue) == (477, 606, 288)
  expect totals(by_usefulness) == (477, 605, 583)
}

test "the sample evening has someone in every look" {
  plan = sample_evening()
  expect (plan.show.looks.size, plan.show.models.size) == (40, 18)
  expect (plan.cast_count(), plan.roles.size) == (13, 40)
}
