import random
import ./fixtures { hem, join, pair, planned, redesign, remeasure, small_show }
import ./show { Verdict }

// Each look's model, with a question mark if she's only penciled in.
fn wearers(plan: Plan) -> Text {
  plan.show.positions()
    .map(position => {
      role = plan.role_at(position) else return "-"
      if role.is_cast { "{Int(role.model)}" } else { "{Int(role.model)}?" }
    })
    .join(" ")
}

fn after(plan: Plan, pairing: Pairing, verdict: Verdict) -> Plan {
  var show = copy plan.show
  show.record(pairing, verdict)
  replan(plan, show)
}

test "looks are penciled in until the models run out" {
  expect wearers(planned(small_show(6, 3))) == "0? 1? 2? 0? 1? 2?"
  expect wearers(planned(small_show(5, 2))) == "0? 1? - 0? 1?"
  expect wearers(planned(small_show(2, 0))) == "- -"
  expect wearers(planned(small_show(0, 2))) == ""
}

test "a look goes to the model that the tape favors" {
  var show = small_show(2, 2)
  redesign(edit show, 1, it => it.cut_for.waist = 70)
  remeasure(edit show, 0, it => it.waist = 70)
  expect wearers(planned(show)) == "1? 0?"
}

test "a no reshuffles the others to make room" {
  expect wearers(after(planned(small_show(2, 2)), pair(0, 0), :no)) == "1? 0?"
}

test "of two looks that fit one model, she keeps the one that nobody else can wear" {
  var plan = after(planned(small_show(2, 2)), pair(0, 0), :fits)
  plan = after(after(plan, pair(1, 1), :no), pair(1, 0), :fits)
  expect wearers(plan) == "1? 0"
}

test "one long alteration gives way to two short ones" {
  var plan = after(planned(small_show(3, 3)), pair(0, 0), hem(50))
  plan = after(after(plan, pair(1, 1), hem(30)), pair(2, 2), hem(30))
  expect wearers(plan) == "- 1 2"
}

test "a look that a group brings too close loses its model, and gets her back when it's parted" {
  plan = after(after(planned(small_show(4, 1)), pair(0, 0), :fits), pair(3, 0), :fits)
  var show = copy plan.show
  join(edit show, [2])
  joined = replan(plan, show)
  expect wearers(joined) == "0 - - -"
  expect wearers(replan(joined, plan.show)) == "0 - - 0"
}

// The most looks that can be cast, and then the most that can be penciled in beside them, by trying
// every assignment. It's written for `small_show`'s limits, and shares no code with the search.
fn best_possible(show: Show, given: [Int], minutes: Int) -> (Int, Int) {
  look = given.size
  if look == show.looks.size { return (0, 0) }

  var best = best_possible(show, given + [-1], minutes)
  for model in 0..show.models.size {
    verdict = show.verdicts.get(pair(look, model))
    total = minutes + if verdict is some(:alter(it)) { it.minutes } else { 0 }
    if verdict is some(:no) or total > 60 or given[max(0, look - 2)..].has(model) { continue }
    (cast, penciled) = best_possible(show, given + [Int(model)], total)
    found = if verdict is none { (cast, penciled + 1) } else { (cast + 1, penciled) }
    if found > best { best = found }
  }

  best
}

test "in a small show, the plan is as full as any could be after each verdict" (seed: u32) {
  var rng = random.new(seed)
  verdicts: List<Verdict> = [:fits, :fits, :no, :no, hem(10), hem(25), hem(45), hem(70)]
  var plan = planned(small_show(6, 3))
  for _ in 0..14 {
    plan = after(plan, pair(rng.below(6), rng.below(3)), verdicts[rng.below(verdicts.size)])
    cast = Int(plan.cast_count())
    expect (cast, plan.roles.size - cast) == best_possible(plan.show, [], 0)
  }
}
