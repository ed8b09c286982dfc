// Chooses which model tries which look next.
import ./plan { Plan, Role, keeps_reservation, takes_a_sewn_look }
import ./promises { is_ruled_out }
import ./prospects { Prospects, hoped_for_wearers }
import ./runway
import ./tape { Chance }
import ./wardrobe { Model, Pairing }

// - `penciled`: a yes casts the look. `understudies` other free models have a fair chance in it.
// - `nobody_free`: everyone who's left is cast too close to it, and she has least to give up.
// - `makes_room`: this look is cast, but moving it could make room for those at the positions.
// - `stands_in`: it's penciled in for a model who's expected, and there's nothing else to try.
pub type Reason =
  | penciled(understudies: Size)
  | nobody_free
  | makes_room(positions: List<Size>)
  | stands_in

pub data Suggestion {
  pairing: Pairing,
  position: Size,
  chance: Chance,
  reason: Reason,
  usefulness: Int = 0,
}

// It's either in such a look, or would make room for one.
pub fn Suggestion.is_for_a_look_with_no_wearer(self, plan: Plan) -> Bool {
  wanted: List<Size> = if @reason is :makes_room(positions) { positions } else { [@position] }
  wanted.any(position => not plan.has_wearer(position))
}

// The pairing has no verdict, nor a no under its names. Its model is here, and its look isn't kept
// for someone else.
spec fn is_open(plan: Plan, fitting: Suggestion) -> Bool {
  look = plan.show.looks.get(fitting.position) else return false
  wearer = fitting.pairing.model
  look.id == fitting.pairing.look
    and not plan.show.verdicts.has(fitting.pairing)
    and not takes_a_sewn_look(plan.show, look.id, wearer)
    and keeps_reservation(plan.show, look, wearer)
    and not is_ruled_out(plan.show, fitting.pairing)
    and any model in plan.show.models { model.id == wearer and model.whereabouts is :here }
}

// It's a long shot, in a look that's penciled in for a model who's expected at a call time.
spec fn is_hasty(plan: Plan, fitting: Suggestion) -> Bool {
  tape.outlook(fitting.chance) is :long_shot and any role in plan.roles {
    role.position == fitting.position and not role.is_cast and any model in plan.show.models {
      model.id == role.model and model.whereabouts is :expected and model.call is not none
    }
  }
}

// The fittings that are worth doing. It stays with the model of the latest verdict while she's here
// and has looks penciled in, so that she can go home the sooner.
pub fn fitting_queue(plan: Plan) -> List<Suggestion> {
  // A pairing that has a verdict, such as a no, is never proposed again, and nor is one that
  // couldn't be worn.
  claim every suggestion in result { is_open(plan, suggestion) }

  usual = by_usefulness(plan)
  latest = plan.show.verdicts.keys().last() else return usual
  hers = plan.roles_of(latest.model)
    .filter_map(role => penciled_fitting(plan, role))
    .sorted_by(fitting => -fitting.usefulness)
  hers + usual.filter(other => hers.all(fitting => fitting.pairing != other.pairing))
}

// The queue's usual order, which takes no account of who was fitted last.
pub fn by_usefulness(plan: Plan) -> List<Suggestion> {
  claim every suggestion in result { is_open(plan, suggestion) }

  prospects = Prospects(plan)
  var queue = List<Suggestion>()
  for position in plan.show.positions() {
    suggestion = suggestion_for(prospects, position) else continue

    // A fitting may make room for several looks, and one with no wearer is what keeps its model
    // here.
    match queue.find_where(other => other.pairing == suggestion.pairing) {
      some(at) => if suggestion.is_for_a_look_with_no_wearer(plan)
          and not queue[at].is_for_a_look_with_no_wearer(plan) {
        queue[at] = suggestion
      }
      none => queue.push(suggestion)
    }
  }

  // The penciled looks are settled first, since each yes to one of those adds to the cast.
  if queue.all(it => it.reason is not :penciled(_)) and way_round(plan) is some(way) {
    return [way] + queue.filter(other => other.pairing != way.pairing)
  }

  if queue.is_empty() { return stand_ins(plan) }
  queue.sorted_by(suggestion => -suggestion.usefulness)
}

// The model who's penciled in for a look, if she's expected.
pub fn absentee(plan: Plan, position: Size) -> Model? {
  role = try plan.role_at(position)
  model = try plan.show.model(role.model)
  if model.whereabouts is :expected and not role.is_cast { model } else { none }
}

// Those who could take over an absentee's look and give up nothing, with the likeliest fit first.
// If she has a call time, she's a better hope than a long shot.
fn stand_ins(plan: Plan) -> List<Suggestion> {
  claim every fitting in result { is_open(plan, fitting) }
  claim every fitting in result { not is_hasty(plan, fitting) }

  plan.show.positions()
    .filter(position => absentee(plan, position) is not none)
    .flat_map(position => fittings_of(plan, position, :stands_in))
    .filter(it => plan.in_the_way(it.position, it.pairing.model).is_empty())
    .filter(
      it => absentee(plan, it.position)?.call is none or tape.outlook(it.chance) != :long_shot
    )
    .sorted_by(it => -it.chance)
}

// A look with no wearer may need a yes in several fittings, some of them far off in the running
// order. This is the least likely of them, so that few are wasted if it comes to nothing.
fn way_round(plan: Plan) -> Suggestion? {
  claim if result is some(fitting) { is_open(plan, fitting) }

  without_wearer = plan.looks_with_no_wearer()
  if without_wearer.is_empty() { return none }
  wearers = hoped_for_wearers(plan)
  freed = without_wearer.filter(position => wearers[position] is not none)
  if freed.is_empty() { return none }

  var needed = List<Suggestion>()
  for position in freed + plan.show.positions().filter(it => plan.is_cast(it)) {
    invariant every fitting in needed { is_open(plan, fitting) }

    reason: Reason = if plan.is_cast(position) { :makes_room(copy freed) } else { :nobody_free }
    fittings = fittings_of(plan, position, reason)
    if fittings.first_where(it => wearers[position] == it.pairing.model) is some(hers) {
      needed.push(hers)
    }
  }

  needed.min_by(fitting => fitting.chance)
}

fn suggestion_for(prospects: Prospects, position: Size) -> Suggestion? {
  claim if result is some(fitting) { is_open(prospects.plan, fitting) }

  plan = prospects.plan
  role = plan.role_at(position) else return easiest(
    prospects,
    position,
    ways_to_make_room(plan, position) + fittings_of(plan, position, :nobody_free),
  )
  if role.is_cast { return none }

  penciled = try penciled_fitting(plan, role)
  if tape.outlook(penciled.chance) != :long_shot { return penciled }
  easiest(prospects, position, [penciled] + ways_to_make_room(plan, position))
}

// A fitting's usefulness is the share of its look's hopes that rest on this model. So the looks
// with nobody to fall back on are tried first, while there's still room to reshuffle after a no.
fn penciled_fitting(plan: Plan, role: Role) -> Suggestion? {
  claim if result is some(fitting) { is_open(plan, fitting) }

  look = plan.show.looks[role.position]
  free = untried(plan, role.position)
    .filter(model => plan.in_the_way(role.position, model.id).is_empty())
  fallbacks = free.filter(model => model.id != role.model).map(model => tape.chance(look, model))
  understudies = fallbacks.count(chance => tape.outlook(chance) != :long_shot)

  fittings = fittings_of(plan, role.position, :penciled(understudies))
  hers = try fittings.first_where(fitting => fitting.pairing.model == role.model)
  hopes = hers.chance + fallbacks.sum(chance => Int(chance))
  Suggestion { ..hers, usefulness: 1000 * hers.chance / hopes }
}

// A look that has had a yes may be kept out by its model's other looks, or by others' sewing.
fn ways_to_make_room(plan: Plan, position: Size) -> List<Suggestion> {
  claim every fitting in result { is_open(plan, fitting) }

  look = plan.show.looks[position]
  var ways = List<Suggestion>()
  for model in plan.candidates(look) {
    verdict = plan.show.verdict(look.id, model.id) else continue
    if verdict.minutes_to_sew() > plan.show.limits.sewing_minutes { continue }
    for other in blockers(plan, position, model) {
      is_near = not runway.can_wear_both(plan.show, other, position)
      fittings = fittings_of(plan, other, :makes_room([position]))
      ways += fittings.filter(fitting => not (is_near and fitting.pairing.model == model.id))
    }
  }

  ways
}

fn blockers(plan: Plan, position: Size, model: Model) -> List<Size> {
  nearby = plan.in_the_way(position, model.id)
  if not nearby.is_empty() { return nearby }
  plan.roles.filter(role => role.booking is not none).map(role => role.position)
}

// The fitting whose model has the fewest looks to give up, and then the best chance, of those that
// could add the wanted look to the cast.
fn easiest(prospects: Prospects, wanted: Size, fittings: [Suggestion]) -> Suggestion? {
  fittings
    .sorted_by(it => (prospects.plan.in_the_way(it.position, it.pairing.model).size, -it.chance))
    .first_where(it => prospects.adds_if_others_fit(wanted, it.position, it.pairing.model))
}

fn untried(plan: Plan, position: Size) -> List<Model> {
  look = plan.show.looks[position]
  plan.possible_wearers(look).filter(model => plan.show.verdict(look.id, model.id) is none)
}

// Every fitting of this look that could be done now.
fn fittings_of(plan: Plan, position: Size, reason: Reason) -> List<Suggestion> {
  claim every fitting in result { is_open(plan, fitting) }

  look = plan.show.looks[position]
  untried(plan, position).filter(model => model.whereabouts is :here).map(model => {
    pairing = Pairing { look: look.id, model: model.id }
    Suggestion { pairing, position, chance: tape.chance(look, model), reason }
  })
}
