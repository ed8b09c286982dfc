// Who's coming, who can go, and who's needed back.
import extra/text_order
import ./plan { Plan, keeps_reservation, takes_a_sewn_look }
import ./promises { is_ruled_out }
import ./prospects { Prospects }
import ./queue { Suggestion }
import ./runway
import ./show { Show }
import ./tape
import ./wardrobe { Look, Model, ModelId, Pairing }

// By call time and then by name, with those who have no time last.
pub fn in_call_order(show: Show) -> List<Model> {
  claim is_permutation(result, show.models)
  claim every i in 1..result.size {
    if result[i].call is some(later) { result[i - 1].call is some(earlier) and earlier <= later }
  }

  show.models.sorted_by(
    model => (
      model.call is none,
      model.call.map(it => Int(it)) else 0,
      text_order.sort_key(model.name),
    )
  )
}

spec fn has_no_wearer(plan: Plan, position: Size) -> Bool {
  every role in plan.roles { role.position != position }
}

// What keeps a model from going home. `due` has the looks that are penciled in for her, and those
// that the queue has her try for the sake of a look with no wearer. `to_try` has those, and the one
// that she's trying on the card.
pub type Agenda { pub readonly due: List<Size>, pub readonly to_try: List<Size> }

pub fn Agenda.is_free_to_go(self) -> Bool {
  claim result == every position: Size { not @to_try.has(position) }

  @to_try.is_empty()
}

pub fn Agenda.new(plan: Plan, queue: [Suggestion], model: ModelId, on_card: Pairing?) -> Agenda {
  claim every position: Size {
    is_penciled = any role in plan.roles {
      role.position == position and role.model == model and not role.is_cast
    }

    is_on_card = plan.show.looks.get(position) is some(look)
      and on_card == Pairing { look: look.id, model }
    is_needed = position < plan.show.looks.size and any fitting in queue {
      fitting.position == position and fitting.pairing.model == model and match fitting.reason {
        :makes_room(wanted) => any other in wanted { has_no_wearer(plan, other) }
        else => has_no_wearer(plan, position)
      }
    }

    result.due.has(position) == (is_penciled or is_needed)
      and result.to_try.has(position) == (is_penciled or is_needed or is_on_card)
  }

  penciled = plan.penciled_for(model)
  needed = queue.filter(it => it.pairing.model == model and it.is_for_a_look_with_no_wearer(plan))
  positions = plan.show.positions()
  due = positions.filter(at => penciled.has(at) or needed.any(it => it.position == at))
  to_try = positions.filter(at => {
    pairing = Pairing { look: plan.show.looks[at].id, model }
    due.has(at) or (on_card is some(shown) and shown == pairing)
  })

  Agenda { due, to_try }
}

// She has gone home, may wear the look, and hasn't tried it.
spec fn could_be_called_back(plan: Plan, position: Size, model: Model) -> Bool {
  look = plan.show.looks[position]
  model.whereabouts is :gone_home
    and not takes_a_sewn_look(plan.show, look.id, model.id)
    and keeps_reservation(plan.show, look, model.id)
    and not plan.show.verdicts.has(Pairing { look: look.id, model: model.id })
    and not is_ruled_out(plan.show, Pairing { look: look.id, model: model.id })
}

spec fn has_none_too_close(plan: Plan, position: Size, model: Model) -> Bool {
  every role in plan.roles {
    if role.is_cast and role.model == model.id and role.position != position {
      runway.can_wear_both(plan.show, role.position, position)
    }
  }
}

// One who has no cast look too close, or else one whose Fits alone would add the look to the cast.
// The likeliest fit wins, and then the first by name.
pub fn model_to_call_back(prospects: Prospects, position: Size) -> Model? {
  require position < prospects.plan.show.looks.size
  spec wanted = prospects.plan.show.looks[position]
  claim if result is some(model) {
    prospects.plan.show.models.has(model) and could_be_called_back(prospects.plan, position, model)
  }

  claim every other in prospects.plan.show.models {
    if could_be_called_back(prospects.plan, position, other)
        and has_none_too_close(prospects.plan, position, other) {
      result is some(model)
        and has_none_too_close(prospects.plan, position, model)
        and tape.chance(wanted, model) >= tape.chance(wanted, other)
    }
  }

  plan = prospects.plan
  look = plan.show.looks[position]
  gone = plan.candidates(look).filter(
    model => model.whereabouts is :gone_home and plan.show.verdict(look.id, model.id) is none
  )
  idle = gone.filter(model => plan.in_the_way(position, model.id).is_empty())
  prove every model in gone {
    plan.show.models.has(model) and could_be_called_back(plan, position, model)
  }

  prove every other in plan.show.models {
    if could_be_called_back(plan, position, other) { gone.has(other) }
  }

  prove every other in gone { idle.has(other) == has_none_too_close(plan, position, other) }
  if not idle.is_empty() { return likeliest(look, idle) }
  likeliest(look, gone.filter(model => prospects.adds_by_her_fits_alone(position, model.id)))
}

fn likeliest(look: Look, models: [Model]) -> Model? {
  claim if result is some(model) { models.has(model) }
  claim every other in models {
    result is some(model) and tape.chance(look, model) >= tape.chance(look, other)
  }

  models.min_by(model => (-tape.chance(look, model), text_order.sort_key(model.name)))
}

// The model whom a look is reserved for, if she went home without trying it.
pub fn missed_keeper(show: Show, look: Look) -> ModelId? {
  show.keepers(look).first_where(it => show.has_gone_home(it) and show.verdict(look.id, it) is none)
}
