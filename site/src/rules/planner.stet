// Reshuffles the plan after a change. It starts from the plan before, so that people are only
// moved for a reason.
import ./plan { Plan, Proposal }
import ./promises { casts_alike }
import ./runway
import ./search { Choice, Search, Slot }
import ./show { Show }
import ./tape
import ./wardrobe { Model, ModelId, Pairing }
import ./workroom { Job }

// Casting a look matters most, and then having someone to try it on. Less sewing and likelier
// fits only settle what's left.
const worth_of_cast = 2_000_000
const worth_of_penciled = 20_000

pub fn replan(before: Plan, show: Show) -> Plan {
  claim identical(result.show, show)

  // Changing where a model is, or her call time, never lowers the number of looks cast.
  claim if casts_alike(before.show, show) { result.cast_count() >= before.cast_count() }

  search = search_from(before, show, (position, model) => {
    worth_of_penciled + tape.chance(show.looks[position], model)
  })

  bookings = search.bookings() else panic("the search only keeps casts that can be sewn")
  proposals = show.positions().filter_map(position => {
    pick = try search.slots[position].pick
    Proposal {
      pairing: Pairing { look: show.looks[position].id, model: pick.model },
      booking: bookings.get(position),
    }
  })

  // The search only proposes. No number of pencils makes up for a look that was cast.
  (found, kept) = (Plan(show, proposals), Plan(show, before.proposals()))
  if found.cast_count() >= kept.cast_count() { found } else { kept }
}

// Who would wear each look if every fitting that's left ended in a yes.
pub fn hoped_for_wearers(plan: Plan) -> List<ModelId?> {
  search = search_from(plan, plan.show, (position, model) => worth_of_hope(plan, position, model))
  search.slots.map(slot => slot.pick?.model)
}

// A yes that's only hoped for is worth less than the longest alteration that has been pinned. Few
// and likely fittings are best, and then those on models who have nothing to give up.
fn worth_of_hope(plan: Plan, position: Size, model: Model) -> Int {
  doubt = 100 - tape.chance(plan.show.looks[position], model)
  worth_of_cast - 7_000 - 1_000 * doubt - 100 * plan.in_the_way(position, model.id).size
}

// The cast as it stands, without the pencils, for asking what a fitting could lead to. Every
// choice is worth the same, so a chain of moves only gains by casting one more look.
pub type Prospects { show: Show, slots: List<Slot> }

pub fn Prospects.new(plan: Plan) -> Prospects {
  earlier = plan.proposals()
  slots = plan.show.positions().map(position => {
    slot = slot_at(plan, position, earlier, (at, model) => tape.chance(plan.show.looks[at], model))
    Slot {
      ..slot,
      choices: slot.choices.map(choice => Choice { ..choice, worth: 1 }),
      pick: if plan.is_cast(position) {
        slot.pick.map(it => Choice { ..it, worth: 1 })
      } else {
        none
      },
    }
  })

  Prospects { show: plan.show, slots }
}

// Whether a yes for this model in the look at `tried` could add the look at `wanted` to the cast,
// if the other fittings that can still be done went well. If those are two looks, the fitting is
// to make room for someone who has had a yes in the wanted one.
pub fn Prospects.could_add(self, wanted: Size, tried: Size, model: ModelId) -> Bool {
  var slots = copy @slots
  slots[tried].choices.retain(choice => choice.model == model)
  if tried != wanted {
    look = @show.looks[wanted].id
    slots[wanted].choices.retain(choice => @show.verdict(look, choice.model) is not none)
  }

  var search = Search(slots, @show.limits)
  search.improve(if tried == wanted { [wanted] } else { [wanted, tried] })
}

// Whether a Fits for this model would add the look at `wanted` to the cast, with no other fitting.
pub fn Prospects.would_add(self, wanted: Size, model: ModelId) -> Bool {
  var slots = copy @slots
  for position in 0..slots.size {
    look = @show.looks[position].id
    slots[position].choices.retain(choice => @show.verdict(look, choice.model) is not none)
  }

  slots[wanted].choices = [Choice { model, worth: 1 }]
  var search = Search(slots, @show.limits)
  if search.improve([wanted]) { return true }

  // Giving up a look for it may still pay, if that makes room for a second.
  for other in short_by(search, 1) {
    if other != wanted and search.improve([wanted, other]) {
      return search.slots[wanted].pick is not none
    }
  }

  false
}

fn search_from(before: Plan, show: Show, worth_of_untried: fn(Size, Model) -> Int) -> Search {
  earlier = before.proposals()
  kept = Plan(show, earlier)
  slots = show.positions().map(position => slot_at(kept, position, earlier, worth_of_untried))
  var search = Search(slots, show.limits)
  polish(edit search)
  search
}

fn slot_at(
  plan: Plan,
  position: Size,
  earlier: [Proposal],
  worth_of_untried: fn(Size, Model) -> Int,
) -> Slot {
  show = plan.show
  choices = choices_at(plan, position, earlier, worth_of_untried).sorted_by(choice => -choice.worth)
  wearer = plan.role_at(position)?.model
  Slot {
    pick: choices.first_where(choice => wearer == choice.model),
    neighbors: show.positions()
      .filter(other => other != position and not runway.can_wear_both(show, other, position)),
    choices,
  }
}

fn choices_at(
  plan: Plan,
  position: Size,
  earlier: [Proposal],
  worth_of_untried: fn(Size, Model) -> Int,
) -> List<Choice> {
  show = plan.show
  look = show.looks[position]
  plan.possible_wearers(look).filter_map(model => {
    pairing = Pairing { look: look.id, model: model.id }
    verdict = show.verdicts.get(pairing)
      else return Choice { model: model.id, worth: worth_of_untried(position, model) }

    minutes = verdict.minutes_to_sew()
    if minutes > show.limits.sewing_minutes { return none }
    tailor = earlier.first_where(proposal => proposal.pairing == pairing)?.booking?.tailor
    Choice {
      model: model.id,
      worth: worth_of_cast - minutes,
      job: if minutes > 0 { Job { minutes, tailor } } else { none },
      turn: show.verdicts.keys().find(pairing) else panic("it has a verdict"),
    }
  })
}

// Each improvement adds to the cast's worth, so this ends. The cheaper moves are tried first.
fn polish(edit search: Search) {
  for look in 0..search.slots.size { _ = search.improve([look], bumps: 0) }
  while improve_each(edit search) or improve_stranded(edit search) {}
}

fn improve_each(edit search: Search) -> Bool {
  var has_improved = false
  for look in short_by(search, 1) {
    if search.improve([look]) { has_improved = true }
  }

  has_improved
}

// Bumping one look may only pay if it makes room for several, so these are tried in pairs, and
// then all together.
fn improve_stranded(edit search: Search) -> Bool {
  stranded = short_by(search, worth_of_penciled)
  for index, second in stranded {
    for first in stranded[..index] {
      if search.improve([first, second]) { return true }
    }
  }

  stranded.size > 2 and search.improve(stranded)
}

// The looks that could gain at least this much, with those that could gain most first.
fn short_by(search: Search, least: Int) -> List<Size> {
  looks = List.filled_by(search.slots.size, look => Size(look))
  looks
    .filter(look => search.slots[look].shortfall() >= least)
    .sorted_by(look => -search.slots[look].shortfall())
}
