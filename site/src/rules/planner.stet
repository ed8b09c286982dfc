// Reshuffles the plan after a change. It starts from the plan before, so that people are only
// moved for a reason.
import ./plan { Plan, Proposal }
import ./promises { casts_alike }
import ./runway
import ./search { Choice, Search, Slot }
import ./show { Show }
import ./tape
import ./wardrobe { Model, Pairing }
import ./workroom { Job }

// Casting a look matters most, and then having someone to try it on. Less sewing and likelier
// fits only settle what's left.
pub const worth_of_cast = 2_000_000
const worth_of_penciled = 20_000

pub fn replan(before: Plan, show: Show) -> Plan {
  claim identical(result.show, show)

  // Changing where a model is, or her call time, never lowers the number of looks cast.
  claim if casts_alike(before.show, show) { result.cast_count() >= before.cast_count() }

  search = search_from(before, show, (position, model) => {
    worth_of_penciled + tape.chance(show.looks[position], model)
  })

  bookings = search.bookings() else panic("the search only keeps casts that can be sewn")
  proposals = show.positions().filter_map(position => {
    pick = try search.slots[position].pick
    Proposal {
      pairing: Pairing { look: show.looks[position].id, model: pick.model },
      booking: bookings.get(position),
    }
  })

  // The search only proposes. No number of pencils makes up for a look that was cast.
  (found, kept) = (Plan(show, proposals), Plan(show, before.proposals()))
  if found.cast_count() >= kept.cast_count() { found } else { kept }
}

// The best cast that the search finds for a show, starting from an earlier plan.
pub fn search_from(before: Plan, show: Show, worth_of_untried: fn(Size, Model) -> Int) -> Search {
  earlier = before.proposals()
  kept = Plan(show, earlier)
  slots = show.positions().map(position => slot_at(kept, position, earlier, worth_of_untried))
  var search = Search(slots, show.limits)
  polish(edit search)
  search
}

// A look's choices, with the best first. A model who has a yes in it is worth a cast look, less the
// minutes of sewing.
pub fn slot_at(
  plan: Plan,
  position: Size,
  earlier: [Proposal],
  worth_of_untried: fn(Size, Model) -> Int,
) -> Slot {
  show = plan.show
  choices = choices_at(plan, position, earlier, worth_of_untried).sorted_by(choice => -choice.worth)
  wearer = plan.role_at(position)?.model
  Slot {
    pick: choices.first_where(choice => wearer == choice.model),
    neighbors: show.positions()
      .filter(other => other != position and not runway.can_wear_both(show, other, position)),
    choices,
  }
}

fn choices_at(
  plan: Plan,
  position: Size,
  earlier: [Proposal],
  worth_of_untried: fn(Size, Model) -> Int,
) -> List<Choice> {
  show = plan.show
  look = show.looks[position]
  plan.possible_wearers(look).filter_map(model => {
    pairing = Pairing { look: look.id, model: model.id }
    verdict = show.verdicts.get(pairing)
      else return Choice { model: model.id, worth: worth_of_untried(position, model) }

    minutes = verdict.minutes_to_sew()
    if minutes > show.limits.sewing_minutes { return none }
    tailor = earlier.first_where(proposal => proposal.pairing == pairing)?.booking?.tailor
    Choice {
      model: model.id,
      worth: worth_of_cast - minutes,
      job: if minutes > 0 { Job { minutes, tailor } } else { none },
      turn: show.verdicts.keys().find(pairing) else panic("it has a verdict"),
    }
  })
}

// Each improvement adds to the cast's worth, so this ends. The cheaper moves are tried first.
fn polish(edit search: Search) {
  for look in 0..search.slots.size { _ = search.improve([look], bumps: 0) }
  while improve_each(edit search) or improve_stranded(edit search) {}
}

fn improve_each(edit search: Search) -> Bool {
  var has_improved = false
  for look in search.short_by(1) {
    if search.improve([look]) { has_improved = true }
  }

  has_improved
}

// Bumping one look may only pay if it makes room for several, so these are tried in pairs, and
// then all together.
fn improve_stranded(edit search: Search) -> Bool {
  stranded = search.short_by(worth_of_penciled)
  for index, second in stranded {
    for first in stranded[..index] {
      if search.improve([first, second]) { return true }
    }
  }

  stranded.size > 2 and search.improve(stranded)
}
