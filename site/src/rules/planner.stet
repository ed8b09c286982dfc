// Reshuffles the plan after a change. It starts from the plan before, so that people are only
// moved for a reason.
import ./plan { Plan, Proposal }
import ./search { Choice, Search, Slot }
import ./show { Show }
import ./tape
import ./wardrobe { Pairing }
import ./workroom { Job }

// Casting a look matters most, and then having someone to try it on. Less sewing and likelier
// fits only settle what's left.
const worth_of_cast = 2_000_000
const worth_of_penciled = 20_000

pub fn replan(before: Plan, show: Show) -> Plan {
  claim identical(result.show, show)

  earlier = before.proposals()
  kept = Plan(show, earlier)
  var search =
    Search(show.positions().map(position => slot_at(kept, position, earlier)), show.limits)
  polish(edit search)

  bookings = search.bookings() else panic("the search only keeps casts that can be sewn")
  proposals = show.positions().filter_map(position => {
    pick = try search.slots[position].pick
    Proposal {
      pairing: Pairing { look: show.looks[position].id, model: pick.model },
      booking: bookings.get(position),
    }
  })

  Plan(show, proposals)
}

fn slot_at(plan: Plan, position: Size, earlier: [Proposal]) -> Slot {
  show = plan.show
  choices = choices_at(show, position, earlier).sorted_by(choice => -choice.worth)
  wearer = plan.role_at(position)?.model
  Slot {
    pick: choices.first_where(choice => wearer == choice.model),
    neighbors: show.positions()
      .filter(other => other != position and not show.can_wear_both(other, position)),
    choices,
  }
}

fn choices_at(show: Show, position: Size, earlier: [Proposal]) -> List<Choice> {
  look = show.looks[position]
  show.candidates(look).filter_map(model => {
    pairing = Pairing { look: look.id, model: model.id }
    verdict = show.verdicts.get(pairing)
      else return Choice { model: model.id, worth: worth_of_penciled + tape.chance(look, model) }

    minutes = verdict.minutes_to_sew()
    if minutes > show.limits.sewing_minutes { return none }
    tailor = earlier.first_where(proposal => proposal.pairing == pairing)?.booking?.tailor
    Choice {
      model: model.id,
      worth: worth_of_cast - minutes,
      job: if minutes > 0 { Job { minutes, tailor } } else { none },
      turn: show.verdicts.keys().find(pairing) else panic("it has a verdict"),
    }
  })
}

// Each improvement adds to the cast's worth, so this ends. The cheaper moves are tried first.
fn polish(edit search: Search) {
  for look in 0..search.slots.size { _ = search.improve([look], bumps: 0) }
  while improve_each(edit search) or improve_stranded(edit search) {}
}

fn improve_each(edit search: Search) -> Bool {
  var has_improved = false
  for look in short_by(search, 1) {
    if search.improve([look]) { has_improved = true }
  }

  has_improved
}

// Bumping one look may only pay if it makes room for several, so these are tried in pairs, and
// then all together.
fn improve_stranded(edit search: Search) -> Bool {
  stranded = short_by(search, worth_of_penciled)
  for index, second in stranded {
    for first in stranded[..index] {
      if search.improve([first, second]) { return true }
    }
  }

  stranded.size > 2 and search.improve(stranded)
}

// The looks that could gain at least this much, with those that could gain most first.
fn short_by(search: Search, least: Int) -> List<Size> {
  looks = List.filled_by(search.slots.size, look => Size(look))
  looks
    .filter(look => search.slots[look].shortfall() >= least)
    .sorted_by(look => -search.slots[look].shortfall())
}
