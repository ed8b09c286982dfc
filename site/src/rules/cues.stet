// What a model's dresser needs to know.
import ./plan { Plan, Role, leaves_time_to_change }
import ./runway
import ./wardrobe { ModelId }

// A change is quick if it has fewer than this many seconds to spare.
pub const quick_margin = 30

// Both are in seconds.
pub data Change { available: Int, needed: Int }

pub fn Change.is_quick(self) -> Bool { @available - @needed < quick_margin }

// `goes_out` is in seconds from the start of the show. A model's first look has no change.
pub data Cue { role: Role, goes_out: Int, change: Change? }

pub fn cues_for(plan: Plan, model: ModelId) -> List<Cue> {
  // No dresser is handed a change that can't be made.
  claim every cue in result {
    if cue.change is some(change) { change.needed <= change.available }
  }

  claim every cue in result { cue.goes_out == runway.time_of(plan.show, cue.role.position) }

  show = plan.show
  roles = plan.roles_of(model)
  var cues = List<Cue>()
  for role in roles {
    previous = roles.last_where(other => other.position < role.position)

    // The plan's claim about changing time applies to these two roles.
    prove plan.roles.has(role)
    prove if previous is some(it) { plan.roles.has(it) and leaves_time_to_change(show, it, role) }
    change = previous.map(it => Change {
      available: runway.time_backstage(show, it.position, role.position),
      needed: runway.time_to_change(show, show.looks[role.position]),
    })

    cues.push(Cue { role, goes_out: runway.goes_out(show, role.position), change })
  }

  cues
}
