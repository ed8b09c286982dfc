// Who wears what, and who sews what. The page draws only a Plan, so it can't show an assignment
// that breaks the claims here, whatever the search proposes and whatever was saved.
import json { Json }
import ./limits { Minutes }
import ./noes
import ./promises { casts_alike, is_ruled_out, is_sewn_on }
import ./runway
import ./show { Show }
import ./wardrobe { Look, LookId, Model, ModelId, Pairing }

// A stretch of one tailor's time, in minutes from now.
pub data Booking { tailor: Size, start: Minutes, end: Minutes }

// A model in the look at one position. If it isn't cast, it's only penciled in.
pub data Role { position: Size, model: ModelId, is_cast: Bool, booking: Booking? }

// A role that's being asked for. It names its look, so that it outlasts a new running order.
pub data Proposal { pairing: Pairing, booking: Booking? = none }
pub Proposal is Json

// `ruled_out` is kept here, since comparing names is too slow to do for every question.
pub type Plan { pub readonly show: Show, pub readonly roles: List<Role>, ruled_out: Set<Pairing> }
  claim every pairing: Pairing { @ruled_out.has(pairing) == is_ruled_out(@show, pairing) }
  claim every role in @roles { role.position < @show.looks.size }
  // A model is never given two looks closer together than the changing time allows.
  claim every first in @roles {
    every second in @roles { leaves_time_to_change(@show, first, second) }
  }
  // Nor is she sent out in two looks at the same moment, even if changing takes no time.
  claim every first in @roles {
    every second in @roles {
      if first.model == second.model and first.position != second.position {
        runway.time_of(@show, first.position) != runway.time_of(@show, second.position)
      }
    }
  }
  // A rejected pairing is neither cast nor penciled in.
  claim every role in @roles {
    @show.verdict(@show.looks[role.position].id, role.model) != some(:no)
  }
  // Nor does it return under names that read the same.
  claim every role in @roles {
    not is_ruled_out(@show, Pairing { look: @show.looks[role.position].id, model: role.model })
  }
  // A look counts as cast only after it has been tried on that model.
  claim every role in @roles {
    role.is_cast
      == (@show.verdict(@show.looks[role.position].id, role.model) is some(:fits | :alter(_)))
  }
  // A wearer is one of the show's models.
  claim every role in @roles {
    any model in @show.models { model.id == role.model }
  }
  // No look is penciled in for a model who has gone home.
  claim every role in @roles {
    role.is_cast or every model in @show.models {
      model.id != role.model or model.whereabouts is not :gone_home
    }
  }
  // Once a look is sewn for a model, nobody else is given it.
  claim every role in @roles {
    not takes_a_sewn_look(@show, @show.looks[role.position].id, role.model)
  }
  // A reserved look goes to nobody else, unless it has been sewn for her.
  claim every role in @roles {
    keeps_reservation(@show, @show.looks[role.position], role.model)
  }
  // Each alteration that the cast needs is booked with a tailor, within the hours left.
  claim every role in @roles { is_sewn_in_time(@show, role) }
  // No look has two wearers, and no tailor has two jobs at once.
  claim every later in 0..@roles.size {
    every earlier in 0..later { are_separate(@roles[earlier], @roles[later]) }
  }

pub spec fn leaves_time_to_change(show: Show, first: Role, second: Role) -> Bool {
  if first.model == second.model and first.position < second.position {
    comes_off = runway.time_of(show, first.position) + show.limits.walk
    is_dressed = comes_off + show.limits.change + show.looks[second.position].extra_seconds
    is_dressed <= runway.time_of(show, second.position)
  } else {
    true
  }
}

pub spec fn takes_a_sewn_look(show: Show, look: LookId, wearer: ModelId) -> Bool {
  any model in show.models {
    model.id != wearer and is_sewn_on(show.verdicts, look, model.id)
  }
}

pub spec fn keeps_reservation(show: Show, look: Look, wearer: ModelId) -> Bool {
  look.reserved_for is none
    or look.reserved_for == wearer
    or is_sewn_on(show.verdicts, look.id, wearer)
}

spec fn is_sewn_in_time(show: Show, role: Role) -> Bool {
  verdict = show.verdict(show.looks[role.position].id, role.model)
  if verdict is some(:alter(alteration)) and not alteration.is_sewn {
    role.booking is some(booking)
      and booking.tailor < show.limits.tailors
      and booking.start + alteration.minutes == booking.end
      and booking.end <= show.limits.sewing_minutes
  } else {
    role.booking is none
  }
}

spec fn are_separate(a: Role, b: Role) -> Bool {
  if a.position == b.position { return false }
  (some(one), some(other)) = (a.booking, b.booking) else return true
  one.tailor != other.tailor or one.end <= other.start or other.end <= one.start
}

spec fn is_carried_over(earlier: Plan, show: Show, proposals: [Proposal]) -> Bool {
  casts_alike(earlier.show, show)
    and proposals.size == earlier.roles.size
    and every i, role in earlier.roles {
      proposals[i] == Proposal { pairing: earlier.pairing_of(role), booking: role.booking }
    }
}

// Takes each proposal in turn, and leaves out those that would break a rule.
pub fn Plan.new(take show: Show, proposals: [Proposal]) -> Plan {
  claim identical(result.show, show)

  // Wherever the models are, an earlier plan's cast still stands.
  claim every earlier: Plan {
    if is_carried_over(earlier, show, proposals) { result.cast_count() == earlier.cast_count() }
  }

  var plan = Plan { ruled_out: noes.ruled_out(show), show, roles: [] }
  for at, proposal in proposals {
    invariant every earlier: Plan {
      if is_carried_over(earlier, plan.show, proposals) {
        plan.cast_count() == earlier.roles[..at].count(it => it.is_cast)
          and every kept in plan.roles {
            any i in 0..at { earlier.roles[i] == kept }
          }
      }
    }

    prove every earlier: Plan {
      if is_carried_over(earlier, plan.show, proposals) {
        not is_ruled_out(plan.show, proposal.pairing)
      }
    }

    if plan.rules_out(proposal.pairing) { continue }
    role = role_for(plan.show, proposal) else continue
    prove every earlier: Plan {
      if is_carried_over(earlier, plan.show, proposals) { role == earlier.roles[at] }
    }

    prove every earlier: Plan {
      if is_carried_over(earlier, plan.show, proposals) {
        every other in plan.roles { not clash(plan.show, role, other) }
      }
    }

    if plan.roles.all(other => not clash(plan.show, role, other)) { plan.roles.push(role) }
  }

  plan
}

fn role_for(show: Show, proposal: Proposal) -> Role? {
  Pairing { look, model } = proposal.pairing
  position = try show.position_of(look)
  if show.model(model) is none { return none }
  if show.keepers(show.looks[position]).any(keeper => keeper != model) { return none }

  verdict = show.verdict(look, model) else {
    if show.has_gone_home(model) { return none }
    return Role { position, model, is_cast: false, booking: none }
  }

  if verdict is :no { return none }
  if verdict.minutes_to_sew() == 0 {
    return Role { position, model, is_cast: true, booking: none }
  }

  booking = try proposal.booking
  if booking.end - booking.start != verdict.minutes_to_sew() { return none }
  if booking.tailor >= show.limits.tailors or booking.end > show.limits.sewing_minutes {
    return none
  }

  Role { position, model, is_cast: true, booking }
}

fn clash(show: Show, a: Role, b: Role) -> Bool {
  if a.position == b.position { return true }
  if a.model == b.model and not runway.can_wear_both(show, a.position, b.position) { return true }
  (some(one), some(other)) = (a.booking, b.booking) else return false
  one.tailor == other.tailor and one.start < other.end and other.start < one.end
}

pub fn Plan.rules_out(self, pairing: Pairing) -> Bool { @ruled_out.has(pairing) }

// The models who haven't been ruled out for a look.
pub fn Plan.candidates(self, look: Look) -> List<Model> {
  claim every model in result {
    @show.models.has(model) and not is_ruled_out(@show, Pairing { look: look.id, model: model.id })
  }

  keepers = @show.keepers(look)
  @show.models.filter(model => {
    keepers.all(keeper => keeper == model.id)
      and not @rules_out(Pairing { look: look.id, model: model.id })
  })
}

// The same, without those who have gone home and never tried it.
pub fn Plan.possible_wearers(self, look: Look) -> List<Model> {
  @candidates(look).filter(model => {
    model.whereabouts is not :gone_home or @show.verdict(look.id, model.id) is not none
  })
}

// Whether a fitting could be done now, and would tell us something.
pub fn Plan.can_try(self, pairing: Pairing) -> Bool {
  claim if result { not @show.verdicts.has(pairing) }
  claim if result {
    any model in @show.models { model.id == pairing.model and model.whereabouts is :here }
  }

  position = @show.position_of(pairing.look) else return false
  is_at_hand = @candidates(@show.looks[position])
    .any(model => model.id == pairing.model and model.whereabouts is :here)
  is_at_hand and not @show.verdicts.has(pairing)
}

pub fn Plan.role_at(self, position: Size) -> Role? {
  claim if result is some(role) { @roles.has(role) and role.position == position }
  claim if result is none {
    every role in @roles { role.position != position }
  }

  @roles.first_where(role => role.position == position)
}

// A model's looks, in the order in which she wears them.
pub fn Plan.roles_of(self, model: ModelId) -> List<Role> {
  claim is_permutation(result, @roles.filter(role => role.model == model))
  claim every role in result { @roles.has(role) and role.model == model }
  claim every role in @roles { role.model != model or result.has(role) }
  claim every i in 1..result.size { result[i - 1].position <= result[i].position }

  @roles.filter(role => role.model == model).sorted_by(role => role.position)
}

pub fn Plan.penciled_for(self, model: ModelId) -> List<Size> {
  claim every position: Size {
    result.has(position) == any role in @roles {
      role.position == position and role.model == model and not role.is_cast
    }
  }

  @roles_of(model).filter(role => not role.is_cast).map(role => role.position)
}

pub fn Plan.pairing_of(self, role: Role) -> Pairing {
  Pairing { look: @show.looks[role.position].id, model: role.model }
}

pub fn Plan.proposals(self) -> List<Proposal> {
  @roles.map(role => Proposal { pairing: @pairing_of(role), booking: role.booking })
}

pub fn Plan.is_cast(self, position: Size) -> Bool { @role_at(position)?.is_cast else false }

// A look has a wearer if it's cast or penciled in.
pub fn Plan.has_wearer(self, position: Size) -> Bool { @role_at(position) is not none }

pub fn Plan.looks_with_no_wearer(self) -> List<Size> {
  @show.positions().filter(position => not @has_wearer(position))
}

pub fn Plan.cast_count(self) -> Size { @roles.count(role => role.is_cast) }

pub fn Plan.is_complete(self) -> Bool { @cast_count() == @show.looks.size }

// The positions that have another model than they had in an earlier plan.
pub fn Plan.moved_since(self, before: Plan) -> List<Size> {
  @show.positions().filter(position => @role_at(position)?.model != before.role_at(position)?.model)
}

// The other looks that a model is cast in, and would have to give up to wear this one.
pub fn Plan.in_the_way(self, position: Size, model: ModelId) -> List<Size> {
  claim result.is_empty() == every role in @roles {
    if role.is_cast and role.model == model and role.position != position {
      runway.can_wear_both(@show, role.position, position)
    }
  }

  @roles_of(model)
    .filter(
      role => role.is_cast
        and role.position != position
        and not runway.can_wear_both(@show, role.position, position)
    )
    .map(role => role.position)
}

pub fn Plan.minutes_booked(self) -> Int {
  @roles.filter_map(role => role.booking).sum(booking => booking.end - booking.start)
}
