// Where a pairing stands in the plan, and if it isn't in it, why not.
import ./plan { Plan }
import ./wardrobe { ModelId, Pairing }

// A model who's `free` could wear the look, but it has gone to someone else. One who has
// `gone_home` never tried it.
pub type Standing =
  | cast
  | penciled
  | rejected
  | gone_home
  | kept_for(ModelId)
  | too_close(List<Size>)
  | no_time_to_sew
  | free

pub fn standing_of(plan: Plan, position: Size, model: ModelId) -> Standing {
  look = plan.show.looks[position]
  verdict = plan.show.verdict(look.id, model)
  if plan.rules_out(Pairing { look: look.id, model }) { return :rejected }
  if plan.role_at(position) is some(role) and role.model == model {
    return if role.is_cast { :cast } else { :penciled }
  }

  if verdict is none and plan.show.has_gone_home(model) { return :gone_home }
  if plan.show.keepers(look).first_where(it => it != model) is some(keeper) {
    return :kept_for(keeper)
  }

  nearby = plan.in_the_way(position, model)
  if not nearby.is_empty() { return :too_close(nearby) }
  needs_sewing = (verdict?.minutes_to_sew() else 0) > 0
  if needs_sewing and not plan.is_cast(position) { :no_time_to_sew } else { :free }
}
