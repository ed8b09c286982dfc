// All that the stylist has told the page: the models, the running order and the verdicts.
import json { Json }
import ./limits { Limits }
import ./wardrobe { Look, LookId, Model, ModelId, Pairing }

pub type JobMinutes = Int where 1 <= it <= 6000, "Give whole minutes, from 1 to 6000."
pub data Alteration { work: Text, minutes: JobMinutes, is_sewn: Bool = false }
pub type Verdict = fits | alter(Alteration) | no

// The sewing that has yet to be done before the look can be worn.
pub fn Verdict.minutes_to_sew(self) -> Int {
  if self is :alter(alteration) and not alteration.is_sewn { alteration.minutes } else { 0 }
}

pub fn Verdict.is_sewn(self) -> Bool { self is :alter(alteration) and alteration.is_sewn }

// `looks` is in running order, and `verdicts` is in the order of the fittings.
pub type Show {
  pub title: Text,
  pub limits: Limits = Limits {},
  pub models: List<Model> = [],
  pub looks: List<Look> = [],
  pub readonly verdicts: Map<Pairing, Verdict> = Map(),
  last_id: Int = 0,
}
  // Nothing but undoing it takes back a no.
  claim every method except [undo_verdict] { keeps_rejections(old @verdicts, @verdicts) }

pub Show is Json

spec fn keeps_rejections(before: Map<Pairing, Verdict>, after: Map<Pairing, Verdict>) -> Bool {
  every pairing: Pairing {
    if before.get(pairing) == some(:no) { after.get(pairing) == some(:no) }
  }
}

pub fn Show.new(title: Str) -> Show { Show { title } }

// An id is never used twice, so a newcomer can't inherit the verdicts of one who was removed.
pub fn Show.new_id(edit self) -> Int {
  @last_id += 1
  @last_id
}

pub fn Show.model(self, id: ModelId) -> Model? { @models.first_where(model => model.id == id) }

pub fn Show.positions(self) -> List<Size> {
  List.filled_by(@looks.size, position => Size(position))
}

pub fn Show.position_of(self, id: LookId) -> Size? { @looks.find_where(look => look.id == id) }

pub fn Show.verdict(self, look: LookId, model: ModelId) -> Verdict? {
  @verdicts.get(Pairing { look, model })
}

// A pairing is judged once. To judge it again, its verdict has to be undone first. A look that's
// sewn for one model isn't tried on another, so all the others' verdicts are from before it was
// sewn.
pub fn Show.record(edit self, pairing: Pairing, verdict: Verdict) {
  // This goes through `verdict`, since the plan's claims rest on that lookup.
  claim if not (old self).is_sewn_for_another(pairing) {
    @verdict(pairing.look, pairing.model) == some((old @verdicts).get(pairing) else verdict)
  }

  claim if (old self).is_sewn_for_another(pairing) { identical(self, old self) }
  claim every other: Pairing {
    other == pairing or @verdicts.get(other) == (old @verdicts).get(other)
  }

  if not @verdicts.has(pairing) and not @is_sewn_for_another(pairing) {
    @verdicts[pairing] = verdict
  }
}

// Undoing a verdict doesn't unpick its seams. So if the look was sewn for her, the others who had a
// yes in it have to try it again.
pub fn Show.undo_verdict(edit self, pairing: Pairing) {
  claim not @verdicts.has(pairing)
  claim every other: Pairing {
    was = (old @verdicts).get(other)
    lapses = other.look == pairing.look and (old self).is_sewn_for(pairing) and was is not some(:no)
    other == pairing or @verdicts.get(other) == if lapses { none } else { was }
  }

  was_sewn = @is_sewn_for(pairing)
  @verdicts.retain((other, verdict) => {
    other != pairing and (verdict is :no or other.look != pairing.look or not was_sewn)
  })
}

// Corrects an alteration that has been recorded. Any other verdict stays as it is.
pub fn Show.revise(edit self, pairing: Pairing, work: Str, minutes: JobMinutes) {
  if @verdicts.get(pairing) is some(:alter(alteration)) {
    @verdicts[pairing] = :alter(Alteration { ..alteration, work, minutes })
  }
}

// Ticks an alteration off, unless its look is sewn for someone else. Taking the tick back says that
// it wasn't sewn after all.
pub fn Show.set_sewn(edit self, pairing: Pairing, is_sewn: Bool) {
  if is_sewn and @is_sewn_for_another(pairing) { return }
  if @verdicts.get(pairing) is some(:alter(alteration)) {
    @verdicts[pairing] = :alter(Alteration { ..alteration, is_sewn })
  }
}

// A model who has left the show has no hold on a look.
pub fn Show.is_sewn_for(self, pairing: Pairing) -> Bool {
  @sewn_for(pairing.look).has(pairing.model)
}

pub fn Show.is_sewn_for_another(self, pairing: Pairing) -> Bool {
  @sewn_for(pairing.look).any(model => model != pairing.model)
}

fn Show.sewn_for(self, look: LookId) -> List<ModelId> {
  @models.filter(model => @verdict(look, model.id)?.is_sewn() else false).map(model => model.id)
}

// The model whom a look is sewn for, or else reserved for. Nobody but its keeper may wear it. An
// older page let a look be ticked off for two, and then neither may until a tick is taken back.
pub fn Show.keepers(self, look: Look) -> List<ModelId> {
  sewn = @sewn_for(look.id)
  if sewn.is_empty() and look.reserved_for is some(model) { [model] } else { sewn }
}

// The models who haven't been ruled out for a look. The verdict is tested with a pattern, since in
// Stet 56 a page gets `!= some(:no)` wrong here.
pub fn Show.candidates(self, look: Look) -> List<Model> {
  keepers = @keepers(look)
  @models.filter(model => {
    keepers.all(keeper => keeper == model.id) and @verdict(look.id, model.id) is not some(:no)
  })
}

// Whether a fitting could be done now, and would tell us something.
pub fn Show.can_try(self, pairing: Pairing) -> Bool {
  claim if result { not @verdicts.has(pairing) }

  position = @position_of(pairing.look) else return false
  is_at_hand =
    @candidates(@looks[position]).any(model => model.id == pairing.model and not model.is_away)
  is_at_hand and not @verdicts.has(pairing)
}

pub fn Show.fittings_left(self) -> Int { max(0, @limits.fittings - @verdicts.size) }

pub fn Show.put_look(edit self, look: Look) {
  if @position_of(look.id) is some(position) { @looks[position] = look } else { @looks.push(look) }
}

pub fn Show.put_model(edit self, model: Model) {
  if @models.find_where(other => other.id == model.id) is some(index) {
    @models[index] = model
  } else {
    @models.push(model)
  }
}

// Her verdicts stay, since those fittings have been used up. But a look that has been sewn to her
// body may no longer fit the others who had a yes, so they have to try it again.
pub fn Show.remove_model(edit self, id: ModelId) {
  sewn = @looks.map(look => look.id).filter(look => @verdict(look, id)?.is_sewn() else false)
  @verdicts.retain(
    (pairing, verdict) => verdict is :no or pairing.model == id or not sewn.has(pairing.look)
  )
  @models.retain(model => model.id != id)
  for edit look in @looks {
    if look.reserved_for == id { look.reserved_for = none }
  }
}

// The seconds that it takes to change into a look.
pub fn Show.time_to_change(self, look: Look) -> Int { @limits.change + look.extra_seconds }

// Whether one model has time to wear the looks at both positions, which may come in either order.
pub fn Show.can_wear_both(self, a: Size, b: Size) -> Bool {
  (earlier, later) = (min(a, b), max(a, b))
  @limits.time_backstage(earlier, later) >= @time_to_change(@looks[later])
}

// The longest run of looks in which no two can share a model.
pub fn Show.fewest_models(self) -> Int {
  var start = 0, longest = 0
  for last in 0..@looks.size {
    for earlier in 0..last {
      if @can_wear_both(earlier, last) { start = max(start, earlier + 1) }
    }

    longest = max(longest, last + 1 - start)
  }

  longest
}

// A file that was edited by hand may have ids that would let two people share their verdicts.
pub fn Show.has_sound_ids(self) -> Bool {
  looks = @looks.map(look => Int(look.id))
  models = @models.map(model => Int(model.id))
  judged = @verdicts.keys().map(pairing => max(Int(pairing.look), Int(pairing.model)))
  are_unique = Set.of(looks).size == looks.size and Set.of(models).size == models.size
  are_unique and (looks + models + judged).all(id => id <= @last_id)
}
