// All that the stylist has told the page: the models, the running order and the verdicts. A model
// who's removed is out of the show, while one who has gone home is still in it.
import json { Json }
import extra/sortable/moves { Move }
import ./calls { CallTime }
import ./limits { Limits }
import ./names { is_same_name }
import ./noes
import ./promises {
  gains_nothing, has_handed_back_noes, has_no_twins, has_yes, is_sewn_on, keeps_designs,
  keeps_models, keeps_rejections, keeps_reservations, makes_up_no_verdict, only_hands_back_noes,
  rejects_the_same_names,
}
import ./wardrobe { Design, Look, LookId, Measurements, Model, ModelId, Pairing, Whereabouts }

pub type JobMinutes = Int where 1 <= it <= 6000, "Give whole minutes, from 1 to 6000."
pub data Alteration { work: Text, minutes: JobMinutes, is_sewn: Bool = false }
pub type Verdict = fits | alter(Alteration) | no

// The sewing that has yet to be done before the look can be worn.
pub fn Verdict.minutes_to_sew(self) -> Int {
  if self is :alter(alteration) and not alteration.is_sewn { alteration.minutes } else { 0 }
}

pub fn Verdict.is_sewn(self) -> Bool { self is :alter(alteration) and alteration.is_sewn }

// `looks` is in running order, and `verdicts` is in the order of the fittings. Those who were
// removed with verdicts leave their names in `former_models` and `former_looks`.
pub type Show {
  pub title: Text,
  pub limits: Limits = Limits {},
  pub readonly models: List<Model> = [],
  pub readonly looks: List<Look> = [],
  pub readonly verdicts: Map<Pairing, Verdict> = Map(),
  pub readonly former_models: Map<ModelId, Text> = Map(),
  pub readonly former_looks: Map<LookId, Text> = Map(),
  pub readonly last_id: Int = 0,
}
  // Verdicts go by ids, so no two models share one, and no two looks. A file that breaks one of
  // these claims can't be read.
  // allow(slow-guard): a show is small, and planning it compares every two looks anyway.
  claim every later in 0..@models.size {
    every earlier in 0..later { @models[earlier].id != @models[later].id }
  }
  // allow(slow-guard): as above.
  claim every later in 0..@looks.size {
    every earlier in 0..later { @looks[earlier].id != @looks[later].id }
  }
  // The ids above `last_id` have never been used.
  claim every model in @models { Int(model.id) <= @last_id }
  claim every look in @looks { Int(look.id) <= @last_id }
  claim every pairing, _ in @verdicts {
    Int(pairing.look) <= @last_id and Int(pairing.model) <= @last_id
  }
  claim every id, _ in @former_models { Int(id) <= @last_id }
  claim every id, _ in @former_looks { Int(id) <= @last_id }
  claim every model in @models { not @former_models.has(model.id) }
  claim every look in @looks { not @former_looks.has(look.id) }
  // A look is only reserved for one of the models, so a newcomer can't inherit it.
  // allow(slow-guard): as above.
  claim every look in @looks {
    look.reserved_for is none or any model in @models { look.reserved_for == model.id }
  }
  // An id is never used twice, so a newcomer can't inherit the yeses of one who was removed.
  claim every method { @last_id >= old @last_id }
  claim every method {
    every now in @models {
      Int(now.id) > old @last_id or any was in old @models { was.id == now.id }
    }
  }
  claim every method {
    every now in @looks {
      Int(now.id) > old @last_id or any was in old @looks { was.id == now.id }
    }
  }
  // An id stays with its model or its look. Only editing that one changes what it stands for.
  claim every method except [update_model] { keeps_models(old @models, @models) }
  claim every method except [update_look] { keeps_designs(old @looks, @looks) }
  // A reservation lasts until it's changed, or its model is removed.
  claim every method except [reserve, remove_model] { keeps_reservations(old @looks, @looks) }
  // Nothing but undoing it takes back a no, though one who comes back takes hers to a new id.
  claim every method except [undo_verdict] {
    keeps_rejections(old @verdicts, @verdicts, @former_looks, @former_models)
  }
  // Nothing but recording it makes a verdict, or turns one kind into another.
  claim every method except [record] { makes_up_no_verdict(old @verdicts, @verdicts, old @last_id) }
  // A look stays sewn for its model until the tick is taken back, or else none of the others has a
  // yes in it, since they tried it as it was before.
  claim every method except [set_sewn] {
    every look in @looks {
      every keeper in old @models {
        if is_sewn_on(old @verdicts, look.id, keeper.id) {
          (any model in @models { model.id == keeper.id }
              and is_sewn_on(@verdicts, look.id, keeper.id))
            or every model in @models {
              model.id == keeper.id or not has_yes(@verdicts, look.id, model.id)
            }
        }
      }
    }
  }
  // While it's sewn for her, nobody else gets a yes in it, or has it sewn.
  claim every method {
    every look: LookId {
      every keeper in old @models {
        every other: ModelId {
          if is_sewn_on(old @verdicts, look, keeper.id) and other != keeper.id {
            gains_nothing(old @verdicts, @verdicts, look, other)
          }
        }
      }
    }
  }

pub Show is Json

pub fn Show.new(title: Str) -> Show { Show { title } }

pub fn Show.model(self, id: ModelId) -> Model? { @models.first_where(model => model.id == id) }

pub fn Show.has_gone_home(self, id: ModelId) -> Bool {
  @models.any(model => model.id == id and model.whereabouts is :gone_home)
}

pub fn Show.positions(self) -> List<Size> {
  List.filled_by(@looks.size, position => Size(position))
}

pub fn Show.position_of(self, id: LookId) -> Size? { @looks.find_where(look => look.id == id) }

pub fn Show.verdict(self, look: LookId, model: ModelId) -> Verdict? {
  @verdicts.get(Pairing { look, model })
}

// A pairing is judged once. To judge it again, its verdict has to be undone first.
pub fn Show.record(edit self, pairing: Pairing, verdict: Verdict) {
  spec is_possible = (old self).can_judge(pairing)

  // This goes through `verdict`, since the plan's claims rest on that lookup.
  claim if is_possible {
    @verdict(pairing.look, pairing.model) == some((old @verdicts).get(pairing) else verdict)
  }

  claim if not is_possible { identical(self, old self) }
  claim every other: Pairing {
    other == pairing or @verdicts.get(other) == (old @verdicts).get(other)
  }

  if @can_judge(pairing) and not @verdicts.has(pairing) { @verdicts[pairing] = verdict }
}

// A look that's sewn for one model isn't tried on another, so all the others' verdicts are from
// before it was sewn.
pub fn Show.can_judge(self, pairing: Pairing) -> Bool {
  spec has_look = any look in @looks { look.id == pairing.look }
  spec has_model = any model in @models { model.id == pairing.model }
  claim result == (has_look and has_model and not @is_sewn_for_another(pairing))

  @position_of(pairing.look) is not none
    and @model(pairing.model) is not none
    and not @is_sewn_for_another(pairing)
}

// Undoing a verdict doesn't unpick its seams. So if the look was sewn for her, the others who had a
// yes in it have to try it again.
pub fn Show.undo_verdict(edit self, pairing: Pairing) {
  claim not @verdicts.has(pairing)
  claim every other: Pairing {
    was = (old @verdicts).get(other)
    lapses = other.look == pairing.look and (old self).is_sewn_for(pairing) and was is not some(:no)
    other == pairing or @verdicts.get(other) == if lapses { none } else { was }
  }

  was_sewn = @is_sewn_for(pairing)
  @verdicts.retain((other, verdict) => {
    other != pairing and (verdict is :no or other.look != pairing.look or not was_sewn)
  })
}

// Corrects an alteration that has been recorded. Any other verdict stays as it is.
pub fn Show.revise(edit self, pairing: Pairing, work: Str, minutes: JobMinutes) {
  claim every look: LookId {
    every model: ModelId {
      is_sewn_on(@verdicts, look, model) == is_sewn_on(old @verdicts, look, model)
    }
  }

  if @verdicts.get(pairing) is some(:alter(alteration)) {
    @verdicts[pairing] = :alter(Alteration { ..alteration, work, minutes })
  }
}

// Ticks an alteration off, unless its look is sewn for someone else. Taking the tick back says that
// it wasn't sewn after all.
pub fn Show.set_sewn(edit self, pairing: Pairing, is_sewn: Bool) {
  claim if (old @verdicts).get(pairing) is some(:alter(_))
      and not (old self).is_sewn_for_another(pairing) {
    is_sewn_on(@verdicts, pairing.look, pairing.model) == is_sewn
  }

  claim every other: Pairing {
    other == pairing or @verdicts.get(other) == (old @verdicts).get(other)
  }

  if is_sewn and @is_sewn_for_another(pairing) { return }
  if @verdicts.get(pairing) is some(:alter(alteration)) {
    @verdicts[pairing] = :alter(Alteration { ..alteration, is_sewn })
  }
}

// A model who has been removed has no hold on a look, and nobody has on one that's been cut.
pub fn Show.is_sewn_for(self, pairing: Pairing) -> Bool {
  spec has_look = any look in @looks { look.id == pairing.look }
  spec has_model = any model in @models { model.id == pairing.model }
  claim result == (has_look and has_model and is_sewn_on(@verdicts, pairing.look, pairing.model))

  @position_of(pairing.look) is not none and @sewn_for(pairing.look).has(pairing.model)
}

pub fn Show.is_sewn_for_another(self, pairing: Pairing) -> Bool {
  claim result == any model in @models {
    model.id != pairing.model and is_sewn_on(@verdicts, pairing.look, model.id)
  }

  @sewn_for(pairing.look).any(model => model != pairing.model)
}

fn Show.sewn_for(self, look: LookId) -> List<ModelId> {
  @models.filter(model => @verdict(look, model.id)?.is_sewn() else false).map(model => model.id)
}

// The model whom a look is sewn for, or else reserved for. Nobody but its keeper may wear it. An
// older page let a look be ticked off for two, and then neither may until a tick is taken back.
pub fn Show.keepers(self, look: Look) -> List<ModelId> {
  sewn = @sewn_for(look.id)
  if sewn.is_empty() and look.reserved_for is some(model) { [model] } else { sewn }
}

pub fn Show.model_has_verdicts(self, id: ModelId) -> Bool {
  @verdicts.any((pairing, _) => pairing.model == id)
}

pub fn Show.look_has_verdicts(self, id: LookId) -> Bool {
  @verdicts.any((pairing, _) => pairing.look == id)
}

pub fn Show.fittings_left(self) -> Int { max(0, @limits.fittings - @verdicts.size) }

pub fn Show.add_look(edit self, design: Design) {
  claim @looks == old @looks + [design.as_look(LookId(@last_id), none)]
  claim only_hands_back_noes(old self, self)

  @insert_look(@looks.size, design)
}

// A look that comes back under its name gets its noes back, and nothing else.
pub fn Show.insert_look(edit self, position: Size, design: Design) {
  require position <= @looks.size
  claim @looks
    == (old @looks)[..position]
      + [design.as_look(LookId(@last_id), none)]
      + (old @looks)[position..]
  claim every pairing, verdict in @verdicts { pairing.look != LookId(@last_id) or verdict is :no }
  claim only_hands_back_noes(old self, self)

  @last_id += 1
  id = LookId(@last_id)
  @looks.insert(position, design.as_look(id, none))
  @verdicts = noes.handed_to_look(@verdicts, @former_looks, id, design.name)
}

// It stays the same look, with all its verdicts. So it can't take a name that noes are waiting for.
pub fn Show.update_look(edit self, id: LookId, design: Design) {
  spec is_free = not noes.are_waiting_for_look(old self, design.name)
  claim @looks == (old @looks).map(look => {
    if look.id == id and (is_same_name(look.name, design.name) or is_free) {
      design.as_look(id, look.reserved_for)
    } else {
      look
    }
  })

  claim if every look in old @looks { look.id != id or look.name == design.name } {
    rejects_the_same_names(old self, self)
  }

  claim if has_handed_back_noes(old self) { has_handed_back_noes(self) }

  position = @position_of(id) else return
  if not is_same_name(@looks[position].name, design.name)
      and noes.are_waiting_for_look(self, design.name) {
    return
  }

  @looks[position] = design.as_look(id, @looks[position].reserved_for)
}

pub fn Show.reserve(edit self, id: LookId, model: ModelId?) {
  spec is_possible = model is none or any known in old @models { model == known.id }
  claim @looks == (old @looks).map(look => {
    if look.id == id and is_possible { Look { ..look, reserved_for: model } } else { look }
  })

  if model is some(wearer) and @model(wearer) is none { return }
  position = @position_of(id) else return
  @looks[position].reserved_for = model
}

pub fn Show.move_look(edit self, move: Move<LookId>) {
  claim is_permutation(@looks, old @looks)

  move.apply(edit @looks, look => look.id)
}

// Its verdicts stay, since those fittings have been used up.
pub fn Show.cut_look(edit self, id: LookId) {
  claim @looks == (old @looks).filter(look => look.id != id)
  claim rejects_the_same_names(old self, self)
  claim if has_handed_back_noes(old self) and has_no_twins(old self) { has_handed_back_noes(self) }

  position = @position_of(id) else return
  if @look_has_verdicts(id) { @former_looks[id] = @looks[position].name }
  @looks.retain(look => look.id != id)
}

// A newcomer is here, unless she comes with a call time. One who comes back under her name gets her
// noes back, and nothing else.
pub fn Show.add_model(edit self, name: Str, body: Measurements, call: CallTime?) {
  spec place = if call is not none { Whereabouts.expected } else { Whereabouts.here }
  claim @models
    == old @models + [Model { id: ModelId(@last_id), name, body, whereabouts: place, call }]
  claim every pairing, verdict in @verdicts { pairing.model != ModelId(@last_id) or verdict is :no }
  claim only_hands_back_noes(old self, self)

  @last_id += 1
  id = ModelId(@last_id)
  whereabouts: Whereabouts = if call is none { :here } else { :expected }
  @models.push(Model { id, name, body, whereabouts, call })
  @verdicts = noes.handed_to_model(@verdicts, @former_models, id, name)

  // Without this step, the proof needs a far longer search.
  prove rejects_the_same_names(old self, self)
}

// She stays the same model, with all her verdicts. So she can't take a name that noes are waiting
// for.
pub fn Show.update_model(edit self, id: ModelId, name: Str, body: Measurements, call: CallTime?) {
  spec is_free = not noes.are_waiting_for_model(old self, name)
  claim @models == (old @models).map(model => {
    if model.id == id and (is_same_name(model.name, name) or is_free) {
      Model { ..model, name, body, call }
    } else {
      model
    }
  })

  claim if every model in old @models { model.id != id or model.name == name } {
    rejects_the_same_names(old self, self)
  }

  claim if has_handed_back_noes(old self) { has_handed_back_noes(self) }

  index = @models.find_where(model => model.id == id) else return
  if not is_same_name(@models[index].name, name) and noes.are_waiting_for_model(self, name) {
    return
  }

  @models[index] = Model { ..@models[index], name, body, call }
}

pub fn Show.set_whereabouts(edit self, id: ModelId, whereabouts: Whereabouts) {
  claim @models == (old @models).map(model => {
    if model.id == id { Model { ..model, whereabouts } } else { model }
  })

  index = @models.find_where(model => model.id == id) else return
  @models[index].whereabouts = whereabouts
}

// Her verdicts stay, since those fittings have been used up. But a look that has been sewn to her
// body may no longer fit the others who had a yes, so they have to try it again.
pub fn Show.remove_model(edit self, id: ModelId) {
  claim @models == (old @models).filter(model => model.id != id)
  claim rejects_the_same_names(old self, self)
  claim if has_handed_back_noes(old self) and has_no_twins(old self) { has_handed_back_noes(self) }

  claim @looks == (old @looks).map(look => {
    if look.reserved_for == id { Look { ..look, reserved_for: none } } else { look }
  })

  sewn = @looks.map(look => look.id).filter(look => @verdict(look, id)?.is_sewn() else false)
  @verdicts.retain(
    (pairing, verdict) => verdict is :no or pairing.model == id or not sewn.has(pairing.look)
  )
  if @model(id) is some(model) and @model_has_verdicts(id) { @former_models[id] = model.name }
  @models.retain(model => model.id != id)
  for edit look in @looks {
    if look.reserved_for == id { look.reserved_for = none }
  }
}
