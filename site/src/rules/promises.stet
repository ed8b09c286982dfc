// The words in which the claims about a show are written. None of this runs, and the code that it
// judges shares none of it but `name_key`.
import ./limits { Pace }
import ./names { name_key }
import ./show { Show, Verdict }
import ./wardrobe { Look, LookId, Model, ModelId, Pairing }

pub spec fn keeps_models(before: [Model], after: [Model]) -> Bool {
  every was in before {
    every now in after {
      if now.id == was.id { now.name == was.name and now.body == was.body }
    }
  }
}

pub spec fn keeps_whereabouts(before: [Model], after: [Model]) -> Bool {
  every was in before {
    every now in after {
      if now.id == was.id { now.whereabouts == was.whereabouts }
    }
  }
}

// The same models, with the same verdicts in the same looks, though they may be elsewhere or have
// other call times.
pub spec fn casts_alike(before: Show, after: Show) -> Bool {
  claim if result {
    every pairing: Pairing {
      is_ruled_out(after, pairing) == is_ruled_out(before, pairing)
    }
  }

  identical(after.verdicts, before.verdicts)
    and after.looks == before.looks
    and after.limits == before.limits
    and after.models.size == before.models.size
    and identical(after.former_looks, before.former_looks)
    and identical(after.former_models, before.former_models)
    and every i in 0..before.models.size {
      after.models[i].id == before.models[i].id and after.models[i].name == before.models[i].name
    }
}

// The first look goes out at once. Each of the others goes out with the look before it if it's
// joined, and otherwise `pace` seconds after it.
pub spec fn time_out(looks: [Look], pace: Pace, position: Int) -> Int {
  claim every earlier in 0..position {
    position >= looks.size or time_out(looks, pace, earlier) <= result
  }

  if position <= 0 or position >= looks.size { return 0 }
  time_out(looks, pace, position - 1) + if looks[position].is_joined { 0 } else { pace }
}

pub spec fn keeps_designs(before: [Look], after: [Look]) -> Bool {
  every was in before {
    every now in after {
      if now.id == was.id { now.design() == was.design() }
    }
  }
}

// Each look has the mark that it had, and a newcomer has none.
pub spec fn keeps_joins(before: [Look], after: [Look]) -> Bool {
  every now in after {
    now.is_joined == any was in before { was.id == now.id and was.is_joined }
  }
}

pub spec fn keeps_numbers(before: [Look], after: [Look]) -> Bool {
  after.size == before.size and every i in 0..before.size { after[i].id == before[i].id }
}

pub spec fn keeps_reservations(before: [Look], after: [Look]) -> Bool {
  every was in before {
    every now in after {
      if now.id == was.id { now.reserved_for == was.reserved_for }
    }
  }
}

pub spec fn keeps_names_on_verdicts(before: Show, after: Show) -> Bool {
  every pairing, _ in before.verdicts {
    (every now in after.models {
      now.id != pairing.model
        or any was in before.models { was.id == now.id and was.name == now.name }
    })
      and every now in after.looks {
        now.id != pairing.look
          or any was in before.looks { was.id == now.id and was.name == now.name }
      }
  }
}

pub spec fn is_sewn_on(verdicts: Map<Pairing, Verdict>, look: LookId, model: ModelId) -> Bool {
  verdicts.get(Pairing { look, model }) is some(:alter(alteration)) and alteration.is_sewn
}

pub spec fn has_yes(verdicts: Map<Pairing, Verdict>, look: LookId, model: ModelId) -> Bool {
  verdicts.get(Pairing { look, model }) is some(:fits | :alter(_))
}

pub spec fn gains_nothing(
  before: Map<Pairing, Verdict>,
  after: Map<Pairing, Verdict>,
  look: LookId,
  model: ModelId,
) -> Bool {
  (has_yes(before, look, model) or not has_yes(after, look, model))
    and (is_sewn_on(before, look, model) or not is_sewn_on(after, look, model))
}

// The only new verdicts are noes that have come back, to an id that's been given out since
// `last_id`.
pub spec fn makes_up_no_verdict(
  before: Map<Pairing, Verdict>,
  after: Map<Pairing, Verdict>,
  last_id: Int,
) -> Bool {
  every pairing: Pairing {
    match (before.get(pairing), after.get(pairing)) {
      (_, none) | (some(:fits), some(:fits)) | (some(:alter(_)), some(:alter(_))) => true
      (some(:no), some(:no)) => true
      (none, some(:no)) => Int(pairing.look) > last_id or Int(pairing.model) > last_id
      else => false
    }
  }
}

// A no stays with its ids, unless its look or its model has been removed.
pub spec fn keeps_rejections(
  before: Map<Pairing, Verdict>,
  after: Map<Pairing, Verdict>,
  former_looks: Map<LookId, Text>,
  former_models: Map<ModelId, Text>,
) -> Bool {
  every pairing: Pairing {
    if before.get(pairing) == some(:no) {
      after.get(pairing) == some(:no)
        or former_looks.has(pairing.look)
        or former_models.has(pairing.model)
    }
  }
}

// Names are compared by their keys, and may be those of a look or a model that has been removed.
pub spec fn rejects_the_same_names(before: Show, after: Show) -> Bool {
  every look_key: Text {
    every model_key: Text {
      rejects(before, look_key, model_key) == rejects(after, look_key, model_key)
    }
  }
}

// No verdict of no is left waiting for a name that's in the show, where the plan wouldn't see it.
pub spec fn has_handed_back_noes(show: Show) -> Bool {
  every pairing, verdict in show.verdicts {
    verdict is not :no
      or ((every look in show.looks {
        show.former_looks.get(pairing.look).map(name_key) != name_key(look.name)
      })
        and every model in show.models {
          show.former_models.get(pairing.model).map(name_key) != name_key(model.name)
        })
  }
}

pub spec fn has_no_twins(show: Show) -> Bool {
  (every a in show.looks {
    every b in show.looks { a.id == b.id or name_key(a.name) != name_key(b.name) }
  })
    and every a in show.models {
      every b in show.models { a.id == b.id or name_key(a.name) != name_key(b.name) }
    }
}

// This holds of adding a look or a model, and so of pasting any number.
pub spec fn only_hands_back_noes(before: Show, after: Show) -> Bool {
  after.last_id >= before.last_id
    and makes_up_no_verdict(before.verdicts, after.verdicts, before.last_id)
    and keeps_rejections(before.verdicts, after.verdicts, after.former_looks, after.former_models)
    and keeps_names_on_verdicts(before, after)
    and rejects_the_same_names(before, after)
    and (has_handed_back_noes(after) or not has_handed_back_noes(before))
}

pub spec fn is_ruled_out(show: Show, pairing: Pairing) -> Bool {
  opaque

  any no, verdict in show.verdicts { verdict is :no and reaches(show, no, pairing) }
}

// A no holds for any pairing that has its two names. If that's a twin's and has a yes of its own,
// the no only holds once its look or its model has been removed.
pub spec fn reaches(show: Show, no: Pairing, pairing: Pairing) -> Bool {
  opaque

  has_name_of_look(show, pairing.look, no.look)
    and has_name_of_model(show, pairing.model, no.model)
    and (not has_yes(show.verdicts, pairing.look, pairing.model)
      or show.former_looks.has(no.look)
      or show.former_models.has(no.model))
}

// The first is in the show, and the second may have been removed.
pub spec fn has_name_of_look(show: Show, id: LookId, other: LookId) -> Bool {
  opaque

  any look in show.looks {
    look.id == id and look_goes_by(show, other, name_key(look.name))
  }
}

pub spec fn has_name_of_model(show: Show, id: ModelId, other: ModelId) -> Bool {
  opaque

  any model in show.models {
    model.id == id and model_goes_by(show, other, name_key(model.name))
  }
}

spec fn rejects(show: Show, look_key: Text, model_key: Text) -> Bool {
  any pairing, verdict in show.verdicts {
    verdict is :no
      and look_goes_by(show, pairing.look, look_key)
      and model_goes_by(show, pairing.model, model_key)
  }
}

spec fn look_goes_by(show: Show, id: LookId, key: Text) -> Bool {
  (show.former_looks.get(id) is some(name) and name_key(name) == key)
    or any look in show.looks { look.id == id and name_key(look.name) == key }
}

spec fn model_goes_by(show: Show, id: ModelId, key: Text) -> Bool {
  (show.former_models.get(id) is some(name) and name_key(name) == key)
    or any model in show.models { model.id == id and name_key(model.name) == key }
}
