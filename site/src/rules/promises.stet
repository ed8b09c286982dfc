// The words in which the claims about a show are written. None of this runs, and the code that it
// judges shares none of it.
import ./show { Show, Verdict }
import ./wardrobe { Look, LookId, Model, ModelId, Pairing }

pub spec fn keeps_models(before: [Model], after: [Model]) -> Bool {
  every was in before {
    every now in after {
      if now.id == was.id { now.name == was.name and now.body == was.body }
    }
  }
}

pub spec fn keeps_designs(before: [Look], after: [Look]) -> Bool {
  every was in before {
    every now in after {
      if now.id == was.id { now.design() == was.design() }
    }
  }
}

pub spec fn keeps_reservations(before: [Look], after: [Look]) -> Bool {
  every was in before {
    every now in after {
      if now.id == was.id { now.reserved_for == was.reserved_for }
    }
  }
}

pub spec fn keeps_names_on_verdicts(before: Show, after: Show) -> Bool {
  every pairing, _ in before.verdicts {
    (every now in after.models {
      now.id != pairing.model
        or any was in before.models { was.id == now.id and was.name == now.name }
    })
      and every now in after.looks {
        now.id != pairing.look
          or any was in before.looks { was.id == now.id and was.name == now.name }
      }
  }
}

pub spec fn is_sewn_on(verdicts: Map<Pairing, Verdict>, look: LookId, model: ModelId) -> Bool {
  verdicts.get(Pairing { look, model }) is some(:alter(alteration)) and alteration.is_sewn
}

pub spec fn has_yes(verdicts: Map<Pairing, Verdict>, look: LookId, model: ModelId) -> Bool {
  verdicts.get(Pairing { look, model }) is some(:fits | :alter(_))
}

pub spec fn gains_nothing(
  before: Map<Pairing, Verdict>,
  after: Map<Pairing, Verdict>,
  look: LookId,
  model: ModelId,
) -> Bool {
  (has_yes(before, look, model) or not has_yes(after, look, model))
    and (is_sewn_on(before, look, model) or not is_sewn_on(after, look, model))
}

pub spec fn makes_up_no_verdict(
  before: Map<Pairing, Verdict>,
  after: Map<Pairing, Verdict>,
) -> Bool {
  every pairing: Pairing {
    (before.get(pairing), after.get(pairing)) is (_, none)
      | (some(:fits), some(:fits))
      | (some(:alter(_)), some(:alter(_)))
      | (some(:no), some(:no))
  }
}

pub spec fn keeps_rejections(before: Map<Pairing, Verdict>, after: Map<Pairing, Verdict>) -> Bool {
  every pairing: Pairing {
    if before.get(pairing) == some(:no) { after.get(pairing) == some(:no) }
  }
}
