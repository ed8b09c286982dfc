// A no holds by the names of its look and its model. If either is removed, the no waits under that
// name, and is handed back to whoever comes with it.
import ./names { is_same_name, name_key }
import ./promises { has_name_of_look, has_name_of_model, is_ruled_out, reaches }
import ./show { Show, Verdict }
import ./wardrobe { LookId, ModelId, Pairing }

// The pairings that have a no under their two names. In an older save, that may be a twin's. Only
// a pairing's own yes outweighs that, while the no's look and model are both in the show.
pub fn ruled_out(show: Show) -> Set<Pairing> {
  claim every pairing: Pairing { result.has(pairing) == is_ruled_out(show, pairing) }

  looks = show.looks.map(look => (look.id, name_key(look.name)))
  models = show.models.map(model => (model.id, name_key(model.name)))
  noes = show.verdicts.keys().filter(pairing => show.verdicts.get(pairing) is some(:no))
  var pairings = Set<Pairing>()
  for at, no in noes {
    invariant every pairing: Pairing {
      pairings.has(pairing) == any i in 0..at { reaches(show, noes[i], pairing) }
    }

    pairings.extend(reach_of(show, no, looks, models))
  }

  pairings
}

// The pairings that one no rules out. `looks` and `models` have the key of each one's name.
fn reach_of(
  show: Show,
  no: Pairing,
  looks: [(LookId, Text)],
  models: [(ModelId, Text)],
) -> List<Pairing> {
  proved require looks == show.looks.map(look => (look.id, name_key(look.name)))
  proved require models == show.models.map(model => (model.id, name_key(model.name)))
  claim every pairing: Pairing { result.has(pairing) == reaches(show, no, pairing) }

  same_looks = ids_with_name_of(looks, show.former_looks, no.look)
  same_models = ids_with_name_of(models, show.former_models, no.model)
  prove every id: LookId { same_looks.has(id) == has_name_of_look(show, id, no.look) }
  prove every id: ModelId { same_models.has(id) == has_name_of_model(show, id, no.model) }
  is_waiting = show.former_looks.has(no.look) or show.former_models.has(no.model)
  named = same_looks.flat_map(look => same_models.map(model => Pairing { look, model }))
  prove every pairing: Pairing {
    named.has(pairing) == (same_looks.has(pairing.look) and same_models.has(pairing.model))
  }

  named.filter(pairing => is_waiting or show.verdicts.get(pairing) is none | some(:no))
}

// Those in the show who go by the name that `id` has or had.
fn ids_with_name_of<Id: Key + Copy>(keys: [(Id, Text)], former: Map<Id, Text>, id: Id) -> List<Id> {
  key = former.get(id).map(name => name_key(name))
    else (keys.first_where(it => it.0 == id)?.1 else return [])
  keys.filter(it => it.1 == key).map(it => it.0)
}

// Whether a model of this name was removed, and has noes to come back to.
pub fn are_waiting_for_model(show: Show, name: Str) -> Bool {
  show.verdicts.any(
    (pairing, verdict) => verdict is :no and was_named(show.former_models, pairing.model, name)
  )
}

pub fn are_waiting_for_look(show: Show, name: Str) -> Bool {
  show.verdicts.any(
    (pairing, verdict) => verdict is :no and was_named(show.former_looks, pairing.look, name)
  )
}

fn was_named<Id: Key>(former: Map<Id, Text>, id: Id, name: Str) -> Bool {
  former.get(id) is some(was) and is_same_name(was, name)
}

// The verdicts, once the noes that were waiting for a newcomer's name have her id.
pub fn handed_to_model(
  verdicts: Map<Pairing, Verdict>,
  former: Map<ModelId, Text>,
  id: ModelId,
  name: Str,
) -> Map<Pairing, Verdict> {
  with_noes_moved(verdicts, it => {
    if was_named(former, it.model, name) { Pairing { ..it, model: id } } else { it }
  })
}

pub fn handed_to_look(
  verdicts: Map<Pairing, Verdict>,
  former: Map<LookId, Text>,
  id: LookId,
  name: Str,
) -> Map<Pairing, Verdict> {
  with_noes_moved(verdicts, it => {
    if was_named(former, it.look, name) { Pairing { ..it, look: id } } else { it }
  })
}

// Each no keeps its place in the order of the fittings.
fn with_noes_moved(
  verdicts: Map<Pairing, Verdict>,
  heir: fn(Pairing) -> Pairing,
) -> Map<Pairing, Verdict> {
  Map.of_pairs(
    verdicts.map(
      (pairing, verdict) => (if verdict is :no { heir(pairing) } else { pairing }, verdict)
    )
  )
}
