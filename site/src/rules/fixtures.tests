// Small shows for the tests. Look n has the id n, which is also its position, and so has model n.
import json { Json }
import ./limits { Limits }
import ./plan { Plan }
import ./planner { replan }
import ./show { Alteration, JobMinutes, Show, Verdict }
import ./wardrobe { Design, Look, LookId, Measurements, Model, ModelId, Pairing }

pub const sample_size = Measurements { height: 178, bust: 82, waist: 61, hips: 89 }

// A model's looks have to be three places apart, and one tailor has an hour.
pub fn small_show(looks: Size, models: Size) -> Show {
  // A show's own methods would never give a look and a model the same number, so it's read as a
  // file.
  text = json.encode(Outline {
    title: "Test",
    limits: Limits { pace: 30, walk: 30, change: 60, sewing_minutes: 60, tailors: 1 },
    looks: List.filled_by(looks, n => Look { id: LookId(n), name: "L{n}", cut_for: sample_size }),
    models: List.filled_by(models, n => Model { id: ModelId(n), name: "M{n}", body: sample_size }),
    last_id: max(looks, models),
  })

  json.try_decode<Show>(text) else panic("its ids are sound")
}

data Outline { title: Text, limits: Limits, looks: List<Look>, models: List<Model>, last_id: Int }
Outline is Json

pub fn redesign(edit show: Show, look: Size, change: fn(edit Design)) {
  var design = show.looks[look].design()
  change(edit design)
  show.update_look(LookId(look), design)
}

pub fn join(edit show: Show, looks: [Size]) {
  for look in looks { redesign(edit show, look, it => it.is_joined = true) }
}

pub fn remeasure(edit show: Show, model: Size, change: fn(edit Measurements)) {
  var body = copy show.models[model].body
  change(edit body)
  show.update_model(ModelId(model), "M{model}", body, show.models[model].call)
}

pub fn pair(look: Int, model: Int) -> Pairing {
  Pairing { look: LookId(look), model: ModelId(model) }
}

pub fn hem(minutes: JobMinutes, is_sewn: Bool = false) -> Verdict {
  :alter(Alteration { work: "Hem", minutes, is_sewn })
}

pub fn planned(show: Show) -> Plan { replan(Plan(show, []), show) }
