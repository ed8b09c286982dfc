// Small shows for the tests. Look n has the id n, which is also its position, and so has model n.
import ./limits { Limits }
import ./plan { Plan }
import ./planner { replan }
import ./show { Alteration, JobMinutes, Show, Verdict }
import ./wardrobe { Look, LookId, Measurements, Model, ModelId, Pairing }

pub const sample_size = Measurements { height: 178, bust: 82, waist: 61, hips: 89 }

// A model's looks have to be three places apart, and one tailor has an hour.
pub fn small_show(looks: Size, models: Size) -> Show {
  var show = Show("Test")
  for _ in 0..max(looks, models) { _ = show.new_id() }  // Newcomers must get other ids.
  show.limits = Limits { pace: 30, walk: 30, change: 60, sewing_minutes: 60, tailors: 1 }
  show.looks =
    List.filled_by(looks, n => Look { id: LookId(n), name: "L{n}", cut_for: sample_size })
  show.models =
    List.filled_by(models, n => Model { id: ModelId(n), name: "M{n}", body: sample_size })
  show
}

pub fn pair(look: Int, model: Int) -> Pairing {
  Pairing { look: LookId(look), model: ModelId(model) }
}

pub fn hem(minutes: JobMinutes, is_sewn: Bool = false) -> Verdict {
  :alter(Alteration { work: "Hem", minutes, is_sewn })
}

pub fn planned(show: Show) -> Plan { replan(Plan(show, []), show) }
