// How much time there is, on the runway and on the night before.
import json { Json }
import ./wardrobe { Seconds }

pub type Pace = Int where 1 <= it <= 3600, "Give whole seconds, from 1 to 3600."
pub type Minutes = Int where 0 <= it <= 6000, "Give at most 100 hours."
pub type Tailors = Int where 1 <= it <= 20, "Give from 1 to 20 tailors."
pub type Fittings = Int where 0 <= it <= 9999, "Give from 0 to 9999 fittings."

// A look or a group goes out every `pace` seconds, and is on the runway for `walk`. A model then
// needs `change` seconds backstage before she can go out in another.
pub data Limits {
  pace: Pace = 20,
  walk: Seconds = 50,
  change: Seconds = 180,
  sewing_minutes: Minutes = 300,
  tailors: Tailors = 2,
  fittings: Fittings = 60,
}

pub Limits is Json

// How many places apart a model's looks have to be, if none is joined or takes extra time.
pub fn Limits.least_gap(self) -> Int { max(1, (@walk + @change).ceil_div(@pace)) }
