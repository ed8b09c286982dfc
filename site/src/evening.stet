// The show that's being fitted, which is saved in the browser. Views read it from here, and change
// it only through these functions.
import json { Json }
import storage
import ./rules/plan { Plan, Proposal }
import ./rules/sample { sample_evening }
import ./rules/show { Show }

// The plan is saved as proposals, so it's held to the rules again whenever it's read.
data Saved { show: Show, proposals: List<Proposal>, is_sample: Bool = false }
Saved is Json

fn Saved.of(planned: Plan, is_sample: Bool) -> Saved {
  Saved { show: planned.show, proposals: planned.proposals(), is_sample }
}

live store = storage.slot("evening", Saved.of(sample_evening(), true))

pub live current = Plan(@store.value.show, @store.value.proposals)
