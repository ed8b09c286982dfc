// The show that's being fitted, which is saved in the browser. Views read it from here, and change
// it only through these functions.
import json { Json }
import storage
import ./rules/plan { Plan, Proposal }
import ./rules/planner { replan }
import ./rules/queue { fitting_queue }
import ./rules/sample { sample_evening }
import ./rules/show { Show, Verdict }
import ./rules/wardrobe { Pairing }

// The plan is saved as proposals, so it's held to the rules again whenever it's read.
pub data Saved { show: Show, proposals: List<Proposal>, is_sample: Bool = false }
pub Saved is Json

pub fn Saved.of(planned: Plan, is_sample: Bool = false) -> Saved {
  Saved { show: planned.show, proposals: planned.proposals(), is_sample }
}

live store = storage.slot("evening", Saved.of(sample_evening(), is_sample: true), area: :unsent)

pub live current = Plan(@store.value.show, @store.value.proposals)
pub live suggestions = fitting_queue(@current)

// The fitting that's waiting for its verdict.
pub live fitting: Pairing? = @suggestions.first()?.pairing

// Changes the show, and reshuffles the plan to suit.
pub fn change(make_change: fn(edit Show)) {
  var changed = copy @current.show
  make_change(edit changed)
  @store.set(Saved.of(replan(@current, changed), @store.value.is_sample))
}

// The next fitting takes this one's place at once. So answers are ignored for a moment, or a double
// click would pass a look that nobody has tried on.
pub action answer(pairing: Pairing, verdict: Verdict) {
  skip if running

  change(it => it.record(pairing, verdict))
  await sleep(600ms)
}
