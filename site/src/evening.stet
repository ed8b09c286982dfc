// The show that's being fitted, which is saved in the browser. Views read it from here, and change
// it only through these functions.
import json { Json }
import storage
import extra/undo
import ./rules/edits { Edit, edited, is_in_passing }
import ./rules/plan { Plan, Proposal }
import ./rules/planner { replan }
import ./rules/queue { fitting_queue }
import ./rules/sample { sample_evening }
import ./rules/show { Show, Verdict }
import ./rules/wardrobe { Measurements, Pairing }

const double_click_time = 600ms

// The plan is saved as proposals, so it's held to the rules again whenever it's read.
pub data Saved { show: Show, proposals: List<Proposal>, is_sample: Bool = false }
pub Saved is Json

pub fn Saved.of(planned: Plan, is_sample: Bool = false) -> Saved {
  Saved { show: planned.show, proposals: planned.proposals(), is_sample }
}

pub fn Saved.sample() -> Saved { Saved.of(sample_evening(), is_sample: true) }

pub fn Saved.empty() -> Saved { Saved { show: Show("Tomorrow's show"), proposals: [] } }

pub fn Saved.read(text: Str) -> Saved? { json.try_decode<Saved>(text) }

// The latest verdict, and the positions of the looks whose models changed because of it.
pub data News { pairing: Pairing, moved: List<Size> }

// A fitting that goes ahead of the queue. Ids are only unique within a show, so it has the look's
// and the model's names too.
data Chosen { pairing: Pairing, names: (Text, Text), is_altering: Bool = false }

live store =
  storage.slot("evening", Saved.sample(), area: :unsent, on.outside_change: follow_other_tab())

var history = undo.History<Saved>.new(max_steps: 200)
var chosen: Chosen? = none
pub var news: News? = none

pub live current = Plan(@store.value.show, @store.value.proposals)
pub live suggestions = fitting_queue(@current)
pub live is_sample = @store.value.is_sample
pub live is_unreadable = @store.is_unreadable
pub live can_undo = @history.can_undo()
pub live can_redo = @history.can_redo()

// The fitting that's waiting for its verdict, and whether its alteration is being written down.
pub live fitting: Pairing? = if @chosen is some(it) and @current.show.can_try(it.pairing) {
  it.pairing
} else {
  @suggestions.first()?.pairing
}

pub live is_altering = @chosen is some(it) and it.is_altering and @fitting == it.pairing

// This is none if the pairing can't be tried.
fn as_chosen(show: Show, pairing: Pairing) -> Chosen? {
  if not show.can_try(pairing) { return none }
  look = show.looks[try show.position_of(pairing.look)]
  Chosen { pairing, names: (look.name, (try show.model(pairing.model)).name) }
}

pub fn choose(pairing: Pairing) { @chosen = as_chosen(@current.show, pairing) }

pub fn start_altering(pairing: Pairing) {
  if answer.running { return }
  @chosen = as_chosen(@current.show, pairing).map(it => Chosen { ..it, is_altering: true })
}

pub fn stop_altering() {
  @chosen = @chosen.map(it => Chosen { ..it, is_altering: false })
}

// The fitting that's under way stays up, or its answer would go to a look that nobody has on. It's
// only called off if it can't be tried any more, or the edit completes the cast.
pub fn change(what: Edit) {
  claim before save(saved) { last edited returned show and identical(saved.show, show) }

  under_way = if is_in_passing(what) { copy @fitting } else { @chosen?.pairing }
  was_complete = @current.is_complete()
  reshuffle(edited(@current.show, what))
  if @current.is_complete() and not was_complete { return }
  if under_way is some(pairing) { choose(pairing) }
}

// Saves a changed show, with a plan to suit it.
fn reshuffle(changed: Show) {
  // Once its models or looks have been edited, the sample is the stylist's own show.
  is_untouched = entries_of(changed) == entries_of(@current.show)
  add_step(Saved.of(replan(@current, changed), @is_sample and is_untouched))
}

fn entries_of(show: Show) -> List<(Text, Measurements)> {
  show.looks.map(look => (look.name, look.cut_for))
    + show.models.map(model => (model.name, model.body))
}

pub fn replace_with(saved: Saved) { add_step(saved) }

fn add_step(saved: Saved) {
  @history.record(@store.value)
  save(saved)
}

pub fn as_text() -> Text { json.encode(@store.value) }

fn save(saved: Saved) {
  (@chosen, @news) = (none, none)
  @store.set(saved)
}

// The next fitting takes this one's place at once. So answers are ignored for a moment, or a double
// click would pass a look that nobody has tried on.
pub action answer(pairing: Pairing, verdict: Verdict) {
  skip if running

  claim before Show.record(_, judged, given) { judged == pairing and given == verdict }
  claim before save(saved) {
    any Show.record(show, _, _) returned _ { identical(saved.show, show) }
  }

  before = copy @current
  var show = copy before.show
  show.record(pairing, verdict)
  reshuffle(show)
  @news = News { pairing, moved: @current.moved_since(before) }
  await sleep(double_click_time)
}

pub fn undo_verdict(pairing: Pairing) {
  claim before Show.undo_verdict(_, undone) { undone == pairing }
  claim before save(saved) {
    any Show.undo_verdict(show, _) returned _ { identical(saved.show, show) }
  }

  var show = copy @current.show
  show.undo_verdict(pairing)
  reshuffle(show)
}

pub fn step_back() {
  var saved = copy @store.value
  if @history.undo(edit saved) { save(saved) }
}

pub fn step_forward() {
  var saved = copy @store.value
  if @history.redo(edit saved) { save(saved) }
}

fn follow_other_tab() {
  // Stepping back here would erase that tab's verdicts.
  @history.clear()
  @news = none

  // It may have answered this fitting, or opened a show in which the ids are someone else's.
  if @chosen is some(it) and as_chosen(@current.show, it.pairing)?.names != it.names {
    @chosen = none
  }
}
