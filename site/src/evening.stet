// The show that's being fitted, which is saved in the browser. Views read it from here, and change
// it only through these functions.
import storage
import widgets/toasts
import ./altering
import ./card
import ./history { Direction, History }
import ./recap { Recap }
import ./rules/calls { CallTime }
import ./rules/edits { Edit, edited }
import ./rules/plan { Plan }
import ./rules/planner { replan }
import ./rules/queue { fitting_queue }
import ./rules/show { Show, Verdict }
import ./rules/wardrobe { Measurements, Pairing }
import ./saves { Saved, read_stored }

const double_click_time = 600ms

// The latest verdict, and the positions of the looks whose models changed because of it.
pub data News { pairing: Pairing, moved: List<Size> }

live store = storage.slot(
  "evening",
  Saved.sample(),
  from_text: read_stored,
  area: :unsent,
  on.outside_change: follow_other_tab(),
)

var history = History()
pub var news: News? = none

pub live current = Plan(@store.value.show, @store.value.proposals)
pub live suggestions = fitting_queue(@current)
pub live is_sample = @store.value.is_sample
pub live opening = @store.value.opening
pub live is_unreadable = @store.is_unreadable
pub live can_undo = @history.can_undo()
pub live can_redo = @history.can_redo()

pub fn change(what: Edit) {
  claim before save(saved) { last edited returned made and identical(saved.show, made) }

  show = edited(@current.show, what)
  reshuffle_and_save(show, recap.of_edit(@current.show, what, show))
  card.forget_if_called_off()
}

fn reshuffle_and_save(changed: Show, step: Recap) {
  // Once its models or looks have been edited, the sample is the stylist's own show.
  is_untouched = entries_of(changed) == entries_of(@current.show)
  saved = Saved.of(replan(@current, changed), @is_sample and is_untouched)
  save_as_step(Saved { ..saved, opening: @opening }, step)
}

fn entries_of(show: Show) -> List<(Text, Measurements, CallTime?)> {
  show.looks.map(look => (look.name, look.cut_for, none))
    + show.models.map(model => (model.name, model.body, model.call))
}

pub fn replace_with(saved: Saved) {
  save_as_step(Saved { ..saved, opening: @opening + 1 }, recap.of_switch())
  card.hold(none)
}

// Undo can take this back.
fn save_as_step(saved: Saved, step: Recap) {
  @history.record(@store.value, step)
  save(saved)
}

pub fn as_file() -> Text { @store.value.as_file() }

// The stored texts that couldn't be read, with the latest last. When the slot saves over one, it
// moves it to "evening.unread", and those that follow to "evening.unread.2" and so on.
pub fn unreadable_texts() -> List<Text> {
  var keys = Storage.keys(:unsent).filter(key => key.starts_with("evening.unread"))
  keys.sort_by(key => key.size)
  if @is_unreadable { keys.push("evening") }
  keys.filter_map(key => Storage.get(:unsent, key))
}

fn save(saved: Saved) {
  altering.stop()
  @news = none
  @store.set(saved)
}

// The next fitting takes this one's place at once. So answers are ignored for a moment, or a double
// click would pass a look that nobody has tried on.
pub action answer(pairing: Pairing, verdict: Verdict) {
  skip if running

  claim before Show.record(_, judged, given) { judged == pairing and given == verdict }
  claim before save(saved) {
    any Show.record(show, _, _) returned _ { identical(saved.show, show) }
  }

  before = copy @current
  var show = copy before.show
  show.record(pairing, verdict)
  reshuffle_and_save(show, recap.of_verdicts(@current.show, show))
  card.hold(none)
  @news = News { pairing, moved: @current.moved_since(before) }
  await sleep(double_click_time)
}

pub fn undo_verdict(pairing: Pairing) {
  claim before Show.undo_verdict(_, undone) { undone == pairing }
  claim before save(saved) {
    any Show.undo_verdict(show, _) returned _ { identical(saved.show, show) }
  }

  var show = copy @current.show
  show.undo_verdict(pairing)
  reshuffle_and_save(show, recap.of_verdicts(@current.show, show))
  card.hold(none)
}

pub fn step_back() { step_through_history(:back) }

pub fn step_forward() { step_through_history(:forward) }

fn step_through_history(direction: Direction) {
  (saved, message) = @history.step(direction, @store.value) else return
  toasts.show(message)
  save(saved)
  card.hold(none)
}

fn follow_other_tab() {
  // Stepping back here would erase that tab's verdicts.
  @history.clear()
  @news = none
  card.forget_if_called_off()
  altering.stop_if_outdated()
}
