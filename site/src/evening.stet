// The show that's being fitted, which is saved in the browser. Views read it from here, and change
// it only through these functions.
import json { Json }
import storage
import widgets/toasts
import ./history { Direction, History }
import ./recap { Recap }
import ./rules/calls { CallTime }
import ./rules/edits { Edit, edited }
import ./rules/plan { Plan }
import ./rules/planner { replan }
import ./rules/queue { fitting_queue }
import ./rules/show { Show, Verdict }
import ./rules/wardrobe { Measurements, Pairing }
import ./saves { Saved, read_stored }

const double_click_time = 600ms

// The latest verdict, and the positions of the looks whose models changed because of it.
pub data News { pairing: Pairing, moved: List<Size> }

// A fitting that the card has shown, and whether the cast was complete when it was last looked at.
data Card { pairing: Pairing, opening: Int, was_complete: Bool }
Card is Json

// The fitting whose alteration is being written down, with its look's and its model's names.
data Altering { pairing: Pairing, names: (Text, Text) }

live store = storage.slot(
  "evening",
  Saved.sample(),
  from_text: read_stored,
  area: :unsent,
  on.outside_change: follow_other_tab(),
)

// Each tab has a card of its own, and a new tab starts with the one that was shown last.
live own_card = storage.slot<Card?>("card", none, area: :session, shows_notice: false)
live latest_card = storage.slot<Card?>("card", none, shows_notice: false)

var history = History()
var altering: Altering? = none
pub var news: News? = none

pub live current = Plan(@store.value.show, @store.value.proposals)
pub live suggestions = fitting_queue(@current)
pub live is_sample = @store.value.is_sample
pub live is_unreadable = @store.is_unreadable
pub live can_undo = @history.can_undo()
pub live can_redo = @history.can_redo()

// The card's fitting stays up, or its answer would go to a look that nobody has on. It's called off
// if it can't be tried any more, the cast has been completed, or another show has been opened.
live held: Pairing? = {
  card = try (@own_card.found else @latest_card.value)
  is_completed = @current.is_complete() and not card.was_complete
  is_wanted = @current.can_try(card.pairing) and not is_completed
  if is_wanted and card.opening == @store.value.opening { card.pairing } else { none }
}

// The fitting that's waiting for its verdict, and whether its alteration is being written down.
pub live fitting: Pairing? = if @held is some(it) { it } else { @suggestions.first()?.pairing }
pub live is_held = @held is not none
pub live is_altering = @altering is some(it) and @fitting == it.pairing

// Keeps a fitting on the card. With none, the queue is asked afresh.
pub fn hold(pairing: Pairing?) {
  card = pairing.map(it => {
    Card { pairing: it, opening: @store.value.opening, was_complete: @current.is_complete() }
  })

  if @own_card.found is some(own) and own == card { return }
  @own_card.set(card)
  @latest_card.set(card)
}

// This is none if the pairing can't be tried.
fn as_altering(planned: Plan, pairing: Pairing) -> Altering? {
  if not planned.can_try(pairing) { return none }
  show = planned.show
  look = show.looks[try show.position_of(pairing.look)]
  Altering { pairing, names: (look.name, (try show.model(pairing.model)).name) }
}

pub fn start_altering(pairing: Pairing) {
  if answer.running { return }
  @altering = as_altering(@current, pairing)
}

pub fn stop_altering() { @altering = none }

pub fn change(what: Edit) {
  claim before save(saved) { last edited returned made and identical(saved.show, made) }

  show = edited(@current.show, what)
  reshuffle_and_save(show, recap.of_edit(@current.show, what, show))

  // A fitting that this has called off mustn't come back.
  hold(@held)
}

fn reshuffle_and_save(changed: Show, step: Recap) {
  // Once its models or looks have been edited, the sample is the stylist's own show.
  is_untouched = entries_of(changed) == entries_of(@current.show)
  saved = Saved.of(replan(@current, changed), @is_sample and is_untouched)
  save_as_step(Saved { ..saved, opening: @store.value.opening }, step)
}

fn entries_of(show: Show) -> List<(Text, Measurements, CallTime?)> {
  show.looks.map(look => (look.name, look.cut_for, none))
    + show.models.map(model => (model.name, model.body, model.call))
}

pub fn replace_with(saved: Saved) {
  save_as_step(Saved { ..saved, opening: @store.value.opening + 1 }, recap.of_switch())
  hold(none)
}

// Undo can take this back.
fn save_as_step(saved: Saved, step: Recap) {
  @history.record(@store.value, step)
  save(saved)
}

pub fn as_file() -> Text { @store.value.as_file() }

// The stored texts that couldn't be read, with the latest last. When the slot saves over one, it
// moves it to "evening.unread", and those that follow to "evening.unread.2" and so on.
pub fn unreadable_texts() -> List<Text> {
  var keys = Storage.keys(:unsent).filter(key => key.starts_with("evening.unread"))
  keys.sort_by(key => key.size)
  if @is_unreadable { keys.push("evening") }
  keys.filter_map(key => Storage.get(:unsent, key))
}

fn save(saved: Saved) {
  (@altering, @news) = (none, none)
  @store.set(saved)
}

// The next fitting takes this one's place at once. So answers are ignored for a moment, or a double
// click would pass a look that nobody has tried on.
pub action answer(pairing: Pairing, verdict: Verdict) {
  skip if running

  claim before Show.record(_, judged, given) { judged == pairing and given == verdict }
  claim before save(saved) {
    any Show.record(show, _, _) returned _ { identical(saved.show, show) }
  }

  before = copy @current
  var show = copy before.show
  show.record(pairing, verdict)
  reshuffle_and_save(show, recap.of_verdicts(@current.show, show))
  hold(none)
  @news = News { pairing, moved: @current.moved_since(before) }
  await sleep(double_click_time)
}

pub fn undo_verdict(pairing: Pairing) {
  claim before Show.undo_verdict(_, undone) { undone == pairing }
  claim before save(saved) {
    any Show.undo_verdict(show, _) returned _ { identical(saved.show, show) }
  }

  var show = copy @current.show
  show.undo_verdict(pairing)
  reshuffle_and_save(show, recap.of_verdicts(@current.show, show))
  hold(none)
}

pub fn step_back() { step_through_history(:back) }

pub fn step_forward() { step_through_history(:forward) }

fn step_through_history(direction: Direction) {
  (saved, message) = @history.step(direction, @store.value) else return
  toasts.show(message)
  save(saved)
  hold(none)
}

fn follow_other_tab() {
  // Stepping back here would erase that tab's verdicts.
  @history.clear()
  @news = none

  // A fitting that it has called off mustn't come back, and nor must that fitting's form.
  hold(@held)
  if @altering is some(it) and (@held != it.pairing or as_altering(@current, it.pairing) != it) {
    @altering = none
  }
}
