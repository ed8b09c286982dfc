// Improves a cast by chains of moves. A look takes a model, which bumps her nearby looks, which
// take other models in turn. A chain is kept if the cast ends up worth more.
//
// Looks are known here by their positions.
import ./limits { Limits }
import ./plan { Booking }
import ./wardrobe { ModelId }
import ./workroom { Job }

// A model who could wear a look. Jobs with a lower `turn` are sewn first.
pub data Choice { model: ModelId, worth: Int, job: Job? = none, turn: Int = 0 }

// `choices` has the best first, and `neighbors` are the looks that can't share its model.
pub data Slot { choices: List<Choice>, neighbors: List<Size>, pick: Choice? }

fn Slot.worth(self) -> Int { @pick?.worth else 0 }

fn Slot.best_worth(self) -> Int { @choices.first()?.worth else 0 }

// How much more the look would be worth if nothing were in its way.
fn Slot.shortfall(self) -> Int { @best_worth() - @worth() }

// The best cast can take exponential time to find, so these keep the page quick.
const most_bumps = 6
const steps_a_try = 3_000
const steps_in_all = 200_000

// A look is `moved` once the chain that's being tried has placed it, and can't be bumped again.
pub type Search {
  pub readonly slots: List<Slot>,
  limits: Limits,
  moved: List<Size> = [],
  steps: Int = 0,
  last_step: Int = 0,
}

// The slots' picks have to be possible together.
pub fn Search.new(take slots: List<Slot>, limits: Limits) -> Search { Search { slots, limits } }

// The looks that could gain at least this much, with those that could gain most first.
pub fn Search.short_by(self, least: Int) -> List<Size> {
  looks = List.filled_by(@slots.size, look => Size(look))
  looks
    .filter(look => @slots[look].shortfall() >= least)
    .sorted_by(look => -@slots[look].shortfall())
}

// Tries to place these looks better, by the shortest chain that it can. If it returns false,
// nothing has changed.
pub fn Search.improve(edit self, looks: [Size], bumps: Int = most_bumps) -> Bool {
  // One look may always take a free model, so that none is left open for want of steps.
  is_spent = @steps > steps_in_all
  if is_spent and looks.size > 1 { return false }

  @last_step = @steps + steps_a_try
  @moved.clear()
  longest = if is_spent { 0 } else { bumps }
  for length in 0..=longest {
    if @bump(looks, [], 0, looks.size + length) { return true }
  }

  false
}

// Takes `looks` from their models, and goes on to place them with the others that are `waiting`.
// `gain` is what the chain has added to the cast's worth so far.
fn Search.bump(edit self, looks: [Size], waiting: [Size], gain: Int, bumps: Int) -> Bool {
  if looks.size > bumps or looks.any(look => @moved.has(look)) { return false }

  loss = looks.sum(look => @slots[look].worth())
  picks = looks.map(look => @slots[look].pick)
  for look in looks { @slots[look].pick = none }
  if @place(waiting + looks, gain - loss, bumps - looks.size) { return true }

  for index, look in looks { @slots[look].pick = picks[index] }
  false
}

fn Search.place(edit self, waiting: [Size], gain: Int, bumps: Int) -> Bool {
  look = waiting.max_by(it => @slots[it].best_worth())
    else return gain > 0 and @make_time_to_sew(gain, bumps)
  rest = waiting.filter(other => other != look)
  hope = gain + rest.sum(other => @slots[other].best_worth())

  @moved.push(look)
  for index in 0..@slots[look].choices.size {
    choice = copy @slots[look].choices[index]
    @steps += 1
    if hope + choice.worth <= 0 or @steps > @last_step { break }
    bumped = @slots[look].neighbors.filter(other => @slots[other].pick?.model == choice.model)
    @slots[look].pick = choice
    if @bump(bumped, rest, gain + choice.worth, bumps) { return true }
  }

  @slots[look].pick = none
  if hope > 0 and @steps <= @last_step and @place(rest, gain, bumps) { return true }
  @moved.pop()
  false
}

// If the tailors have too much to do, the chain goes on by bumping a look that needs sewing.
fn Search.make_time_to_sew(edit self, gain: Int, bumps: Int) -> Bool {
  @steps += @slots.size
  if @bookings() is not none { return true }
  for look in 0..@slots.size {
    if @slots[look].pick?.job is not none and @bump([look], [], gain, bumps) { return true }
  }

  false
}

// The booking for each look whose pick needs sewing, or none if they can't all be done in time.
pub fn Search.bookings(self) -> Map<Size, Booking>? {
  var wanted = List<(Int, Size, Job)>()
  for look, slot in @slots {
    if slot.pick is some(pick) and pick.job is some(job) { wanted.push((pick.turn, look, job)) }
  }

  wanted.sort_by(((turn, _, _)) => turn)
  var bookings = Map<Size, Booking>()
  for index, booking in try workroom.book(wanted.map(((_, _, job)) => job), @limits) {
    bookings[wanted[index].1] = booking
  }

  bookings
}
