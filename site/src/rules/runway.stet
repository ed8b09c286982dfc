// The runway's clock: when each look goes out, and which looks leave a model time to change.
import ./promises { time_out }
import ./show { Show }
import ./wardrobe { Look }

pub spec fn time_of(show: Show, position: Int) -> Int {
  time_out(show.looks, show.limits.pace, position)
}

// When the look at a position goes out, in seconds from the start of the show.
pub fn goes_out(show: Show, position: Size) -> Int {
  require position < show.looks.size
  claim result == time_of(show, position)

  show.looks[1..=position].count(look => not look.is_joined) * show.limits.pace
}

// The other looks that go out at the same moment, in running order.
pub fn companions(show: Show, position: Size) -> List<Size> {
  require position < show.looks.size
  claim every other: Size {
    result.has(other)
      == (other < show.looks.size
        and other != position
        and time_of(show, other) == time_of(show, position))
  }

  var first = position, last = position
  while first > 0 and show.looks[first].is_joined {
    invariant first <= position and time_of(show, first) == time_of(show, position)

    first -= 1
  }

  while last + 1 < show.looks.size and show.looks[last + 1].is_joined {
    invariant position <= last < show.looks.size and time_of(show, last) == time_of(show, position)

    last += 1
  }

  show.positions().filter(other => first <= other <= last and other != position)
}

// The seconds that a model has backstage between two positions in the running order.
pub fn time_backstage(show: Show, earlier: Size, later: Size) -> Int {
  goes_out(show, later) - goes_out(show, earlier) - show.limits.walk
}

// The seconds that it takes to change into a look.
pub fn time_to_change(show: Show, look: Look) -> Int { show.limits.change + look.extra_seconds }

// Whether one model has time to wear the looks at both positions, which may come in either order.
// However quick she is, she can't wear two that go out together.
pub fn can_wear_both(show: Show, a: Size, b: Size) -> Bool {
  require a < show.looks.size and b < show.looks.size
  spec apart = time_of(show, max(a, b)) - time_of(show, min(a, b))
  claim result
    == (apart > 0
      and apart >= show.limits.walk + show.limits.change + show.looks[max(a, b)].extra_seconds)

  (earlier, later) = (min(a, b), max(a, b))
  needed = show.limits.walk + time_to_change(show, show.looks[later])

  // Planning asks this of every two looks, so it stops as soon as she has had long enough.
  var passed = 0
  for position in earlier + 1..=later {
    invariant passed == time_of(show, position - 1) - time_of(show, earlier)
      and (passed == 0 or passed < needed)

    if show.looks[position].is_joined { continue }
    passed += show.limits.pace
    if passed >= needed { return true }
  }

  false
}

// The first position that a model who opens the show could be back for, if its look took no extra
// time. Past the end of the running order, looks are taken to follow one by one.
pub fn first_return(show: Show) -> Int {
  var position = show.limits.least_gap()
  for at, look in show.looks {
    if 0 < at <= position and look.is_joined { position += 1 }
  }

  position
}

// The longest run of looks in which no two can share a model.
pub fn fewest_models(show: Show) -> Int {
  var start = 0, longest = 0
  for last in 0..show.looks.size {
    for earlier in 0..last {
      if can_wear_both(show, earlier, last) { start = max(start, earlier + 1) }
    }

    longest = max(longest, last + 1 - start)
  }

  longest
}
