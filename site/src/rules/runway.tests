import ./fixtures { join, redesign, small_show }

test "a change may take all the time backstage, and not a second more" {
  var show = small_show(5, 1)
  expect can_wear_both(show, 0, 3) and can_wear_both(show, 3, 0) and not can_wear_both(show, 0, 2)
  show.limits.change = 61
  expect not can_wear_both(show, 0, 3)
}

test "a look's extra time counts when changing into it" {
  var show = small_show(7, 1)
  redesign(edit show, 3, it => it.extra_seconds = 1)
  expect not can_wear_both(show, 3, 0) and can_wear_both(show, 3, 6)
}

test "a joined look goes out with the one before it, unless it's the first" {
  var show = small_show(7, 1)
  join(edit show, [0, 2, 3, 6])
  expect show.positions().map(position => goes_out(show, position)) == [0, 30, 30, 30, 60, 90, 90]
}

test "a group leaves less time for a change that spans it, and no less for any other" {
  var show = small_show(7, 1)
  join(edit show, [2])
  expect not can_wear_both(show, 0, 3) and not can_wear_both(show, 4, 1)
  expect can_wear_both(show, 0, 4) and can_wear_both(show, 2, 5) and can_wear_both(show, 3, 6)
}

test "each look of a group needs its own model, even if walking and changing take no time" {
  var show = small_show(4, 1)
  (show.limits.walk, show.limits.change) = (0, 0)
  expect fewest_models(show) == 1
  join(edit show, [2, 3])
  expect can_wear_both(show, 0, 1)
    and not can_wear_both(show, 1, 2)
    and not can_wear_both(show, 3, 1)
  expect fewest_models(show) == 3
}

test "an opening model is back for the first look that leaves her time, were the show to go on" (
  marks: List<Bool>,
  change: u8,
) {
  var show = small_show(marks.size, 1), longer = small_show(marks.size + 11, 1)
  joined = show.positions().filter(position => marks[position])
  join(edit show, joined)
  join(edit longer, joined)
  (show.limits.change, longer.limits.change) = (change, change)
  expect longer.positions().first_where(it => can_wear_both(longer, 0, it)).map(it => Int(it))
    == first_return(show)
}
