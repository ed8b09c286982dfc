const two_for_an_hour = Limits { tailors: 2, sewing_minutes: 60 }

fn booked(jobs: [Job]) -> List<Text>? {
  (try book(jobs, two_for_an_hour)).map(it => "{it.tailor}: {it.start}-{it.end}")
}

test "a tailor keeps her jobs, and a new one goes to whoever has least to do" {
  jobs = [Job { minutes: 20, tailor: 1 }, Job { minutes: 10 }, Job { minutes: 30, tailor: 1 }]
  expect booked(jobs) == some(["1: 0-20", "0: 0-10", "1: 20-50"])
}

test "jobs change hands if that's the only way to finish, or if their tailor has gone home" {
  jobs = [Job { minutes: 30, tailor: 0 }, Job { minutes: 30, tailor: 1 }, Job { minutes: 60 }]
  expect booked(jobs) == some(["1: 0-30", "1: 30-60", "0: 0-60"])
  expect booked([Job { minutes: 30, tailor: 2 }]) == some(["0: 0-30"])
}

test "a job isn't split between tailors" {
  expect booked([Job { minutes: 61 }]) is none
  expect booked(List.filled(3, Job { minutes: 40 })) is none
}

type Length = Int where 5 <= it <= 40

test "jobs are booked whenever some split would do" (lengths: [Length; 6]) {
  var sums: List<Int> = [0]
  for length in lengths { sums += sums.map(sum => sum + length) }
  total = lengths.sum(length => Int(length))
  can_split = sums.any(sum => sum <= 60 and total - sum <= 60)
  expect (booked(lengths.map(minutes => Job { minutes })) is not none) == can_split
}
