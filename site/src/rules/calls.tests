test "every minute of the day is read in each spelling, and written back" {
  for hour in 0..24 {
    expect read_call("{hour}h").map(call_text) == "{hour}:00"
    for minute in 0..60 {
      minutes = minute.zero_pad(2)
      for text in ["{hour}:{minutes}", "{hour}h{minutes}", "{hour.zero_pad(2)}:{minutes}"] {
        expect read_call(text).map(call_text) == "{hour}:{minutes}"
      }
    }
  }
}

test "a text that isn't a time of day in a known spelling is refused" {
  wrong = "24:00|24h|19:60|19|19:|19:3|19h3|19:300|019:30|:30|h|h30|19.30|19:30:00|19:30h|19hh"
  for text in "{wrong}|7pm|-1:00|+1:00|1:+5|19 h|19H30|".split('|') {
    expect read_call(text) is none
  }
}

test "no text makes reading a call time panic" (text: Text) { _ = read_call(text) }

test "times before 6:00 sort after midnight" {
  times = ["5:59", "0:00", "23:59", "6:00", "19:30"].filter_map(text => read_call(text))
  expect times.sorted().map(call_text) == ["6:00", "19:30", "23:59", "0:00", "5:59"]
}
