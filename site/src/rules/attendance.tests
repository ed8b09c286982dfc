import ./calls { read_call }
import ./fixtures { sample_size }

test "models are in order of call time and then name, with those who have no time last" {
  var show = Show("Test")
  for (name, call) in [
    ("Zoe", ""), ("Ann", "0:15"), ("Fay", "19:30"), ("élise", "19h30"), ("Cleo", ""),
    ("Yara", "6h"),
  ] {
    show.add_model(name, sample_size, read_call(call))
  }

  expect in_call_order(show).map(model => model.name)
    == ["Yara", "élise", "Fay", "Ann", "Cleo", "Zoe"]
}
