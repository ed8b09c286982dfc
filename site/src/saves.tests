test "an untouched file keeps its plan, even where a second search would change it" {
  whole = Saved.sample()
  unfinished = Saved { ..whole, proposals: whole.proposals[1..] }
  expect Saved.read_file(unfinished.as_file()) == unfinished
  expect Saved.read_file(json.encode(unfinished))?.proposals.size == 40
}
