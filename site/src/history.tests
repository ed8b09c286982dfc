import ./rules/show { Show }

fn titled(title: Str) -> Saved { Saved { show: Show(title), proposals: [] } }

test "each step back or forward gives that version, and names the step that it crosses" {
  var history = History(), open = titled("A")
  for title in ["B", "C"] {
    history.record(open, Recap { undone: "Undid {title}", redone: "Redid {title}" })
    open = titled(title)
  }

  directions: List<Direction> = [:forward, :back, :back, :back, :forward, :forward, :back]
  var told = List<Text>()
  for direction in directions {
    match history.step(direction, open) {
      some((saved, message)) => {
        told.push("{message}: {saved.show.title}")
        open = saved
      }
      none => told.push("-")
    }
  }

  expect told == ["-", "Undid C: B", "Undid B: A", "-", "Redid B: B", "Redid C: C", "Undid C: B"]
}
