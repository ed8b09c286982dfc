import ./rules/edits { edited }
import ./rules/fixtures { hem, pair, sample_size, small_show }
import ./rules/wardrobe { ModelId }

fn told(show: Show, what: Edit) -> Recap { of_edit(show, what, edited(show, what)) }

test "a correction and a replacement are told apart" {
  show = small_show(1, 2)
  for (renaming, undone) in [
    (edits.Renaming.correction, "Undid renaming M0 to Zoe."),
    (edits.Renaming.replacement, "Undid replacing M0 with Zoe."),
  ] {
    expect told(show, :describe_model(ModelId(0), "Zoe", sample_size, none, renaming)).undone
      == undone
  }
}

test "a yes that lapses with an edit is named" {
  var show = small_show(1, 2)
  show.record(pair(0, 1), :fits)
  show.record(pair(0, 0), hem(20, is_sewn: true))
  expect told(show, :remove_model(ModelId(0))) == Recap {
    undone: "Undid removing M0. The Fits for look 1 on M1 has been put back.",
    redone: "Redid removing M0. The Fits for look 1 on M1 was taken back.",
  }
}

test "a removed model's verdict still names her, and her return doesn't take it back" {
  var show = small_show(1, 2)
  show.record(pair(0, 0), each(:no, :fits))
  show.remove_model(ModelId(0))
  expect told(show, :add_model("M0", sample_size, none)).undone == "Undid adding M0."

  var after = copy show
  after.undo_verdict(pair(0, 0))
  expect of_verdicts(show, after).undone.ends_with(" for look 1 on M0 (removed) has been put back.")
}

test "a change of whereabouts names her, where she was and where she is" {
  var show = small_show(1, 1)
  expect told(show, :set_whereabouts(ModelId(0), :gone_home)) == Recap {
    undone: "M0 has no longer gone home, and is here.",
    redone: "M0 is no longer here, and has gone home.",
  }

  show.set_whereabouts(ModelId(0), :expected)
  expect told(show, :set_whereabouts(ModelId(0), :here)) == Recap {
    undone: "M0 is no longer here, and is expected.",
    redone: "M0 is no longer expected, and is here.",
  }
}
