// The versions of the show that Undo and Redo step through, and what they say of each step.
import extra/undo
import ./recap { Recap }
import ./saves { Saved }

pub type Direction = back | forward

// The show at one point in its history, and the step that led to it.
data Version { saved: Saved, reached_by: Recap? }

// The open show isn't kept here, but `last_step` is the one that led to it.
pub type History { versions: undo.History<Version>, last_step: Recap? = none }

pub fn History.new() -> History {
  History { versions: undo.History<Version>.new(max_steps: 200) }
}

pub fn History.can_undo(self) -> Bool { @versions.can_undo() }

pub fn History.can_redo(self) -> Bool { @versions.can_redo() }

// Keeps the show as it was before a step.
pub fn History.record(edit self, before: Saved, step: Recap) {
  @versions.record(Version { saved: before, reached_by: @last_step })
  @last_step = step
}

pub fn History.clear(edit self) { @versions.clear() }

// The show that's one step from the open one, and what to say of that step.
pub fn History.step(edit self, direction: Direction, open: Saved) -> (Saved, Text)? {
  var version = Version { saved: open, reached_by: @last_step }
  (has_moved, message) = match direction {
    :back => (@versions.undo(edit version), @last_step?.undone)
    :forward => (@versions.redo(edit version), version.reached_by?.redone)
  }

  if not has_moved { return none }
  step = (version.saved, message else panic("a step lies between any two versions"))
  @last_step = version.reached_by
  step
}
