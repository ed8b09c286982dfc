// What Undo and Redo say of each step.
import ./rules/edits { Edit }
import ./rules/show { Show, Verdict }
import ./rules/wardrobe { LookId, Pairing, Whereabouts }
import ./views/words

pub data Recap { undone: Text, redone: Text }

pub fn of_switch() -> Recap { of_doing("switching to another show") }

fn of_doing(what: Str) -> Recap { Recap { undone: "Undid {what}.", redone: "Redid {what}." } }

// For a step that gives a verdict, undoes one, or ticks one off.
pub fn of_verdicts(before: Show, after: Show) -> Recap {
  Recap {
    undone: changes(after, before, with_noes: true).join(" "),
    redone: changes(before, after, with_noes: true).join(" "),
  }
}

// An edit may let yeses lapse. It takes back no noes, though it may move them to a new id.
pub fn of_edit(before: Show, what: Edit, after: Show) -> Recap {
  if what is :set_whereabouts(id, now) and before.model(id) is some(model) {
    return Recap {
      undone: moving(model.name, now, model.whereabouts),
      redone: moving(model.name, model.whereabouts, now),
    }
  }

  Recap { undone, redone } =
    of_doing(doing(before, what, after) else return of_verdicts(before, after))
  Recap {
    undone: ([undone] + changes(after, before)).join(" "),
    redone: ([redone] + changes(before, after)).join(" "),
  }
}

fn moving(name: Str, from: Whereabouts, to: Whereabouts) -> Text {
  "{name} {words.is_no_longer(from)}, and {words.is_now(to)}."
}

// A sentence for each verdict that goes or comes, and for each tick.
fn changes(from: Show, to: Show, with_noes: Bool = false) -> List<Text> {
  var told = List<Text>()
  for pairing, was in from.verdicts {
    if was is :no and not with_noes { continue }
    match to.verdicts.get(pairing) {
      none => told.push("{verdict_on(from, pairing, was)} was taken back.")
      some(now) => if now.is_sewn() != was.is_sewn() { told.push(tick(to, pairing, now.is_sewn())) }
    }
  }

  for pairing, now in to.verdicts {
    if from.verdicts.has(pairing) or (now is :no and not with_noes) { continue }
    told.push("{verdict_on(to, pairing, now)} has been put back.")
  }

  told
}

fn verdict_on(show: Show, pairing: Pairing, verdict: Verdict) -> Text {
  answer = if verdict is :alter(_) { "Fits with alteration" } else { words.verdict(verdict) }
  "The {answer} for {words.pairing_by_name(show, pairing)}"
}

fn tick(show: Show, pairing: Pairing, is_sewn: Bool) -> Text {
  look = words.capitalized(words.look_of(show, pairing.look))
  state = if is_sewn { "is ticked off" } else { "is no longer ticked off" }
  "{look} {state} as sewn for {words.name_of(show, pairing.model)}."
}

// This is none for a tick or a change of whereabouts, which have sentences of their own.
fn doing(before: Show, what: Edit, after: Show) -> Text? {
  match what {
    :set_timing(..) => "the change to the title and timing"
    :set_sewing_time(_) => "the change to the hours left"
    :set_tailors(_) => "the change to the number of tailors"
    :add_model(name, _, _) => "adding {name}"
    :paste_models(_) => "pasting in models"
    :describe_model(id, name, _, _, _) =>
      describing(words.name_of(before, id), name, is_replaced: after.model(id) is none)
    :remove_model(id) => "removing {words.name_of(before, id)}"
    :add_look(design) => "adding {design.name}"
    :paste_looks(_) => "pasting in looks"
    :describe_look(id, design, _) =>
      describing(look_name(before, id), design.name, is_replaced: after.position_of(id) is none)
    :reserve(id, some(model)) =>
      "reserving {words.look_of(before, id)} for {words.name_of(before, model)}"
    :reserve(id, none) => "lifting the reservation of {words.look_of(before, id)}"
    :move_look(move) => "moving {look_name(before, move.id)}"
    :cut_look(id) => "cutting {look_name(before, id)}"
    :revise(pairing, _, _) => "the change to the alteration for {words.pairing(before, pairing)}"
    :set_sewn(..) | :set_whereabouts(..) => none
  }
}

fn describing(was: Str, now: Str, is_replaced: Bool = false) -> Text {
  if is_replaced { return "replacing {was} with {now}" }
  if was == now { "the change to {now}" } else { "renaming {was} to {now}" }
}

fn look_name(show: Show, id: LookId) -> Text {
  show.looks.first_where(look => look.id == id)?.name else words.look_of(show, id)
}
