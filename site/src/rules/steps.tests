// Random things for a stylist to do to a small show.
import random
import extra/sortable/moves { Move, Place }
import ./calls { read_call }
import ./edits { Edit, Renaming, edited }
import ./fixtures { hem, sample_size }
import ./limits { Limits }
import ./sheet { CallCell, Row }
import ./show { Show, Verdict }
import ./wardrobe { Design, Look, LookId, Pairing, Whereabouts }

pub type Step = answer(Pairing, Verdict) | undo(Pairing) | change(Edit)

pub fn after_step(take show: Show, step: Step) -> Show {
  match step {
    :answer(pairing, verdict) => show.record(pairing, verdict)
    :undo(pairing) => show.undo_verdict(pairing)
    :change(what) => show = edited(show, what)
  }

  show
}

// Each step is drawn for the show that the steps before it leave, so that most of them do
// something. Those that aren't wanted are drawn again. With `disguises`, names also differ in what
// can't be seen.
pub fn random_steps(
  start: Show,
  seed: u32,
  count: Size,
  is_wanted: fn(Show, Step) -> Bool,
  disguises: Bool = false,
) -> List<Step> {
  var rng = random.new(seed), show = copy start, steps = List<Step>()
  while steps.size < count {
    step = draw(edit rng, show, disguises) else continue
    if not is_wanted(show, step) { continue }
    show = after_step(show, step)
    steps.push(step)
  }

  steps
}

fn one_of<T: Copy>(edit rng: random.Rng, items: [T]) -> T? {
  if items.is_empty() { none } else { items[rng.below(items.size)] }
}

// There are few names, in either case, so that those who are removed often come back.
fn draw_name(edit rng: random.Rng, initial: Str, count: Int, disguises: Bool) -> Text {
  number = rng.below(count)
  gaps: List<Str> = if number < 2 {
    ["", "\u{ad}", "\u{200b}"]
  } else {
    ["", " ", "  ", "\u{a0}", " \u{200b} "]
  }

  name = "{initial}{if disguises { gaps[rng.below(gaps.size)] } else { "" }}{number}"
  if rng.below(2) == 0 { name } else { name.lower_ascii() }
}

// It only knows the characters that `draw_name` uses.
pub fn read_alike(a: Str, b: Str) -> Bool { as_seen(a) == as_seen(b) }

fn as_seen(name: Str) -> Text {
  shown = name.replace("\u{ad}", "").replace("\u{200b}", "").replace("\u{a0}", " ")
  shown.replace("  ", " ").lower_ascii()
}

pub fn row_for(name: Str, call: CallCell = :no_column) -> List<Row> {
  [Row { name, size: sample_size, words: [], call }]
}

// Each kind of step is drawn in proportion to its weight, and drawn again if it can't be taken.
table Kind          | weight: Size {
  answer            | 22
  undo              | 2
  undo_sewn         | 1
  tick              | 4
  untick            | 1
  revise            | 1
  reserve           | 1
  lift_reservation  | 1
  set_tailors       | 1
  set_sewing_time   | 1
  set_timing        | 1
  add_look          | 2
  paste_look        | 1
  rename_look       | 2
  set_extra_seconds | 2
  join_or_part      | 6
  move_look         | 1
  cut_look          | 2
  add_model         | 2
  paste_model       | 1
  rename_model      | 3
  set_call          | 2
  set_whereabouts   | 6
  remove_model      | 2
}

const lots = Kind.all.flat_map(kind => List.filled(kind.weight, kind))

// The show keeps from 1 to 6 looks and from 1 to 4 models, so every assignment can be tried. The
// forms refuse a name that's in use, and pasting doesn't.
fn is_allowed(kind: Kind, show: Show, look_name: Str, model_name: Str) -> Bool {
  is_new_look = not show.looks.any(it => read_alike(it.name, look_name))
  is_new_model = not show.models.any(it => read_alike(it.name, model_name))
  match kind {
    :add_look => show.looks.size < 6 and is_new_look
    :paste_look => show.looks.size < 6
    :rename_look => is_new_look
    :cut_look => show.looks.size > 1
    :add_model => show.models.size < 4 and is_new_model
    :paste_model => show.models.size < 4
    :rename_model => is_new_model
    :remove_model => show.models.size > 1
    else => true
  }
}

fn draw(edit rng: random.Rng, show: Show, disguises: Bool) -> Step? {
  look = try one_of(edit rng, show.looks)
  model = try one_of(edit rng, show.models)
  pairing = Pairing { look: look.id, model: model.id }
  alterations = show.verdicts.keys().filter(it => show.verdicts.get(it) is some(:alter(_)))
  sewn = alterations.filter(it => show.is_sewn_for(it))
  verdicts: List<Verdict> = [:fits, :fits, :no, :no, hem(10), hem(25), hem(35), hem(45), hem(70)]
  renaming = try one_of(edit rng, Renaming.all)
  call = if rng.below(3) == 0 { read_call("{rng.below(24)}h") } else { none }
  cell: CallCell = if call is some(time) {
    :at(time)
  } else if rng.below(2) == 0 {
    :blank
  } else {
    :no_column
  }

  elsewhere = Whereabouts.all.filter(it => it != model.whereabouts)
  look_name = draw_name(edit rng, "L", 7, disguises)
  model_name = draw_name(edit rng, "M", 5, disguises)
  kind = try one_of(edit rng, lots)
  if not is_allowed(kind, show, look_name, model_name) { return none }

  match kind {
    :answer => :answer(pairing, try one_of(edit rng, verdicts))
    :undo => :undo(try one_of(edit rng, show.verdicts.keys()))
    :undo_sewn => :undo(try one_of(edit rng, sewn))
    :tick => :change(:set_sewn(try one_of(edit rng, alterations), true))
    :untick => :change(:set_sewn(try one_of(edit rng, sewn), false))
    :revise => :change(:revise(try one_of(edit rng, alterations), "Hem", 5 + 5 * rng.below(12)))
    :reserve => :change(:reserve(look.id, model.id))
    :lift_reservation => :change(:reserve(look.id, none))
    :set_tailors => :change(:set_tailors(1 + rng.below(3)))
    :set_sewing_time => :change(:set_sewing_time(30 * rng.below(4)))
    :set_timing => :change(:set_timing(look_name, Limits {
      ..show.limits,
      walk: try one_of(edit rng, [0, 30, 30]),
      change: try one_of(edit rng, [0, 30, 60, 61]),
    }))
    :add_look => :change(:add_look(Design {
      name: look_name,
      cut_for: sample_size,
      is_joined: rng.below(3) == 0,
    }))
    :paste_look => :change(:paste_looks(row_for(look_name)))
    :rename_look =>
      :change(:describe_look(look.id, Design { ..look.design(), name: look_name }, renaming))
    :set_extra_seconds => :change(
      :describe_look(
        look.id,
        Design { ..look.design(), extra_seconds: try one_of(edit rng, [0, 1, 30, 31]) },
        :unasked,
      )
    )
    :join_or_part => :change(
      :describe_look(look.id, Design { ..look.design(), is_joined: not look.is_joined }, :unasked)
    )
    :move_look => :change(:move_look(try move_earlier(show.looks, rng.below(show.looks.size))))
    :cut_look => :change(:cut_look(look.id))
    :add_model => :change(:add_model(model_name, sample_size, call))
    :paste_model => :change(:paste_models(row_for(model_name, call: cell)))
    :rename_model => :change(:describe_model(model.id, model_name, model.body, call, renaming))
    :set_call => :change(:describe_model(model.id, model.name, model.body, call, :unasked))
    :set_whereabouts => :change(:set_whereabouts(model.id, try one_of(edit rng, elsewhere)))
    :remove_model => :change(:remove_model(model.id))
  }
}

pub fn move_earlier(looks: [Look], position: Size) -> Move<LookId>? {
  if position == 0 { return none }
  Move {
    id: looks[position].id,
    from: Place { list: 0, index: position },
    to: Place { list: 0, index: position - 1 },
    before: looks[position - 1].id,
  }
}
