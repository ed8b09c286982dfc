// Random things for a stylist to do to a small show.
import random
import extra/sortable/moves { Move, Place }
import ./edits { Edit, Renaming, edited }
import ./fixtures { hem, sample_size }
import ./limits { Limits }
import ./show { Show, Verdict }
import ./wardrobe { Design, Look, LookId, Pairing }

pub type Step = answer(Pairing, Verdict) | undo(Pairing) | change(Edit)

pub fn after_step(take show: Show, step: Step) -> Show {
  match step {
    :answer(pairing, verdict) => show.record(pairing, verdict)
    :undo(pairing) => show.undo_verdict(pairing)
    :change(what) => show = edited(show, what)
  }

  show
}

// Each step is drawn for the show that the steps before it leave, so that most of them do
// something. Those that aren't wanted are drawn again.
pub fn random_steps(
  start: Show,
  seed: u32,
  count: Size,
  is_wanted: fn(Show, Step) -> Bool,
) -> List<Step> {
  var rng = random.new(seed), show = copy start, steps = List<Step>()
  while steps.size < count {
    step = draw(edit rng, show, "New {steps.size}") else continue
    if not is_wanted(show, step) { continue }
    show = after_step(show, step)
    steps.push(step)
  }

  steps
}

fn one_of<T: Copy>(edit rng: random.Rng, items: [T]) -> T? {
  if items.is_empty() { none } else { items[rng.below(items.size)] }
}

// The show keeps from 1 to 6 looks and from 1 to 4 models, so every assignment can be tried.
fn draw(edit rng: random.Rng, show: Show, name: Str) -> Step? {
  look = try one_of(edit rng, show.looks)
  model = try one_of(edit rng, show.models)
  pairing = Pairing { look: look.id, model: model.id }
  alterations = show.verdicts.keys().filter(it => show.verdicts.get(it) is some(:alter(_)))
  sewn = alterations.filter(it => show.is_sewn_for(it))
  verdicts: List<Verdict> = [:fits, :fits, :no, :no, hem(10), hem(25), hem(35), hem(45), hem(70)]
  renaming = try one_of(edit rng, Renaming.all)

  match rng.below(47) {
    0..=21 => :answer(pairing, try one_of(edit rng, verdicts))
    22 | 23 => :undo(try one_of(edit rng, show.verdicts.keys()))
    24 => :undo(try one_of(edit rng, sewn))
    25..=28 => :change(:set_sewn(try one_of(edit rng, alterations), true))
    29 => :change(:set_sewn(try one_of(edit rng, sewn), false))
    30 => :change(:revise(try one_of(edit rng, alterations), "Hem", 5 + 5 * rng.below(12)))
    31 => :change(:reserve(look.id, model.id))
    32 => :change(:reserve(look.id, none))
    33 | 34 => :change(
      :describe_look(
        look.id,
        Design { ..look.design(), extra_seconds: try one_of(edit rng, [0, 1, 30, 31]) },
        :unasked,
      )
    )
    35 | 44 => :change(:describe_model(model.id, name, model.body, renaming))
    36 => :change(:set_tailors(1 + rng.below(3)))
    37 => :change(:set_sewing_time(30 * rng.below(4)))
    38 => :change(:set_timing(name, Limits {
      ..show.limits,
      change: try one_of(edit rng, [0, 30, 60, 61]),
    }))
    39 => :change(:move_look(try move_earlier(show.looks, rng.below(show.looks.size))))
    40 if show.looks.size > 1 => :change(:cut_look(look.id))
    41 if show.looks.size < 6 => :change(:add_look(Design { name, cut_for: sample_size }))
    42 if show.models.size > 1 => :change(:remove_model(model.id))
    43 if show.models.size < 4 => :change(:add_model(name, sample_size))
    45 | 46 => :change(:describe_look(look.id, Design { ..look.design(), name }, renaming))
    else => none
  }
}

pub fn move_earlier(looks: [Look], position: Size) -> Move<LookId>? {
  if position == 0 { return none }
  Move {
    id: looks[position].id,
    from: Place { list: 0, index: position },
    to: Place { list: 0, index: position - 1 },
    before: looks[position - 1].id,
  }
}
