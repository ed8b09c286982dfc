// Everything that the stylist can do to a show, apart from giving a verdict or undoing one. The
// views describe an edit and never hold the show, so the claims here cover every form and button.
import extra/sortable/moves { Move }
import ./calls { CallTime }
import ./limits { Limits, Minutes, Tailors }
import ./noes
import ./promises {
  casts_alike, keeps_whereabouts, has_handed_back_noes, has_no_twins, keeps_names_on_verdicts,
  keeps_joins, keeps_numbers, keeps_rejections, makes_up_no_verdict, rejects_the_same_names,
}
import ./sheet { Row }
import ./show { JobMinutes, Show }
import ./wardrobe { Design, LookId, Measurements, ModelId, Pairing, Whereabouts }

// What the stylist has said of a new name. A correction is the same model or look as before.
pub type Renaming = unasked | correction | replacement

pub type Edit =
  | set_timing(title: Text, limits: Limits)
  | set_sewing_time(Minutes)
  | set_tailors(Tailors)
  | add_model(name: Text, body: Measurements, call: CallTime?)
  | paste_models(List<Row>)
  | describe_model(id: ModelId, name: Text, body: Measurements, call: CallTime?, renaming: Renaming)
  | set_whereabouts(id: ModelId, whereabouts: Whereabouts)
  | remove_model(ModelId)
  | add_look(Design)
  | paste_looks(List<Row>)
  | describe_look(id: LookId, design: Design, renaming: Renaming)
  | reserve(id: LookId, model: ModelId?)
  | move_look(Move<LookId>)
  | cut_look(LookId)
  | revise(pairing: Pairing, work: Text, minutes: JobMinutes)
  | set_sewn(pairing: Pairing, is_sewn: Bool)

spec fn keeps_the_same_models(show: Show, change: Edit) -> Bool {
  match change {
    :set_whereabouts(..) => true
    :describe_model(id, name, _, _, renaming) => renaming is not :replacement
      and any model in show.models { model.id == id and model.name == name }
    :paste_models(rows) => sheet.are_all_known(show, rows)
    else => false
  }
}

// A look's form was saved under the name that it had, as when it's joined or parted.
spec fn keeps_the_same_looks(show: Show, change: Edit) -> Bool {
  change is :describe_look(id, design, renaming)
    and renaming is not :replacement
    and any look in show.looks { look.id == id and look.name == design.name }
}

pub fn edited(before: Show, change: Edit) -> Show {
  spec is_correction =
    change is :describe_model(_, _, _, _, :correction) | :describe_look(_, _, :correction)

  // An edit can't make up a yes, or take back a no.
  claim makes_up_no_verdict(before.verdicts, result.verdicts, before.last_id)
  claim keeps_rejections(
    before.verdicts, result.verdicts, result.former_looks, result.former_models,
  )
  claim change is :add_model(..) | :paste_models(_) | :describe_model(..) | :remove_model(_)
    or change is :add_look(_) | :paste_looks(_) | :describe_look(..) | :revise(..) | :set_sewn(..)
    or identical(result.verdicts, before.verdicts)

  // A correction keeps every verdict. No other edit passes one to another name, or parts a no from
  // its names.
  claim if is_correction { identical(result.verdicts, before.verdicts) }
  claim is_correction or keeps_names_on_verdicts(before, result)
  claim is_correction or rejects_the_same_names(before, result)

  // Whoever comes back gets her noes, by any edit. The forms don't let two share a name.
  claim if has_handed_back_noes(before) and has_no_twins(before) { has_handed_back_noes(result) }

  // A model only comes or goes when the stylist says so. Neither that nor a new call time, typed or
  // pasted, changes anything that the cast rests on.
  claim change is :set_whereabouts(..) or keeps_whereabouts(before.models, result.models)
  claim if keeps_the_same_models(before, change) { casts_alike(before, result) }

  // Only a look's form joins or parts it, and that changes no verdict and no look's number.
  claim change is :add_look(_) | :describe_look(..) or keeps_joins(before.looks, result.looks)
  claim if keeps_the_same_looks(before, change) {
    identical(result.verdicts, before.verdicts) and keeps_numbers(before.looks, result.looks)
  }

  var show = copy before
  match change {
    :set_timing(title, limits) => (show.title, show.limits) = (title, limits)
    :set_sewing_time(minutes) => show.limits.sewing_minutes = minutes
    :set_tailors(count) => show.limits.tailors = count
    :add_model(name, body, call) => show.add_model(name, body, call)
    :paste_models(rows) => sheet.add_models(edit show, rows)
    :describe_model(id, name, body, call, renaming) =>
      update_or_replace_model(edit show, id, name, body, call, renaming)
    :set_whereabouts(id, whereabouts) => show.set_whereabouts(id, whereabouts)
    :remove_model(id) => show.remove_model(id)
    :add_look(design) => show.add_look(design)
    :paste_looks(rows) => sheet.add_looks(edit show, rows)
    :describe_look(id, design, renaming) => update_or_replace_look(edit show, id, design, renaming)
    :reserve(id, model) => show.reserve(id, model)
    :move_look(move) => show.move_look(move)
    :cut_look(id) => show.cut_look(id)
    :revise(pairing, work, minutes) => show.revise(pairing, work, minutes)
    :set_sewn(pairing, is_sewn) => show.set_sewn(pairing, is_sewn)
  }

  show
}

// Unless the stylist has been asked, a new name is someone else's if any verdict is at stake: under
// the old name, or waiting for the new one.
table is_replaced(renaming: Renaming, is_new_name: Bool, is_at_stake: Bool) -> Bool {
  :replacement | _    | _    => true
  :unasked     | true | true => true
  _            | _    | _    => false
}

fn update_or_replace_model(
  edit show: Show,
  id: ModelId,
  name: Str,
  body: Measurements,
  call: CallTime?,
  renaming: Renaming,
) {
  known = show.model(id) else return
  is_at_stake = show.model_has_verdicts(id) or noes.are_waiting_for_model(show, name)
  if is_replaced(renaming, name != known.name, is_at_stake) {
    show.remove_model(id)
    show.add_model(name, body, call)
  } else {
    show.update_model(id, name, body, call)
  }
}

fn update_or_replace_look(edit show: Show, id: LookId, design: Design, renaming: Renaming) {
  position = show.position_of(id) else return
  is_at_stake = show.look_has_verdicts(id) or noes.are_waiting_for_look(show, design.name)
  if is_replaced(renaming, design.name != show.looks[position].name, is_at_stake) {
    show.cut_look(id)
    show.insert_look(position, design)
  } else {
    show.update_look(id, design)
  }
}
