// A plain model of an evening, written from README.md. It calls none of the rules' code.
import ./calls { CallTime }
import ./edits { Renaming }
import ./limits { Limits }
import ./show { Show }
import ./steps { Step, read_alike }
import ./wardrobe { Design, LookId, ModelId, Pairing }

// `sewn_for` is the model whose shape it has now.
pub data Garment {
  id: LookId,
  extra_seconds: Int = 0,
  is_joined: Bool = false,
  reserved_for: ModelId? = none,
  sewn_for: ModelId? = none,
}

// A plain "Fits" is a yes with no minutes.
pub data Fitting { pairing: Pairing, is_yes: Bool, minutes: Int }

// It never forgets a name. `closed` has pairings that a question about the cast leaves out.
pub data Ledger {
  limits: Limits,
  garments: List<Garment>,
  models: List<ModelId>,
  look_names: Map<LookId, Text>,
  model_names: Map<ModelId, Text>,
  expected: List<ModelId> = [],
  gone_home: List<ModelId> = [],
  calls: Map<ModelId, CallTime?> = Map(),
  fittings: List<Fitting> = [],
  closed: List<Pairing> = [],
  ids_given: Int,
}

// The show has to be a new `small_show`.
pub fn Ledger.new(show: Show) -> Ledger {
  Ledger {
    limits: show.limits,
    garments: show.looks.map(look => Garment { id: look.id }),
    models: show.models.map(model => model.id),
    look_names: Map.of(show.looks, look => (look.id, look.name)),
    model_names: Map.of(show.models, model => (model.id, model.name)),
    ids_given: max(show.looks.size, show.models.size),
  }
}

pub fn Ledger.fitting(self, look: LookId, model: ModelId) -> Fitting? {
  @fittings.first_where(it => it.pairing.look == look and it.pairing.model == model)
}

pub fn Ledger.is_here(self, model: ModelId) -> Bool {
  @models.has(model) and not @expected.has(model) and not @gone_home.has(model)
}

fn Ledger.sewn_for(self, look: LookId) -> ModelId? {
  @garments.first_where(it => it.id == look)?.sewn_for
}

fn Ledger.change_garment(edit self, look: LookId, change: fn(edit Garment)) {
  if edit @garments.first_where(it => it.id == look) is some(garment) { change(edit garment) }
}

// The garment keeps her shape, so what the others saw in the mirror no longer counts.
fn Ledger.release(edit self, look: LookId, model: ModelId) {
  if @sewn_for(look) != model { return }
  @fittings.retain(it => it.pairing.look != look or it.pairing.model == model or not it.is_yes)
  @change_garment(look, it => it.sewn_for = none)
}

// The pairings that were rejected under this name, by whoever had it.
fn Ledger.noes_of_look(self, name: Str) -> List<Pairing> {
  noes = @fittings.filter(it => not it.is_yes).map(it => it.pairing)
  noes.filter(it => read_alike(@look_names[it.look], name))
}

fn Ledger.noes_of_model(self, name: Str) -> List<Pairing> {
  noes = @fittings.filter(it => not it.is_yes).map(it => it.pairing)
  noes.filter(it => read_alike(@model_names[it.model], name))
}

// A no holds for whoever has its two names. Only a twin's own yes outweighs it, while the no's look
// and model are both in the show.
pub fn Ledger.is_rejected(self, look: LookId, model: ModelId) -> Bool {
  has_yes = @fitting(look, model)?.is_yes else false
  @fittings.any(it => {
    no = it.pairing
    not it.is_yes
      and (no.model == model or read_alike(@model_names[no.model], @model_names[model]))
      and (no.look == look or read_alike(@look_names[no.look], @look_names[look]))
      and not (has_yes and @models.has(no.model) and @garments.any(other => other.id == no.look))
  })
}

// Twins who both had a no come back with one.
fn Ledger.drop_repeats(edit self) {
  var kept = List<Fitting>()
  for fitting in @fittings {
    if not kept.has(fitting) { kept.push(fitting) }
  }

  @fittings = kept
}

fn Ledger.add_look(edit self, position: Size, name: Str, extra_seconds: Int, is_joined: Bool) {
  @ids_given += 1
  (id, noes) = (LookId(@ids_given), @noes_of_look(name))
  @garments.insert(position, Garment { id, extra_seconds, is_joined })
  @look_names[id] = name
  for edit fitting in @fittings {
    if noes.has(fitting.pairing) { fitting.pairing.look = id }
  }

  @drop_repeats()
}

fn Ledger.add_model(edit self, name: Str, call: CallTime?) {
  @ids_given += 1
  (id, noes) = (ModelId(@ids_given), @noes_of_model(name))
  @models.push(id)
  @model_names[id] = name
  @calls[id] = call
  if call is not none { @expected.push(id) }
  for edit fitting in @fittings {
    if noes.has(fitting.pairing) { fitting.pairing.model = id }
  }

  @drop_repeats()
}

fn Ledger.describe_look(edit self, look: LookId, design: Design, renaming: Renaming) {
  position = @garments.find_where(it => it.id == look) else panic("it's in the show")
  is_anothers =
    @look_names[look] != design.name and @noes_of_look(design.name).any(it => it.look != look)
  is_in_doubt = @look_names[look] != design.name and @fittings.any(it => it.pairing.look == look)
  if renaming == :replacement or (renaming == :unasked and (is_in_doubt or is_anothers)) {
    @garments.remove(position)
    @add_look(position, design.name, design.extra_seconds, design.is_joined)
  } else if not is_anothers {
    @look_names[look] = design.name
    @garments[position].extra_seconds = design.extra_seconds
    @garments[position].is_joined = design.is_joined
  }
}

fn Ledger.describe_model(
  edit self,
  model: ModelId,
  name: Str,
  call: CallTime?,
  renaming: Renaming,
) {
  is_anothers = @model_names[model] != name and @noes_of_model(name).any(it => it.model != model)
  is_in_doubt = @model_names[model] != name and @fittings.any(it => it.pairing.model == model)
  if renaming == :replacement or (renaming == :unasked and (is_in_doubt or is_anothers)) {
    @note(:change(:remove_model(model)))
    @add_model(name, call)
  } else if not is_anothers {
    @model_names[model] = name
    @calls[model] = call
  }
}

pub fn Ledger.note(edit self, step: Step) {
  match step {
    :answer(pairing, verdict) => {
      is_hers = (@sewn_for(pairing.look) else pairing.model) == pairing.model
      if is_hers and @fitting(pairing.look, pairing.model) is none {
        minutes = if verdict is :alter(alteration) { alteration.minutes } else { 0 }
        @fittings.push(Fitting { pairing, is_yes: verdict is not :no, minutes })
      }
    }
    :undo(pairing) => {
      @release(pairing.look, pairing.model)
      @fittings.retain(it => it.pairing != pairing)
    }
    :change(:set_sewn(pairing, true)) => if @sewn_for(pairing.look) is none
        and @models.has(pairing.model) {
      @change_garment(pairing.look, it => it.sewn_for = pairing.model)
    }
    :change(:set_sewn(pairing, false)) => @change_garment(pairing.look, it => it.sewn_for = none)
    :change(:revise(pairing, _, minutes)) => for edit fitting in @fittings {
      if fitting.pairing == pairing { fitting.minutes = minutes }
    }
    :change(:reserve(look, model)) => @change_garment(look, it => it.reserved_for = model)
    :change(:describe_look(look, design, renaming)) => @describe_look(look, design, renaming)
    :change(:describe_model(model, name, _, call, renaming)) =>
      @describe_model(model, name, call, renaming)
    :change(:move_look(move)) => @garments.swap(move.from.index, move.to.index)
    :change(:cut_look(look)) => @garments.retain(it => it.id != look)
    :change(:add_look(design)) =>
      @add_look(@garments.size, design.name, design.extra_seconds, design.is_joined)
    :change(:add_model(name, _, call)) => @add_model(name, call)
    :change(:paste_looks(rows)) => for row in rows {
      is_known = @garments.any(it => read_alike(@look_names[it.id], row.name))
      if not is_known { @add_look(@garments.size, row.name, 0, false) }
    }
    :change(:paste_models(rows)) => for row in rows {
      call = if row.call is :at(time) { some(time) } else { none }
      match @models.first_where(it => read_alike(@model_names[it], row.name)) {
        some(known) => if row.call is not :no_column { @calls[known] = call }
        none => @add_model(row.name, call)
      }
    }
    :change(:remove_model(model)) => {
      for garment in copy @garments {
        @release(garment.id, model)
        if garment.reserved_for == model {
          @change_garment(garment.id, it => it.reserved_for = none)
        }
      }

      @models.retain(it => it != model)
    }
    :change(:set_whereabouts(model, place)) => {
      @expected.retain(it => it != model)
      @gone_home.retain(it => it != model)
      if place is :expected { @expected.push(model) }
      if place is :gone_home { @gone_home.push(model) }
    }
    :change(:set_tailors(count)) => @limits.tailors = count
    :change(:set_sewing_time(minutes)) => @limits.sewing_minutes = minutes
    :change(:set_timing(_, limits)) => @limits = limits
  }
}

// Whether she may wear the look that comes after those that `wearers` have.
pub fn Ledger.may_wear_next(self, wearers: [ModelId?], model: ModelId) -> Bool {
  garment = @garments[wearers.size]
  is_hers = (garment.sewn_for else garment.reserved_for else model) == model
  is_rejected = @is_rejected(garment.id, model) or @closed.has(Pairing { look: garment.id, model })
  is_missed = @gone_home.has(model) and @fitting(garment.id, model) is none
  @models.has(model) and is_hers and not is_rejected and not is_missed and @has_time(wearers, model)
}

fn Ledger.has_time(self, wearers: [ModelId?], model: ModelId) -> Bool {
  last = wearers.find_last_where(it => it == model) else return true
  (was_out, is_out) = (@time_of(last), @time_of(wearers.size))
  was_out != is_out
    and was_out + @limits.walk + @limits.change + @garments[wearers.size].extra_seconds <= is_out
}

pub fn Ledger.time_of(self, position: Size) -> Int {
  if position == 0 { return 0 }
  before = @time_of(position - 1)
  if @garments[position].is_joined { before } else { before + @limits.pace }
}

// Whether she's here, hasn't tried the look, and could wear it as well as those she's cast in.
pub fn Ledger.is_idle_for(self, position: Size, model: ModelId, cast: [ModelId?]) -> Bool {
  var wearers: List<ModelId?> = copy cast
  wearers[position] = model
  @fitting(@garments[position].id, model) is none
    and @is_here(model)
    and every at in 0..wearers.size { wearers[at] != model or @may_wear_next(wearers[..at], model) }
}

pub fn Ledger.minutes_to_sew(self, position: Size, model: ModelId) -> Int {
  garment = @garments[position]
  if garment.sewn_for == model { 0 } else { @fitting(garment.id, model)?.minutes else 0 }
}

// The most looks that can be cast, and then the most that can be penciled in beside them, by trying
// every model in every look and every tailor for every job.
pub fn Ledger.best_possible(self) -> (Int, Int) { @best_after([], List.filled(@limits.tailors, 0)) }

// The most looks that could be cast, if this pairing were tried and fitted.
pub fn Ledger.most_after_fits(self, pairing: Pairing) -> Int {
  var lucky = copy self
  if not @is_rejected(pairing.look, pairing.model) { lucky.note(:answer(pairing, :fits)) }
  lucky.best_possible().0
}

// The most looks that could be cast, if those who haven't gone home fitted all that's left.
pub fn Ledger.most_if_the_rest_fit(self) -> Int {
  var lucky = copy self
  for garment in @garments {
    for model in @models.filter(it => not @gone_home.has(it)) {
      if @is_rejected(garment.id, model) { continue }
      lucky.note(:answer(Pairing { look: garment.id, model }, :fits))
    }
  }

  lucky.best_possible().0
}

// The same, if this pairing fitted and had to be in the cast.
pub fn Ledger.most_with(self, pairing: Pairing) -> Int {
  var bound = copy self
  bound.change_garment(pairing.look, it => it.reserved_for = pairing.model)

  // Leaving the look out mustn't count, so those that are too close to it are closed to her.
  position = @garments.find_where(it => it.id == pairing.look) else panic("it's in the show")
  for at, garment in @garments {
    (early, late) = (min(at, position), max(at, position))
    wearers = List.filled_by<ModelId?>(late, it => if it == early { pairing.model } else { none })
    if at != position and not @has_time(wearers, pairing.model) {
      bound.closed.push(Pairing { look: garment.id, model: pairing.model })
    }
  }

  bound.most_if_the_rest_fit()
}

fn Ledger.best_after(self, wearers: [ModelId?], loads: [Int]) -> (Int, Int) {
  garment = @garments.get(wearers.size) else return (0, 0)
  var best = @best_after(wearers + [none], loads)
  for model in @models {
    if not @may_wear_next(wearers, model) { continue }
    minutes = @minutes_to_sew(wearers.size, model)
    for tailor in 0..if minutes == 0 { 1 } else { loads.size } {
      var busier: List<Int> = copy loads
      busier[tailor] += minutes
      if busier[tailor] > @limits.sewing_minutes { continue }
      (cast, penciled) = @best_after(wearers + [some(model)], busier)
      best = max(
        best,
        if @fitting(garment.id, model) is none {
          (cast, penciled + 1)
        } else {
          (cast + 1, penciled)
        },
      )
    }
  }

  best
}
