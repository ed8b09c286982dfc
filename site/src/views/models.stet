// The models and their measurements.
import unicode
import extra/data_table
import widgets/toasts
import ../evening
import ../rules/calls { CallTime, call_text, read_call }
import ../rules/noes
import ../rules/plan { Plan }
import ../rules/wardrobe { Measure, Model, ModelId, Whereabouts }
import ./entry { Entry, EntryDialog, PasteButton }
import ./leaving { move_to }
import ./words

pub view Models(plan: Plan) {
  var is_adding = false
  var editing: ModelId? = none

  <div class="stack">
    <header class="section-head">
      <hgroup>
        <h2>{plan.show.models.size.with_noun("model", "models")}</h2>
        <p>
          "A model who's expected keeps her penciled looks. Once she has gone home they go to others, and she still walks in those that she's cast in."
        </p>
      </hgroup>
      <div class="row screen-only">
        <PasteButton
          example="Awa Diallo, 181, 81, 60, 89"
          with_calls={true}
          on.add={evening.change(:paste_models(value))}
        />
        <button class="primary" on.click={@is_adding = true}>"Add a model"</button>
      </div>
    </header>
    <Roster plan={plan} on.edit={@editing = value}/>
    if @is_adding {
      <ModelDialog key="new" plan={plan} model={none} on.close={@is_adding = false}/>
    }
    if @editing is some(id) and plan.show.model(id) is some(model) {
      // Another tab may change her, or open a show in which the id is someone else's. Either starts
      // the form over.
      <ModelDialog
        key={(id, model.name, model.body, model.call)}
        plan={plan}
        model={model}
        on.close={@editing = none}
      />
    }
  </div>
}

fn columns() -> List<data_table.Column> {
  var all: List<data_table.Column> = [data_table.column("name", "Model")]
  all += Measure.all.map(measure => data_table.column("body.{measure.name}", measure.label))
  all.push(data_table.column("looks", "Looks", has_data: false))
  all.push(data_table.column("call", "Call"))
  all.push(data_table.column("whereabouts", "Where", width: 300))
  all.push(data_table.actions_column("Actions", width: 80))
  all
}

view Roster(plan: Plan, on.edit: ModelId) {
  live roster =
    data_table.table(plan.show.models, model => "{Int(model.id)}", columns(), default_sort: "name")

  <data_table.Table
    table={@roster}
    label="Measurements"
    empty="Add your models, or paste them from a spreadsheet."
  >
    view cell(model, field) {
      match field {
        "looks" => "{looks_of(plan, model)}"
        "call" => "{model.call.map(call_text) else ""}"
        "whereabouts" => <WhereaboutsPicker model={model}/>
        "actions" => <button
          class="small"
          aria-label="Edit {model.name}"
          on.click={on.edit(model.id)}
        >
          "Edit"
        </button>
        else => "{@roster.cell_text(model, field)}"
      }
    }
  </data_table.Table>
  if @roster.page_count > 1 { <data_table.Footer table={@roster}/> }
}

view WhereaboutsPicker(model: Model) {
  <div class="segmented" role="group" aria-label="Where {model.name} is">
    for place in Whereabouts.all {
      <button
        class="small"
        aria-label="{model.name} {words.is_now(place)}"
        aria-pressed={model.whereabouts == place}
        on.click={move_to(model, place)}
      >
        {place.label}
      </button>
    }
  </div>
}

// As in the lineup, a question mark means that she's only penciled in.
fn looks_of(plan: Plan, model: Model) -> Text {
  numbers = plan.roles_of(model.id).map(role => {
    if role.is_cast { "{role.position + 1}" } else { "{role.position + 1}?" }
  })

  numbers.join(", ")
}

type TypedCall = Text where unicode.trim(it).is_empty() or read_call(unicode.trim(it)) is not none

view ModelDialog(plan: Plan, model: Model?, on.close) {
  var call: TypedCall = model?.call.map(call_text) else ""

  <EntryDialog
    title={if model is none { "New model" } else { "Edit model" }}
    saved={model.map(it => Entry { name: it.name, size: it.body })}
    has_verdicts={model is some(known) and plan.show.model_has_verdicts(known.id)}
    taken={plan.show.models.filter(other => model?.id != other.id).map(other => other.name)}
    has_noes_waiting={name => noes.are_waiting_for_model(plan.show, name)}
    on.save={save(model, value, read_call(unicode.trim(@call)))}
    on.remove={if model is some(known) { remove(known) }}
    on.close={on.close()}
  >
    <label>"Call time" <input aria-describedby="call-hint" value={edit @call}/></label>
    <small id="call-hint">
      "If she has one, give it as 19:30, 19h30 or 19h, from 0:00 to 23:59."
    </small>
  </EntryDialog>
}

fn save(model: Model?, entry: Entry, call: CallTime?) {
  evening.change(match model {
    some(known) => :describe_model(known.id, entry.name, entry.size, call, entry.renaming)
    none => :add_model(entry.name, entry.size, call)
  })
}

fn remove(model: Model) {
  evening.change(:remove_model(model.id))
  toasts.show("{model.name} has left the show. Undo brings her back.")
}
