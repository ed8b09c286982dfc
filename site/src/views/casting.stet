// One look, with every model's verdict or chance in it.
import fields
import extra/data_table
import widgets/dialog
import ../evening
import ../rules/plan { Plan }
import ../rules/standing { Standing, standing_of }
import ../rules/tape { Chance }
import ../rules/wardrobe { LookId, ModelId, Pairing }
import ./fitting { OutlookBadge, call_up }
import ./notebook { UndoVerdictButton, VerdictBadge }
import ./sketch { Sketch }
import ./words

data Candidate { id: Int, name: Text, chance: Chance, status: Text, rank: Int }
Candidate is fields.Fields

table rank(place: Standing) -> Int {
  :cast or :penciled            => 0
  :free or :no_time_to_sew      => 1
  :too_close(_) or :kept_for(_) => 2
  :gone_home                    => 3
  :rejected                     => 4
}

fn candidates_at(plan: Plan, position: Size) -> List<Candidate> {
  rows = plan.show.models.map(model => {
    place = standing_of(plan, position, model.id)
    Candidate {
      id: Int(model.id),
      name: model.name,
      chance: tape.chance(plan.show.looks[position], model),
      status: words.capitalized(words.stands(plan.show, place)),
      rank: rank(place),
    }
  })

  rows.sorted_by(row => (row.rank, -row.chance))
}

fn reserve(id: LookId, model: Int?) { evening.change(:reserve(id, model.map(it => ModelId(it)))) }

pub view CastingSheet(plan: Plan, id: LookId, on.close) {
  position = plan.show.position_of(id) else return
  look = plan.show.looks[position]

  <dialog.Sheet
    side={:right}
    class="casting"
    aria-label="Look {position + 1}"
    on.close={on.close()}
  >
    <div class="stack">
      <header>
        <Sketch shape={look.shape} color={look.color}/>
        <div class="stack">
          <div class="section-head">
            <hgroup><p class="eyebrow">"Look {position + 1}"</p><h2>{look.name}</h2></hgroup>
            <button on.click={on.close()}>"Close"</button>
          </div>
          <label>
            "Reserved for"
            <select value={look.reserved_for.map(it => Int(it))} on.change={reserve(id, value)}>
              <option value="">"Whoever it fits"</option>
              for model in plan.show.models { <option value={Int(model.id)}>{model.name}</option> }
            </select>
          </label>
        </div>
      </header>
      <Candidates
        plan={plan}
        position={position}
        on.choose={
          call_up(value)
          on.close()
        }
      />
    </div>
  </dialog.Sheet>
}

view Candidates(plan: Plan, position: Size, on.choose: Pairing) {
  live columns = [
    data_table.column("name", "Model", cell_class: "wrap"),
    data_table.column("chance", "Fit"),
    data_table.actions_column("Actions", width: 100),
  ]
  live listing =
    data_table.table(candidates_at(plan, position), row => "{row.id}", @columns, is_paged: false)

  <data_table.Table
    table={@listing}
    label="Models for this look"
    cards={false}
    empty="There are no models yet."
    style.max-height="calc(100dvh - 14rem)"
  >
    view cell(row, field) {
      pairing = Pairing { look: plan.show.looks[position].id, model: ModelId(row.id) }
      name = words.pairing(plan.show, pairing)
      match (field, plan.show.verdicts.get(pairing)) {
        ("name", _) => <div class="candidate">{row.name}<small>{row.status}</small></div>
        ("chance", some(verdict)) => <VerdictBadge verdict={verdict}/>
        ("chance", none) => <OutlookBadge chance={row.chance}/>
        (_, some(_)) => <UndoVerdictButton show={plan.show} pairing={pairing}/>
        (_, none) => <button
          class="small"
          aria-label="Try {name}"
          disabled={not plan.can_try(pairing)}
          on.click={on.choose(pairing)}
        >
          "Try now"
        </button>
      }
    }
  </data_table.Table>
}
