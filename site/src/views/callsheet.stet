// The call sheet, which has a line for each model.
import icons { Icon }
import extra/data_table
import ../rules/attendance { in_call_order }
import ../rules/calls { call_text }
import ../rules/plan { Plan }
import ../rules/wardrobe { Model }

// The order is fixed, so that the headings print as words and not as buttons.
fn columns() -> List<data_table.Column> {
  [
    data_table.column("name", "Model", sortable: false, cell_class: "wrap"),
    data_table.column("time", "Call", sortable: false, has_data: false),
    data_table.column("place", "Where", sortable: false, has_data: false),
    data_table.column("rail", "On the rail", sortable: false, cell_class: "wrap", has_data: false),
    data_table.column("cast", "Cast in", sortable: false, cell_class: "wrap", has_data: false),
  ]
}

pub view CallSheet(plan: Plan) {
  // Everyone is on one page, so that all of them print.
  live query = data_table.Query { page_size: max(1, plan.show.models.size) }
  live sheet =
    data_table.table(in_call_order(plan.show), model => "{Int(model.id)}", columns(), @query)

  <div class="stack">
    <header class="section-head">
      <hgroup>
        <h2>"The call sheet"</h2>
        <p>"Have her penciled looks on the rail when she comes."</p>
      </hgroup>
      <button class="screen-only" on.click={Window.print()}>
        <Icon name={icons.printer}/>"Print"
      </button>
    </header>
    <data_table.Table
      table={@sheet}
      label="Call sheet"
      empty="Add your models, and each will get a line here."
    >
      view cell(model, field) {
        match field {
          "name" => <b>{model.name}</b>
          "time" => "{model.call.map(call_text) else "–"}"
          "place" => <span
            class="status"
            class.success={model.whereabouts is :here}
            class.warning={model.whereabouts is :expected}
          >
            {model.whereabouts.label}
          </span>
          else => <Looks plan={plan} model={model} are_cast={field == "cast"}/>
        }
      }
    </data_table.Table>
  </div>
}

view Looks(plan: Plan, model: Model, are_cast: Bool) {
  roles = plan.roles_of(model.id).filter(role => role.is_cast == are_cast)

  <div class="outfits">
    if roles.is_empty() { "–" }
    for role in roles key role.position {
      <div>"{role.position + 1}. {plan.show.looks[role.position].name}"</div>
    }
  </div>
}
