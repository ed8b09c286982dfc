// Who's here and whether she can go, who's expected, who has gone home, and who's needed back.
import ../card
import ../rules/attendance { Agenda, in_call_order, missed_keeper, model_to_call_back }
import ../rules/calls { call_text }
import ../rules/plan { Plan }
import ../rules/prospects { Prospects }
import ../rules/wardrobe { Model, Whereabouts }
import ./leaving { agenda_of, move_to }
import ./words

table heading(place: Whereabouts) -> Str {
  :here      => "Who's here"
  :expected  => "Expected"
  :gone_home => "Gone home"
}

// The button that moves a model from one place to another.
table move_label(from: Whereabouts, to: Whereabouts) -> Str {
  _          | :here      => "She's here"
  _          | :gone_home => "Send home"
  :gone_home | :expected  => "Expect her"
  _          | :expected  => "Not here"
}

pub view RollCall(plan: Plan) {
  models = in_call_order(plan.show)

  <div class="stack roll-call">
    for place in [Whereabouts.here, Whereabouts.expected, Whereabouts.gone_home] {
      there = models.filter(model => model.whereabouts == place)
      if there.is_empty() { continue }
      <section class="{place.name}">
        <h2>{heading(place)}</h2>
        <ul>
          for model in there { <Attendee model={model}/> }
        </ul>
      </section>
    }
  </div>
}

view Attendee(model: Model) {
  agenda = agenda_of(model)
  is_free = model.whereabouts is :here and agenda.is_free_to_go()

  <li>
    <div>
      <span>{model.name}</span>
      if is_free {
        <small class="status success">"Free to go"</small>
      } else {
        <small class="muted">{notes_on(model, agenda).join(" · ")}</small>
      }
    </div>
    for place in Whereabouts.all if place != model.whereabouts {
      <button
        class="small"
        class.ghost={not (place is :here or (is_free and place is :gone_home))}
        aria-label="{move_label(model.whereabouts, place)}: {model.name}"
        on.click={move_to(model, place)}
      >
        {move_label(model.whereabouts, place)}
      </button>
    }
  </li>
}

fn notes_on(model: Model, agenda: Agenda) -> List<Text> {
  var notes = List<Text>()
  if model.whereabouts is :expected and model.call is some(time) {
    notes.push("At {call_text(time)}")
  }

  if card.fitting?.model == model.id { notes.push("On the card") }
  if not agenda.due.is_empty() { notes.push(words.capitalized(words.looks(agenda.due))) }
  notes
}

// The looks that have no wearer for want of someone who has gone home.
pub view CallBacks(plan: Plan) {
  if plan.show.models.all(model => model.whereabouts is not :gone_home) { return }

  prospects = Prospects(plan)

  for position, look in plan.show.looks if not plan.has_wearer(position) {
    keeper = missed_keeper(plan.show, look)
    needed = model_to_call_back(prospects, position)
    if keeper is none and needed is none { continue }
    <div class="alert warning call-back">
      <p>
        "Look {position + 1} has no wearer."
        if keeper is some(id) { " It's {words.stands(plan.show, :kept_for(id))}." }
      </p>
      if needed is some(model) {
        <button
          class="small"
          aria-label="Call back {model.name} for look {position + 1}"
          on.click={move_to(model, :expected)}
        >
          "Call back {model.name}"
        </button>
      }
    </div>
  }
}
