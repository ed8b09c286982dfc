// Changing where a model is, and the question that comes before she's sent home too soon.
import widgets/dialog
import ../card
import ../evening
import ../rules/attendance { Agenda }
import ../rules/plan { Plan }
import ../rules/wardrobe { Model, Pairing, Whereabouts }
import ../screens
import ./fitting { call_up }
import ./sketch { Sketch }
import ./words

var leaving: Model? = none

// The question is dropped if another tab changes her, or opens a show that has someone else.
live is_outdated = @leaving is some(was) and not evening.current.show.models.has(was)

task drop_outdated {
  run while @is_outdated

  @leaving = none
}

pub fn agenda_of(model: Model) -> Agenda {
  Agenda(evening.current, evening.suggestions, model.id, card.fitting)
}

pub fn move_to(model: Model, place: Whereabouts) {
  if model.whereabouts == place { return }
  if place is :gone_home and not agenda_of(model).is_free_to_go() {
    @leaving = model
  } else {
    evening.change(:set_whereabouts(model.id, place))
  }
}

fn send_home(model: Model) {
  @leaving = none
  evening.change(:set_whereabouts(model.id, :gone_home))
}

fn try_now(pairing: Pairing) {
  @leaving = none
  screens.open(:room)
  call_up(pairing)
}

// Cancel has the focus, so that a second Enter can't answer.
pub view LeavingDialog(plan: Plan) {
  model = @leaving else return
  agenda = agenda_of(model)

  <dialog.AlertDialog class="leaving" aria-label="Send home" on.close={@leaving = none}>
    <h2>"Send {model.name} home?"</h2>
    if agenda.is_free_to_go() {
      <p>"She's now free to go."</p>
    } else {
      <p>
        "She has yet to try {words.looks(agenda.to_try)}. What she leaves untried goes to others, where it can."
      </p>
    }
    <ul class="list">
      for position in agenda.to_try {
        look = plan.show.looks[position]
        pairing = Pairing { look: look.id, model: model.id }
        <li>
          <Sketch shape={look.shape} color={look.color}/>
          <div>"{position + 1}. {look.name}"</div>
          <button
            class="small"
            aria-label="Try {words.pairing(plan.show, pairing)}"
            disabled={not plan.can_try(pairing)}
            on.click={try_now(pairing)}
          >
            "Try now"
          </button>
        </li>
      }
    </ul>
    if model.whereabouts is :expected {
      <p class="muted">"She can't try anything until she's here."</p>
    }
    <footer>
      <button autofocus on.click={@leaving = none}>"Cancel"</button>
      <button class="primary" on.click={send_home(model)}>"Send her home"</button>
    </footer>
  </dialog.AlertDialog>
}
