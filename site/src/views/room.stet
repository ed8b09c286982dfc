// The fitting room: who tries what now, beside the cast so far.
import ../card
import ../evening
import ../rules/attendance { in_call_order }
import ../rules/plan { Plan }
import ../rules/runway
import ../screens
import ./fitting { FittingCard }
import ./lineup { Lineup }
import ./notebook { Reshuffle, UpNext, Verdicts }
import ./rollcall { CallBacks, RollCall }
import ./shows { Welcome }
import ./words

pub view FittingRoom(plan: Plan) {
  <div class="stack">
    <Welcome/>
    if plan.show.looks.is_empty() or plan.show.models.is_empty() {
      <FirstSteps plan={plan}/>
    } else {
      <Fittings plan={plan}/>
    }
  </div>
}

view FirstSteps(plan: Plan) {
  <section class="card stack idle">
    <h2>"Who's walking, and in what?"</h2>
    <p>"Once the page has your models and your looks, it will propose the first fitting."</p>
    <div class="row">
      <button class.primary={plan.show.models.is_empty()} on.click={screens.open(:models)}>
        "Add the models"
      </button>
      <button class.primary={not plan.show.models.is_empty()} on.click={screens.open(:order)}>
        "Add the looks"
      </button>
    </div>
  </section>
}

view Fittings(plan: Plan) {
  <div class="room">
    <div class="stack">
      if card.fitting is some(pairing) {
        <FittingCard pairing={pairing}/>
      } else {
        <NothingToTry plan={plan}/>
      }
      <div role="status">
        if evening.news is some(news) { <Reshuffle plan={plan} news={news}/> }
      </div>
      <Warnings plan={plan}/>
      <CallBacks plan={plan}/>
    </div>
    <Lineup plan={plan}/>
    <RollCall plan={plan}/>
    <UpNext plan={plan}/>
    <Verdicts plan={plan}/>
  </div>
}

view NothingToTry(plan: Plan) {
  uncast = plan.show.positions().filter(position => not plan.is_cast(position))
  expected = in_call_order(plan.show).filter(model => model.whereabouts is :expected)
  has_anyone_gone = plan.show.models.any(model => model.whereabouts is :gone_home)

  <section class="card stack idle">
    if uncast.is_empty() {
      <h2>"The cast is complete."</h2>
      <p>"Every look has been tried on its model, and every model has time to change."</p>
      <button class="primary" on.click={screens.open(:board)}>"See the dressing board"</button>
    } else if not expected.is_empty() {
      <h2>"Nothing to try for now."</h2>
      <p>"No fitting is worth doing with the models who are here. Say when the others come."</p>
    } else {
      <h2>"No fitting is left for {words.looks(uncast)}."</h2>
      <p>
        "You could {if has_anyone_gone { "call back or add" } else { "add" }} a model, change the running order, find more time to sew, lift a reservation or undo a verdict."
      </p>
    }
    if not expected.is_empty() {
      <ul class="list awaited">
        for model in expected {
          <li>
            <div>"{words.expected(model)}."</div>
            <button
              class="small"
              aria-label="{model.name} has come"
              on.click={evening.change(:set_whereabouts(model.id, :here))}
            >
              "She's here"
            </button>
          </li>
        }
      </ul>
    }
  </section>
}

view Warnings(plan: Plan) {
  to_cast = plan.show.looks.size - plan.cast_count()
  left = plan.show.fittings_left()
  needed = runway.fewest_models(plan.show)

  if needed > plan.show.models.size {
    <p class="alert danger">
      "With this changing time, the running order needs at least {needed.with_noun("model", "models")}. You have {plan.show.models.size}."
    </p>
  }
  if to_cast > left {
    <p class="alert warning">
      "There's time for {left.with_noun("more fitting", "more fittings")}, with {to_cast.with_noun("look", "looks")} still to cast."
    </p>
  }
}
