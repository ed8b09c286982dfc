// The card for the fitting that's waiting for its verdict.
import icons { Icon }
import ../altering
import ../card
import ../evening
import ../rules/plan { Plan }
import ../rules/queue { Reason, absentee }
import ../rules/show { Alteration }
import ../rules/tape { Chance }
import ../rules/wardrobe { Look, Measure, Model, Pairing }
import ./alteration { AlterationDialog }
import ./sketch { Sketch }
import ./words

fn answer_with_alteration(pairing: Pairing, alteration: Alteration) {
  evening.answer(pairing, :alter(alteration))
}

pub view FittingCard(pairing: Pairing) {
  // Once a fitting has been shown, its model may be dressing.
  task keep_up {
    restart on pairing, card.is_held

    card.hold(card.fitting)
  }

  plan = evening.current
  position = plan.show.position_of(pairing.look) else return
  model = plan.show.model(pairing.model) else return
  look = plan.show.looks[position]
  reason = evening.suggestions.first_where(it => it.pairing == pairing)?.reason

  <section class="card fitting" id="fitting" aria-label="This fitting">
    <div aria-live="polite">
      <hgroup class="arriving" key={pairing}>
        <p class="eyebrow">"Fitting {plan.show.verdicts.size + 1}"</p>
        <h2>"{model.name} " <em>"tries"</em> " look {position + 1}"</h2>
        <p>{look.name}</p>
      </hgroup>
    </div>
    <div class="croquis arriving" key={pairing}>
      <Sketch shape={look.shape} color={look.color}/>
      <div class="notes">
        <dl class="tape">
          for measure in Measure.all {
            <TapeLine look={look} model={model} measure={measure}/>
          }
        </dl>
        <OutlookBadge chance={tape.chance(look, model)}/>
        <p class="why">"{absence(plan, position)}{why(reason)}{drawback(plan, position, model)}"</p>
        <button class="link" on.click={evening.change(:set_whereabouts(model.id, :expected))}>
          "She's not here"
        </button>
      </div>
    </div>
    <AnswerButtons pairing={pairing}/>
    if altering.is_open {
      <AlterationDialog
        pairing={pairing}
        draft={tape.guess_alteration(look, model)}
        on.save={answer_with_alteration(pairing, value)}
        on.close={altering.stop()}
      />
    }
  </section>
}

view AnswerButtons(pairing: Pairing) {
  // An answer goes to the fitting that the card shows.
  claim before evening.answer(judged, _) { judged == pairing }

  <div class="answers">
    <button
      class="yes"
      data-tip="Or press"
      data-tip-keys="F"
      on.click={evening.answer(pairing, :fits)}
    >
      <Icon name={icons.check}/>"Fits"
    </button>
    <button class="maybe" data-tip="Or press" data-tip-keys="A" on.click={altering.start(pairing)}>
      <Icon name={icons.scissors}/>"Fits with alteration"
    </button>
    <button
      class="no"
      data-tip="Or press"
      data-tip-keys="N"
      on.click={evening.answer(pairing, :no)}
    >
      <Icon name={icons.x}/>"No"
    </button>
  </div>
}

view TapeLine(look: Look, model: Model, measure: Measure) {
  <div class.off={tape.excess(look, model, measure) > 0}>
    <dt>{measure.label}</dt>
    <dd class="muted">"{look.cut_for.at(measure)} on {model.body.at(measure)}"</dd>
    <dd class="ease">{describe_ease(measure, tape.ease(look, model, measure))}</dd>
  </div>
}

fn describe_ease(measure: Measure, ease: Int) -> Text {
  if ease == 0 { return "exact" }
  (more, less) = if measure == :height { ("long", "short") } else { ("loose", "tight") }
  "{ease.abs()} cm {if ease > 0 { more } else { less }}"
}

// A guess is drawn as a dot and a word, so that it isn't taken for a verdict.
pub view OutlookBadge(chance: Chance) {
  outlook = tape.outlook(chance)

  <span
    class="status outlook"
    class.success={outlook == :likely}
    class.warning={outlook == :possible}
  >
    {outlook.label}
  </span>
}

pub fn call_up(pairing: Pairing) {
  card.hold(pairing)
  Window.scroll_into_view("fitting")
}

fn why(reason: Reason?) -> Text {
  match reason {
    none => "This fitting goes ahead of the queue."
    some(:penciled(0)) =>
      "No other free model has a fair chance in this look, so it's best to know now."
    some(:penciled(others)) => "She has time to change into it. After her, it has a fair chance on {others.with_noun("other free model", "other free models")}."
    some(:nobody_free) => "Nobody who's free is left to try this look."
    some(:makes_room(positions)) =>
      "This look is cast, but a second wearer could make room for {words.looks(positions)}."
    some(:stands_in) => "There's nothing else to try meanwhile."
  }
}

fn absence(plan: Plan, position: Size) -> Text {
  model = absentee(plan, position) else return ""
  "{words.expected(model)}, and this look is penciled in for her. "
}

fn drawback(plan: Plan, position: Size, model: Model) -> Text {
  nearby = plan.in_the_way(position, model.id)
  if nearby.is_empty() { "" } else { " To wear it, she'd have to give up {words.looks(nearby)}." }
}
