// The fittings to come, and the verdicts so far.
import widgets/toasts
import ../card
import ../evening { News }
import ../rules/plan { Plan }
import ../rules/show { Show, Verdict }
import ../rules/standing { standing_of }
import ../rules/wardrobe { Pairing }
import ./fitting { OutlookBadge, call_up }
import ./sketch { Sketch }
import ./words

pub view Reshuffle(plan: Plan, news: News) {
  position = plan.show.position_of(news.pairing.look) else return
  outcome = words.stands(plan.show, standing_of(plan, position, news.pairing.model))

  <p class="news">
    <b>"{words.capitalized(words.pairing(plan.show, news.pairing))}: {outcome}."</b>
    for moved in news.moved { " Look {moved + 1} {fate(plan, moved)}." }
  </p>
}

fn fate(plan: Plan, position: Size) -> Text {
  role = plan.role_at(position) else return "has no wearer"
  "is now {if role.is_cast { "cast on" } else { "penciled in for" }} {words.short_name(plan.show, role.model)}"
}

const rows_shown = 5

pub view UpNext(plan: Plan) {
  later = evening.suggestions.filter(it => card.fitting != it.pairing)

  if later.is_empty() { return }

  <section class="up-next">
    <h2>"Up next"</h2>
    <ol class="list">
      for next in later[..min(rows_shown, later.size)] key next.pairing {
        look = plan.show.looks[next.position]
        <li>
          <Sketch shape={look.shape} color={look.color}/>
          <div>
            {words.name_of(plan.show, next.pairing.model)}
            <small>"{next.position + 1}. {look.name}"</small>
          </div>
          <OutlookBadge chance={next.chance}/>
          <button
            class="small"
            aria-label="Try now: {words.pairing(plan.show, next.pairing)}"
            on.click={call_up(next.pairing)}
          >
            "Try now"
          </button>
        </li>
      }
    </ol>
  </section>
}

pub view Verdicts(plan: Plan) {
  var shows_all = false

  given = plan.show.verdicts.map((pairing, verdict) => (pairing, verdict)).reversed()

  if given.is_empty() { return }

  <section class="verdicts" tabindex="-1">
    <h2>"Verdicts"</h2>
    <ol class="list">
      for index, (pairing, verdict) in given key pairing {
        if index >= rows_shown and not @shows_all { continue }
        name = words.pairing(plan.show, pairing)
        <li>
          <div>
            <span class="pairing">{words.capitalized(name)}</span>
            if plan.show.position_of(pairing.look) is some(position)
                and plan.show.model(pairing.model) is not none {
              <small>
                "{plan.show.looks[position].name}: {words.stands(plan.show, standing_of(plan, position, pairing.model))}"
              </small>
            }
          </div>
          <VerdictBadge verdict={verdict}/>
          <UndoVerdictButton show={plan.show} pairing={pairing}/>
        </li>
      }
    </ol>
    if given.size > rows_shown {
      <button class="link" on.click={@shows_all = not @shows_all}>
        if @shows_all { "Show the latest" } else { "Show all {given.size}" }
      </button>
    }
  </section>
}

pub view UndoVerdictButton(show: Show, pairing: Pairing) {
  claim before evening.undo_verdict(undone) { undone == pairing }

  <button
    class="small"
    aria-label="Undo {words.pairing(show, pairing)}"
    on.click={
      evening.undo_verdict(pairing)
      tell_of_lapses(show, evening.current.show, pairing)
    }
  >
    "Undo"
  </button>
}

fn tell_of_lapses(before: Show, after: Show, undone: Pairing) {
  position = after.position_of(undone.look) else return
  lapsed = after.models.filter(model => {
    model.id != undone.model
      and before.verdict(undone.look, model.id) is not none
      and after.verdict(undone.look, model.id) is none
  })

  if lapsed.is_empty() { return }
  names = words.listed(lapsed.map(model => model.name))
  verb = if lapsed.size == 1 { "has" } else { "have" }
  toasts.show("Look {position + 1} has been altered, so {names} {verb} to try it again.")
}

pub view VerdictBadge(verdict: Verdict) {
  <span
    class="badge verdict"
    class.success={verdict is :fits}
    class.warning={verdict is :alter(_)}
    class.danger={verdict is :no}
  >
    {words.verdict(verdict)}
  </span>
}
