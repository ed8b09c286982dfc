// The top of the page, with the evening's three figures.
import icons { Icon }
import ../evening
import ../rules/plan { Plan }
import ./settings { SettingsDialog }
import ./shows { ShowsDialog }
import ./words

pub view Masthead(plan: Plan) {
  var is_timing = false
  var is_filing = false

  limits = plan.show.limits

  <header class="masthead">
    <hgroup>
      <h1>"Does This Look " <em>"Fit"</em></h1>
      <p>{plan.show.title}</p>
    </hgroup>
    <dl class="figures">
      <div>
        <dt>"Looks cast"</dt>
        <dd>"{plan.cast_count()} " <small>"of {plan.show.looks.size}"</small></dd>
      </div>
      <div>
        <dt>"Fittings left"</dt>
        <dd>"{plan.show.fittings_left()} " <small>"of {limits.fittings}"</small></dd>
      </div>
      <div>
        <dt>"To sew"</dt>
        <dd>
          "{words.hours(plan.minutes_booked())} "
          <small>"of {words.hours(limits.tailors * limits.sewing_minutes)}"</small>
        </dd>
      </div>
    </dl>
    <div class="row tools screen-only">
      <HistoryButtons/>
      <button on.click={@is_timing = true}>"Timing"</button>
      <button on.click={@is_filing = true}>"File"</button>
    </div>
    if @is_filing { <ShowsDialog on.close={@is_filing = false}/> }
    if @is_timing {
      // If another tab changes what the form shows, it starts over, so as not to save the old
      // values.
      <SettingsDialog
        key={(plan.show.title, limits.pace, limits.walk, limits.change, limits.fittings)}
        show={plan.show}
        on.close={@is_timing = false}
      />
    }
  </header>
}

view HistoryButtons() {
  <button
    class="ghost icon"
    aria-label="Undo"
    data-tip="Undo"
    disabled={not evening.can_undo}
    on.click={evening.step_back()}
  >
    <Icon name={icons.undo_2}/>
  </button>
  <button
    class="ghost icon"
    aria-label="Redo"
    data-tip="Redo"
    disabled={not evening.can_redo}
    on.click={evening.step_forward()}
  >
    <Icon name={icons.redo_2}/>
  </button>
}
