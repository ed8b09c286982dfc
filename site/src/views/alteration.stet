// The form for an alteration, which warns if it wouldn't be sewn in time.
import widgets/dialog
import ../evening
import ../rules/plan { Plan }
import ../rules/planner { replan }
import ../rules/show { Alteration, JobMinutes }
import ../rules/standing { standing_of }
import ../rules/wardrobe { Pairing }
import ./words

pub view AlterationDialog(pairing: Pairing, draft: Alteration, on.save: Alteration, on.close) {
  var work = words.capitalized(draft.work)
  var minutes: JobMinutes? = draft.minutes

  live warning = if @minutes is some(length) {
    warning_for(evening.current, pairing, length)
  } else {
    none
  }

  fn save() {
    length = @minutes else return
    on.save(Alteration {
      work: if @work.is_blank() { "As pinned" } else { @work.trim() },
      minutes: length,
    })
  }

  <dialog.AlertDialog aria-label="Alteration" on.close={on.close()}>
    <form on.submit={save()}>
      <h2>"Alter {words.pairing(evening.current.show, pairing)}"</h2>
      <label>"What to sew" <input placeholder="As pinned" value={edit @work}/></label>
      <label>
        "Minutes of work" <input required autofocus inputmode="numeric" value={edit @minutes}/>
      </label>
      if @warning is some(text) { <p class="alert warning" role="alert">{text}</p> }
      <footer>
        <button type="button" on.click={on.close()}>"Cancel"</button>
        <button class="primary">"Save alteration"</button>
      </footer>
    </form>
  </dialog.AlertDialog>
}

// Tries the alteration on a copy of the plan.
fn warning_for(plan: Plan, pairing: Pairing, minutes: JobMinutes) -> Text? {
  position = try plan.show.position_of(pairing.look)
  var show = copy plan.show
  if show.verdicts.has(pairing) {
    show.revise(pairing, "", minutes)
  } else {
    show.record(pairing, :alter(Alteration { work: "", minutes }))
  }

  trial = replan(plan, show)
  if standing_of(trial, position, pairing.model) is :no_time_to_sew {
    return "The tailors can't fit this into the hours left, so the look wouldn't be cast."
  }

  lost = show.positions().filter(other => plan.is_cast(other) and not trial.is_cast(other))
  if lost.is_empty() { none } else { "This would take {words.looks(lost)} out of the cast." }
}
