// The show's title and timing.
import widgets/dialog
import ../evening
import ../rules/limits { Fittings, Limits, Pace }
import ../rules/runway
import ../rules/show { Show }
import ../rules/wardrobe { Seconds }

pub view SettingsDialog(show: Show, on.close) {
  var title = show.title
  var pace: Pace? = show.limits.pace
  var walk: Seconds? = show.limits.walk
  var change: Seconds? = show.limits.change
  var fittings: Fittings? = show.limits.fittings

  live draft = with_timing(show, @pace, @walk, @change, @fittings)

  fn save() {
    timed = @draft else return
    evening.change(:set_timing(@title.trim(), timed.limits))
    on.close()
  }

  <dialog.AlertDialog aria-label="Title and timing" on.close={on.close()}>
    <form on.submit={save()}>
      <h2>"Title and timing"</h2>
      <label>"Title" <input value={edit @title}/></label>
      <div class="fields">
        <label>
          "Seconds between looks" <input required inputmode="numeric" value={edit @pace}/>
        </label>
        <label>
          "Seconds on the runway" <input required inputmode="numeric" value={edit @walk}/>
        </label>
        <label>
          "Seconds to change" <input required inputmode="numeric" value={edit @change}/>
        </label>
      </div>
      if @draft is some(timed) {
        <p class="alert" role="status">
          "A model who opens the show can't be back before look {runway.first_return(timed) + 1}. This running order needs at least {runway.fewest_models(timed).with_noun("model", "models")}."
        </p>
      }
      <label>
        "Fittings there's time for, in all"
        <input required inputmode="numeric" value={edit @fittings}/>
      </label>
      <footer>
        <button type="button" on.click={on.close()}>"Cancel"</button>
        <button class="primary">"Save"</button>
      </footer>
    </form>
  </dialog.AlertDialog>
}

// Returns none while any field is blank or wrong.
fn with_timing(
  take show: Show,
  pace: Pace?,
  walk: Seconds?,
  change: Seconds?,
  fittings: Fittings?,
) -> Show? {
  show.limits = Limits {
    ..show.limits,
    pace: try pace,
    walk: try walk,
    change: try change,
    fittings: try fittings,
  }

  show
}
