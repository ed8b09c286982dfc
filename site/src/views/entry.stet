// The two ways to enter measurements, which models and looks share.
import unicode
import widgets/dialog
import ../rules/edits { Renaming }
import ../rules/names { is_same_name, name_key }
import ../rules/sheet { Row, read_rows }
import ../rules/wardrobe { Cm, Measurements }

pub data Entry { name: Text, size: Measurements, renaming: Renaming = :unasked }

// `saved` is none for a newcomer. `taken` has the others' names, and `children` any further fields.
// `has_noes_waiting` says whether a name is that of one who was removed with noes.
pub view EntryDialog(
  title: Str,
  saved: Entry?,
  has_verdicts: Bool,
  taken: [Text],
  has_noes_waiting: fn(Str) -> Bool,
  children: view(),
  on.save: Entry,
  on.remove,
  on.close,
) {
  var name = saved?.name else ""
  var height: Cm? = saved?.size.height
  var bust: Cm? = saved?.size.bust
  var waist: Cm? = saved?.size.waist
  var hips: Cm? = saved?.size.hips

  var in_question: Entry? = none

  live is_taken = taken.any(other => is_same_name(other, @name))

  fn submit() {
    (some(tall), some(top), some(middle), some(bottom)) =
      (@height, @bust, @waist, @hips) else return
    size = Measurements { height: tall, bust: top, waist: middle, hips: bottom }
    entry = Entry { name: unicode.trim(@name), size }
    if has_verdicts and saved?.name != entry.name { @in_question = entry } else { save(entry) }
  }

  fn save(entry: Entry) {
    on.save(entry)
    on.close()
  }

  <dialog.AlertDialog aria-label={title} on.close={on.close()}>
    <form on.submit={submit()}>
      <h2>{title}</h2>
      <label>"Name" <input required value={edit @name}/></label>
      if @is_taken { <p class="danger" role="alert">"That name is in use."</p> }
      <div class="fields">
        <label>"Height, cm" <input required inputmode="numeric" value={edit @height}/></label>
        <label>"Bust, cm" <input required inputmode="numeric" value={edit @bust}/></label>
        <label>"Waist, cm" <input required inputmode="numeric" value={edit @waist}/></label>
        <label>"Hips, cm" <input required inputmode="numeric" value={edit @hips}/></label>
      </div>
      children()
      <footer>
        if saved is not none {
          <button
            type="button"
            class="ghost danger"
            on.click={
              on.remove()
              on.close()
            }
          >
            "Remove"
          </button>
        }
        <button type="button" on.click={on.close()}>"Cancel"</button>
        <button class="primary" disabled={@is_taken or name_key(@name).is_empty()}>"Save"</button>
      </footer>
    </form>
  </dialog.AlertDialog>
  if @in_question is some(entry) and saved is some(known) {
    <RenamingDialog
      name={known.name}
      new_name={entry.name}
      is_returning={has_noes_waiting(entry.name) and not is_same_name(known.name, entry.name)}
      on.answer={save(Entry { ..entry, renaming: value })}
      on.close={@in_question = none}
    />
  }
}

// Cancel has the focus, so that a second Enter can't answer.
view RenamingDialog(name: Str, new_name: Str, is_returning: Bool, on.answer: Renaming, on.close) {
  <dialog.AlertDialog class="renaming" aria-label="Correction or replacement" on.close={on.close()}>
    <h2>"Is this a correction or a replacement?"</h2>
    <div class="stack">
      <p>
        "A correction only changes the name from {name} to {new_name}, and keeps every verdict."
      </p>
      <p>"A replacement removes {name} and adds {new_name}, with fittings still to do."</p>
    </div>
    if is_returning {
      <p class="alert warning" role="alert">
        "This can't be a correction, since {new_name} was removed with a No on record. A replacement gets it back."
      </p>
    }
    <footer>
      <button autofocus on.click={on.close()}>"Cancel"</button>
      <button disabled={is_returning} on.click={on.answer(:correction)}>"Correction"</button>
      <button on.click={on.answer(:replacement)}>"Replacement"</button>
    </footer>
  </dialog.AlertDialog>
}

pub view PasteButton(example: Str, with_calls: Bool = false, on.add: List<Row>) {
  var is_open = false
  var text = ""
  var problem: Text? = none

  fn add() {
    rows = read_rows(@text, with_calls: with_calls) catch e {
      @problem = e.message
      return
    }

    on.add(rows)
    (@is_open, @text) = (false, "")
  }

  <button on.click={@is_open = true}>"Paste from a spreadsheet"</button>
  if @is_open {
    <dialog.Dialog aria-label="Paste rows" on.close={@is_open = false}>
      <form on.submit={add()}>
        <h2>"Paste rows"</h2>
        <p>
          "Give each row a name, and then the height, bust, waist and hips in centimeters. A name that's here already gets the new measurements."
        </p>
        if with_calls {
          <p>"For call times, begin with the headings Name, Height, Bust, Waist, Hips and Call."</p>
        }
        <textarea
          aria-label="Rows"
          required
          placeholder={example}
          style.height="12rem"
          value={edit @text}
          on.input={@problem = none}
        ></textarea>
        if @problem is some(message) { <p class="danger" role="alert">{message}</p> }
        <footer>
          <button type="button" on.click={@is_open = false}>"Cancel"</button>
          <button class="primary">"Add rows"</button>
        </footer>
      </form>
    </dialog.Dialog>
  }
}
