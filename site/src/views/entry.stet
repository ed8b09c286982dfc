// The two ways to enter measurements, which models and looks share.
import unicode
import widgets/dialog
import ../rules/sheet { Row, read_rows }
import ../rules/wardrobe { Cm, Measurements, is_same_name }

pub data Entry { name: Text, size: Measurements }

// `saved` is none for a newcomer. `taken` has the others' names, and `children` any further fields.
pub view EntryDialog(
  title: Str,
  saved: Entry?,
  taken: [Text],
  children: view(),
  on.save: Entry,
  on.remove,
  on.close,
) {
  var name = saved?.name else ""
  var height: Cm? = saved?.size.height
  var bust: Cm? = saved?.size.bust
  var waist: Cm? = saved?.size.waist
  var hips: Cm? = saved?.size.hips

  live is_taken = taken.any(other => is_same_name(other, @name))

  fn save() {
    (some(tall), some(top), some(middle), some(bottom)) =
      (@height, @bust, @waist, @hips) else return
    size = Measurements { height: tall, bust: top, waist: middle, hips: bottom }
    on.save(Entry { name: unicode.trim(@name), size })
    on.close()
  }

  <dialog.AlertDialog aria-label={title} on.close={on.close()}>
    <form on.submit={save()}>
      <h2>{title}</h2>
      <label>"Name" <input required value={edit @name}/></label>
      if @is_taken { <p class="danger" role="alert">"That name is in use."</p> }
      <div class="fields">
        <label>"Height, cm" <input required inputmode="numeric" value={edit @height}/></label>
        <label>"Bust, cm" <input required inputmode="numeric" value={edit @bust}/></label>
        <label>"Waist, cm" <input required inputmode="numeric" value={edit @waist}/></label>
        <label>"Hips, cm" <input required inputmode="numeric" value={edit @hips}/></label>
      </div>
      children()
      <footer>
        if saved is not none {
          <button
            type="button"
            class="ghost danger"
            on.click={
              on.remove()
              on.close()
            }
          >
            "Remove"
          </button>
        }
        <button type="button" on.click={on.close()}>"Cancel"</button>
        <button class="primary" disabled={@is_taken or unicode.trim(@name).is_empty()}>
          "Save"
        </button>
      </footer>
    </form>
  </dialog.AlertDialog>
}

pub view PasteButton(example: Str, on.add: List<Row>) {
  var is_open = false
  var text = ""
  var problem: Text? = none

  fn add() {
    rows = read_rows(@text) catch e {
      @problem = e.message
      return
    }

    on.add(rows)
    (@is_open, @text) = (false, "")
  }

  <button on.click={@is_open = true}>"Paste from a spreadsheet"</button>
  if @is_open {
    <dialog.Dialog aria-label="Paste rows" on.close={@is_open = false}>
      <form on.submit={add()}>
        <h2>"Paste rows"</h2>
        <p>
          "Give each row a name, and then the height, bust, waist and hips in centimeters. A name that's here already gets the new measurements."
        </p>
        <textarea
          aria-label="Rows"
          required
          placeholder={example}
          style.height="12rem"
          value={edit @text}
          on.input={@problem = none}
        ></textarea>
        if @problem is some(message) { <p class="danger" role="alert">{message}</p> }
        <footer>
          <button type="button" on.click={@is_open = false}>"Cancel"</button>
          <button class="primary">"Add rows"</button>
        </footer>
      </form>
    </dialog.Dialog>
  }
}
