// The running order, with each look's measurements.
import extra/sortable { Sortable }
import widgets/toasts
import ../evening
import ../rules/noes
import ../rules/plan { Plan }
import ../rules/runway
import ../rules/show { Show }
import ../rules/wardrobe { Color, Design, Look, LookId, Seconds, Shape }
import ./entry { Entry, EntryDialog, PasteButton }
import ./sketch { Sketch }
import ./words

pub view RunningOrder(plan: Plan) {
  var is_adding = false
  var editing: LookId? = none

  <div class="stack order">
    <header class="section-head">
      <hgroup>
        <h2>{plan.show.looks.size.with_noun("look", "looks")}</h2>
        <p>
          "Drag a look to move it. If its model then has no time to change, the cast is reshuffled."
        </p>
      </hgroup>
      <div class="row screen-only">
        <PasteButton
          example="Red silk gown, 178, 82, 60, 90"
          on.add={evening.change(:paste_looks(value))}
        />
        <button class="primary" on.click={@is_adding = true}>"Add a look"</button>
      </div>
    </header>
    if plan.show.looks.is_empty() {
      <p class="empty">"Add your looks in running order, or paste them from a spreadsheet."</p>
    }
    <Sortable
      class="looks"
      label="Looks"
      flow={:across}
      items={plan.show.looks}
      id={look => look.id}
      name={look => look.name}
      on.move={evening.change(:move_look(value))}
    >
      view row(look) {
        if plan.show.position_of(look.id) is some(position) {
          <LookCard show={plan.show} look={look} position={position} on.edit={@editing = look.id}/>
        }
      }
    </Sortable>
    if @is_adding {
      <LookDialog key="new" plan={plan} look={none} on.close={@is_adding = false}/>
    }
    if @editing is some(id) and plan.show.position_of(id) is some(position) {
      // Another tab may change it, or open a show in which the id is another look's. Either starts
      // the form over.
      look = plan.show.looks[position]
      <LookDialog key={(id, look.design())} plan={plan} look={look} on.close={@editing = none}/>
    }
  </div>
}

view LookCard(show: Show, look: Look, position: Size, on.edit) {
  size = look.cut_for
  others = runway.companions(show, position)

  <div
    class="look"
    class.with-previous={others.any(other => other < position)}
    class.with-next={others.any(other => other > position)}
  >
    <Sketch shape={look.shape} color={look.color}/>
    <div>
      <b>"{position + 1}. {look.name}"</b>
      <span class="going-out">{words.going_out(show, position)}</span>
      <small>"{size.height} cm, {size.bust}–{size.waist}–{size.hips}"</small>
      if look.extra_seconds > 0 {
        <small>"{words.clock(look.extra_seconds)} longer to put on"</small>
      }
      <button class="link screen-only" aria-label="Edit {look.name}" on.click={on.edit()}>
        "Edit"
      </button>
    </div>
  </div>
}

view LookDialog(plan: Plan, look: Look?, on.close) {
  var shape = look?.shape else Shape.dress
  var color = look?.color else Color.black
  var extra_seconds: Seconds? = look?.extra_seconds else 0
  var is_joined = look?.is_joined else false

  fn save(entry: Entry) {
    design = Design {
      name: entry.name,
      cut_for: entry.size,
      shape: @shape,
      color: @color,
      extra_seconds: @extra_seconds else 0,
      is_joined: @is_joined,
    }

    evening.change(match look {
      some(known) => :describe_look(known.id, design, entry.renaming)
      none => :add_look(design)
    })
  }

  <EntryDialog
    title={if look is none { "New look" } else { "Edit look" }}
    saved={look.map(it => Entry { name: it.name, size: it.cut_for })}
    has_verdicts={look is some(known) and plan.show.look_has_verdicts(known.id)}
    taken={plan.show.looks.filter(other => look?.id != other.id).map(other => other.name)}
    has_noes_waiting={name => noes.are_waiting_for_look(plan.show, name)}
    on.save={save(value)}
    on.remove={if look is some(known) { remove(known) }}
    on.close={on.close()}
  >
    <small>"Give the measurements of the body that it was cut for."</small>
    <div class="styling">
      <div class="fields">
        <label>
          "Shape"
          <select value={edit @shape}>
            for it in Shape.all { <option value={it.name}>{it.label}</option> }
          </select>
        </label>
        <label>
          "Color"
          <select value={edit @color}>
            for it in Color.all { <option value={it.name}>{it.label}</option> }
          </select>
        </label>
      </div>
      <label>
        "Extra seconds to put on" <input inputmode="numeric" value={edit @extra_seconds}/>
      </label>
      <div class="preview"><Sketch shape={@shape} color={@color}/></div>
    </div>
    <label><input type="checkbox" checked={edit @is_joined}/>"Goes out with the look before"</label>
    <small>
      "This brings later looks forward. If a model then has no time to change, the cast is reshuffled."
    </small>
  </EntryDialog>
}

fn remove(look: Look) {
  evening.change(:cut_look(look.id))
  toasts.show("{look.name} has been cut from the show. Undo brings it back.")
}
