// The dressing board, which has a card for each model's rail.
import icons { Icon }
import ../rules/cues { Cue, cues_for, quick_margin }
import ../rules/plan { Plan }
import ../rules/runway
import ../rules/show { Show }
import ../rules/wardrobe { Model }
import ./sketch { Sketch }
import ./words

pub view DressingBoard(plan: Plan) {
  without_wearer = plan.looks_with_no_wearer()
  resting = plan.show.models.filter(model => plan.roles_of(model.id).is_empty())

  <div class="stack">
    <header class="section-head">
      <hgroup>
        <h2>"Who wears what, and when"</h2>
        <p>
          "Times count from the first look. A quick change has under {quick_margin} seconds to spare."
        </p>
      </hgroup>
      <button class="screen-only" on.click={Window.print()}>
        <Icon name={icons.printer}/>"Print"
      </button>
    </header>
    if not without_wearer.is_empty() {
      <p class="alert danger">"Nobody wears {words.looks(without_wearer)}."</p>
    }
    if plan.show.models.is_empty() {
      <p class="empty">"Add your models, and each will get a card here."</p>
    }
    <div class="board">
      for model in plan.show.models { <Rail plan={plan} model={model}/> }
    </div>
    if not resting.is_empty() {
      <p class="muted">"Not walking: {words.listed(resting.map(model => model.name))}."</p>
    }
  </div>
}

view Rail(plan: Plan, model: Model) {
  hers = cues_for(plan, model.id)

  if hers.is_empty() { return }

  <article class="card rail">
    <h3>{model.name}</h3>
    <Timeline show={plan.show} hers={hers}/>
    for cue in hers key cue.role.position {
      if cue.change is some(change) {
        <p class="change" class.quick={change.is_quick()}>
          "{if change.is_quick() { "Quick change" } else { "Change" }}: has {words.clock(change.available)}, needs {words.clock(change.needed)}"
        </p>
      }
      <Hanger show={plan.show} cue={cue}/>
    }
  </article>
}

// The whole show from left to right, in seconds, with her walks and the changes between them.
view Timeline(show: Show, hers: [Cue]) {
  length = max(1, runway.goes_out(show, show.looks.size - 1) + show.limits.walk)

  <svg class="timeline" viewBox="0 0 {length} 10" preserveAspectRatio="none" aria-hidden="true">
    <rect class="waiting" y="4.5" width={length} height="1"/>
    for cue in hers key cue.role.position {
      if cue.change is some(change) {
        <rect
          class="changing"
          class.quick={change.is_quick()}
          x={cue.goes_out - change.available}
          y="3"
          width={change.needed}
          height="4"
        />
      }
      <rect
        class="walking"
        class.untried={not cue.role.is_cast}
        x={cue.goes_out}
        width={show.limits.walk}
        height="10"
      />
    }
  </svg>
}

view Hanger(show: Show, cue: Cue) {
  look = show.looks[cue.role.position]

  <div class="hanger">
    <Sketch
      shape={look.shape}
      color={look.color}
      finish={if cue.role.is_cast { :cast } else { :penciled }}
    />
    <div>
      <b>"{cue.role.position + 1}. {look.name}"</b>
      <small>{words.going_out(show, cue.role.position)}</small>
      if not cue.role.is_cast { <span class="badge">"Not tried on yet"</span> }
      if show.verdict(look.id, cue.role.model) is some(:alter(alteration)) {
        <small class="work">
          "{if alteration.is_sewn { "Sewn" } else { "To sew" }}: {words.capitalized(alteration.work)}"
        </small>
      }
    </div>
  </div>
}
