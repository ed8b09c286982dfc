// The whole collection in running order, which fills with color as it's cast.
import ../card
import ../evening
import ../rules/plan { Plan }
import ../rules/wardrobe { LookId }
import ./casting { CastingSheet }
import ./sketch { Finish, Sketch }
import ./words

pub fn finish_at(plan: Plan, position: Size) -> Finish {
  role = plan.role_at(position) else return :open
  if role.is_cast { :cast } else { :penciled }
}

pub view Lineup(plan: Plan) {
  var opened: LookId? = none

  <section class="stack" aria-label="The lineup">
    <header class="section-head">
      <hgroup>
        <h2>"The lineup"</h2>
        <p>"Each model's looks are tried together. Pick one to see more."</p>
      </hgroup>
      <ul class="legend">
        for finish in Finish.all {
          count = plan.show.positions().count(position => finish_at(plan, position) == finish)
          <li class="{finish.name}">"{finish.label}: {count}"</li>
        }
      </ul>
    </header>
    <ol class="lineup">
      for position, look in plan.show.looks {
        finish = finish_at(plan, position)
        <li>
          <button
            aria-label="Look {position + 1}, {look.name}. {finish.label}: {caption(plan, position)}"
            data-tip={look.name}
            on.click={@opened = look.id}
            class="plain figure {finish.name}"
            class.on-now={card.fitting?.look == look.id}
            class.moved={evening.news?.moved.has(position) else false}
          >
            <Sketch shape={look.shape} color={look.color} finish={finish}/>
            <b>"{position + 1}"</b>
            <span class="wearer">{caption(plan, position)}</span>
          </button>
        </li>
      }
    </ol>
    if @opened is some(id) {
      <CastingSheet plan={plan} id={id} on.close={@opened = none}/>
    }
  </section>
}

fn caption(plan: Plan, position: Size) -> Text {
  role = plan.role_at(position) else return "Nobody"
  name = words.short_name(plan.show, role.model)
  if role.is_cast { name } else { "{name}?" }
}
