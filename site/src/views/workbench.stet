// The sewing list, with a bench for each tailor.
import icons { Icon }
import ../evening
import ../rules/limits { Minutes, Tailors }
import ../rules/plan { Plan }
import ../rules/sewing { Ticket, tickets_of }
import ../rules/standing { standing_of }
import ../rules/wardrobe { Pairing }
import ./alteration { AlterationDialog }
import ./sketch { Sketch }
import ./words

type Hours = F64 where 0.0 <= it <= 100.0, "Give from 0 to 100 hours."

fn in_hours(minutes: Minutes) -> Hours { (F64(minutes) / 60.0 * 100.0).round() / 100.0 }

fn set_hours(hours: Hours) {
  minutes = (hours * 60.0).round().to_int() else panic("hours are finite")
  evening.change(:set_sewing_time(minutes))
}

fn set_tailors(count: Tailors) { evening.change(:set_tailors(count)) }

pub view SewingList(plan: Plan) {
  // The form is drawn here, so that it stays open if another tab moves its job to another bench.
  var editing: Pairing? = none

  tickets = tickets_of(plan)
  hours: Hours = in_hours(plan.show.limits.sewing_minutes)

  <div class="stack">
    <header class="section-head">
      <hgroup>
        <h2>"What to sew tonight"</h2>
        <p>
          "Times count from now. Tick off what's sewn, and lower the hours as the night goes on."
        </p>
      </hgroup>
      <div class="row controls screen-only">
        <label>
          "Hours left" <input inputmode="decimal" value={hours} on.change={set_hours(value)}/>
        </label>
        <label>
          "Tailors"
          <input
            inputmode="numeric"
            value={plan.show.limits.tailors}
            on.change={set_tailors(value)}
          />
        </label>
        <button on.click={Window.print()}><Icon name={icons.printer}/>"Print"</button>
      </div>
    </header>
    <div class="benches">
      for tailor in 0..plan.show.limits.tailors {
        <Bench
          plan={plan}
          number={tailor + 1}
          tickets={tickets.filter(it => it.booking is some(booking) and booking.tailor == tailor)}
          on.edit={@editing = value}
        />
      }
      <Pile
        plan={plan}
        title="Not booked"
        class="unbooked"
        tickets={tickets.filter(it => it.booking is none and not it.alteration.is_sewn)}
        on.edit={@editing = value}
      />
      <Pile
        plan={plan}
        title="Sewn"
        class="sewn"
        tickets={tickets.filter(it => it.alteration.is_sewn)}
        on.edit={@editing = value}
      />
    </div>
    if tickets.first_where(it => @editing == it.pairing) is some(ticket) {
      // It starts over if another tab changes the job, or whom it's for.
      <AlterationDialog
        key={
          (
            words.pairing(plan.show, ticket.pairing),
            ticket.alteration.work,
            ticket.alteration.minutes,
          )
        }
        pairing={ticket.pairing}
        draft={ticket.alteration}
        on.save={
          @editing = none
          evening.change(:revise(ticket.pairing, value.work, value.minutes))
        }
        on.close={@editing = none}
      />
    }
  </div>
}

view Bench(plan: Plan, number: Int, tickets: [Ticket], on.edit: Pairing) {
  booked = tickets.sum(ticket => Int(ticket.alteration.minutes))
  limit = plan.show.limits.sewing_minutes

  <section class="card bench">
    <header class="section-head">
      <h3>"Tailor {number}"</h3>
      <p class="muted">"{words.hours(booked)} booked, {words.hours(limit - booked)} free"</p>
    </header>
    <div class="measuring-tape" aria-hidden="true">
      for ticket in tickets {
        <span style.width="{100.0 * F64(ticket.alteration.minutes) / F64(limit)}%">
          "{ticket.position + 1}"
        </span>
      }
    </div>
    if tickets.is_empty() { <p class="muted">"Nothing to sew."</p> }
    <ol class="list">
      for ticket in tickets {
        <TicketRow plan={plan} ticket={ticket} on.edit={on.edit(ticket.pairing)}/>
      }
    </ol>
  </section>
}

view Pile(plan: Plan, title: Str, tickets: [Ticket], on.edit: Pairing, ...section) {
  if tickets.is_empty() { return }

  <section class="card" ...>
    <h3>{title}</h3>
    <ul class="list">
      for ticket in tickets {
        <TicketRow plan={plan} ticket={ticket} on.edit={on.edit(ticket.pairing)}/>
      }
    </ul>
  </section>
}

view TicketRow(plan: Plan, ticket: Ticket, on.edit) {
  look = plan.show.looks[ticket.position]
  name = words.pairing(plan.show, ticket.pairing)

  <li>
    <input
      type="checkbox"
      aria-label="Sewn: {name}"
      checked={ticket.alteration.is_sewn}
      disabled={not ticket.alteration.is_sewn and plan.show.is_sewn_for_another(ticket.pairing)}
      on.change={evening.change(:set_sewn(ticket.pairing, checked))}
    />
    <Sketch shape={look.shape} color={look.color}/>
    <div class="job">
      <b>
        "{ticket.position + 1}. {look.name}, for {words.name_of(plan.show, ticket.pairing.model)}"
      </b>
      <span>{words.capitalized(ticket.alteration.work)}</span>
      <small>"{words.hours(ticket.alteration.minutes)}, {status(plan, ticket)}"</small>
    </div>
    if not ticket.alteration.is_sewn {
      <button class="ghost icon screen-only" aria-label="Edit {name}" on.click={on.edit()}>
        <Icon name={icons.pencil}/>
      </button>
    }
  </li>
}

fn status(plan: Plan, ticket: Ticket) -> Text {
  if ticket.booking is some(booking) { return "ready in {words.hours(booking.end)}" }
  if plan.role_at(ticket.position) is some(role)
      and role.is_cast
      and role.model != ticket.pairing.model {
    return "not needed while {words.name_of(plan.show, role.model)} wears it"
  }

  words.stands(plan.show, standing_of(plan, ticket.position, ticket.pairing.model))
}
