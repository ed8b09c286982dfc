// The alterations that have been recorded, and where each one stands.
import ./plan { Booking, Plan }
import ./show { Alteration }
import ./wardrobe { Pairing }

// It has a booking only if the cast needs it, and it isn't sewn yet.
pub data Ticket { key pairing: Pairing, position: Size, alteration: Alteration, booking: Booking? }

pub fn tickets_of(plan: Plan) -> List<Ticket> {
  var tickets = List<Ticket>()
  for pairing, verdict in plan.show.verdicts {
    :alter(alteration) = verdict else continue
    position = plan.show.position_of(pairing.look) else continue
    if plan.show.model(pairing.model) is none { continue }
    role = plan.roles_of(pairing.model).first_where(it => it.position == position)
    tickets.push(Ticket { pairing, position, alteration, booking: role?.booking })
  }

  tickets.sorted_by(ticket => ticket.booking?.start else 0)
}
