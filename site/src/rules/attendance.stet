// Who's coming, who can go, and who's needed back.
import extra/text_order
import ./plan { Plan }
import ./show { Show }
import ./wardrobe { Model, ModelId, Pairing }

// By call time and then by name, with those who have no time last.
pub fn in_call_order(show: Show) -> List<Model> {
  claim is_permutation(result, show.models)
  claim every i in 1..result.size {
    if result[i].call is some(later) { result[i - 1].call is some(earlier) and earlier <= later }
  }

  show.models.sorted_by(
    model => (
      model.call is none,
      model.call.map(it => Int(it)) else 0,
      text_order.sort_key(model.name),
    )
  )
}

// The looks that are penciled in for her, and the one that she's trying on the card. With none,
// she's free to go.
pub fn looks_to_try(plan: Plan, model: ModelId, on_card: Pairing?) -> List<Size> {
  claim every position: Size {
    is_penciled = any role in plan.roles {
      role.position == position and role.model == model and not role.is_cast
    }

    is_on_card = plan.show.looks.get(position) is some(look)
      and on_card == Pairing { look: look.id, model }
    result.has(position) == (is_penciled or is_on_card)
  }

  penciled = plan.penciled_for(model)
  plan.show.positions().filter(position => {
    pairing = Pairing { look: plan.show.looks[position].id, model }
    penciled.has(position) or (on_card is some(shown) and shown == pairing)
  })
}
