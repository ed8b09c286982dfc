// Who's coming, who can go, and who's needed back.
import extra/text_order
import ./show { Show }
import ./wardrobe { Model }

// By call time and then by name, with those who have no time last.
pub fn in_call_order(show: Show) -> List<Model> {
  claim is_permutation(result, show.models)
  claim every i in 1..result.size {
    if result[i].call is some(later) { result[i - 1].call is some(earlier) and earlier <= later }
  }

  show.models.sorted_by(
    model => (
      model.call is none,
      model.call.map(it => Int(it)) else 0,
      text_order.sort_key(model.name),
    )
  )
}
