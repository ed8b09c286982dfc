// How the page names things.
import ../rules/show { Show }
import ../rules/wardrobe { ModelId }

pub fn name_of(show: Show, id: ModelId) -> Text { show.model(id)?.name else "a model who has left" }

// Her first name, unless another model has it too.
pub fn short_name(show: Show, id: ModelId) -> Text {
  name = name_of(show, id)
  first = name.cut(' ').0
  if show.models.count(model => model.name.cut(' ').0 == first) == 1 { first } else { name }
}
