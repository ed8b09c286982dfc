// How the page names things.
import ../rules/calls { call_text }
import ../rules/names { first_name, is_same_name }
import ../rules/runway
import ../rules/show { Show, Verdict }
import ../rules/standing { Standing }
import ../rules/wardrobe { LookId, Model, ModelId, Pairing, Whereabouts }

// An older version's save may have lost the name of one who was removed.
pub fn name_of(show: Show, id: ModelId) -> Text {
  if show.model(id) is some(model) { return model.name }
  show.former_models.get(id).map(name => "{name} (removed)") else "a model who was removed"
}

// Her first name, unless another model has it too.
pub fn short_name(show: Show, id: ModelId) -> Text {
  name = name_of(show, id)
  first = first_name(name)
  if show.models.count(model => is_same_name(first_name(model.name), first)) == 1 {
    first
  } else {
    name
  }
}

// Such as "look 4 on Awa Diallo". A no that's waiting for its look keeps that look's name.
pub fn pairing(show: Show, pair: Pairing) -> Text {
  if show.verdicts.get(pair) is some(:no) { return pairing_by_name(show, pair) }
  "{look_of(show, pair.look)} on {name_of(show, pair.model)}"
}

pub fn pairing_by_name(show: Show, pair: Pairing) -> Text {
  look = show.former_looks.get(pair.look).map(name => "{name} (removed)")
  "{look else look_of(show, pair.look)} on {name_of(show, pair.model)}"
}

pub fn look_of(show: Show, id: LookId) -> Text {
  show.position_of(id).map(position => looks([position])) else "a look that was cut"
}

// Such as "look 4" or "looks 4, 9 and 12".
pub fn looks(positions: [Size]) -> Text {
  numbers = positions.map(position => "{position + 1}")
  if numbers.size == 1 { "look {numbers[0]}" } else { "looks {listed(numbers)}" }
}

// Such as "Out at 1:00", or "Out at 1:00, with looks 2 and 4".
pub fn going_out(show: Show, position: Size) -> Text {
  time = "Out at {clock(runway.goes_out(show, position))}"
  others = runway.companions(show, position)
  if others.is_empty() { time } else { "{time}, with {looks(others)}" }
}

pub fn verdict(given: Verdict) -> Text {
  match given {
    :fits => "Fits"
    :alter(alteration) => if alteration.is_sewn {
      "Altered"
    } else {
      "Alter, {hours(alteration.minutes)}"
    }
    :no => "No"
  }
}

pub fn stands(show: Show, place: Standing) -> Text {
  match place {
    :cast => "cast"
    :penciled => "penciled in"
    :rejected => "ruled out"
    :gone_home => "has gone home"
    :kept_for(model) if show.has_gone_home(model) =>
      "kept for {name_of(show, model)}, who has gone home"
    :kept_for(model) => "kept for {name_of(show, model)}"
    :too_close(positions) => "too close to her {looks(positions)}"
    :no_time_to_sew => "no time to sew it"
    :free => "free to wear it"
  }
}

// These follow her name.
pub table is_now(whereabouts: Whereabouts) -> Str {
  :expected  => "is expected"
  :here      => "is here"
  :gone_home => "has gone home"
}

pub table is_no_longer(whereabouts: Whereabouts) -> Str {
  :expected  => "is no longer expected"
  :here      => "is no longer here"
  :gone_home => "has no longer gone home"
}

// Such as "Ann is expected at 21:00".
pub fn expected(model: Model) -> Text {
  time = model.call else return "{model.name} is expected"
  "{model.name} is expected at {call_text(time)}"
}

pub fn clock(seconds: Int) -> Text { "{seconds / 60}:{(seconds % 60).zero_pad(2)}" }

pub fn hours(minutes: Int) -> Text {
  if minutes < 60 { return "{minutes} min" }
  if minutes % 60 == 0 { "{minutes / 60} h" } else { "{minutes / 60} h {minutes % 60} min" }
}

pub fn listed(items: [Text]) -> Text {
  if items.size < 2 { return items.join("") }
  "{items[..items.size - 1].join(", ")} and {items[items.size - 1]}"
}

pub fn capitalized(text: Str) -> Text {
  if text.is_empty() or text[0] is not 'a'..='z' { return text }
  "{text[..1].upper_ascii()}{text[1..]}"
}

expect looks([0]) == "look 1" and looks([0, 4, 8]) == "looks 1, 5 and 9"
