// Whether the card's form for an alteration is open.
import ./card
import ./evening
import ./rules/wardrobe { Pairing }

// The fitting whose alteration is being written down, with its look's and its model's names.
data Form { pairing: Pairing, names: (Text, Text) }

var form: Form? = none

pub live is_open = @form is some(it) and card.fitting == it.pairing

// This is none if the pairing can't be tried.
fn form_for(pairing: Pairing) -> Form? {
  if not evening.current.can_try(pairing) { return none }
  show = evening.current.show
  look = show.looks[try show.position_of(pairing.look)]
  Form { pairing, names: (look.name, (try show.model(pairing.model)).name) }
}

pub fn start(pairing: Pairing) {
  if evening.answer.running { return }
  @form = form_for(pairing)
}

pub fn stop() { @form = none }

// The form goes for good if its fitting has been called off, or its ids now have other names.
pub fn stop_if_outdated() {
  if @form is some(it) and (card.held != it.pairing or form_for(it.pairing) != it) { stop() }
}
