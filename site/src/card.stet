// Which fitting is on the card. Once it has been shown it stays up, or its answer would go to a
// look that nobody has on.
import json { Json }
import storage
import ./evening
import ./rules/wardrobe { Pairing }

// A fitting that the card has shown, and whether the cast was complete when it was last looked at.
data Card { pairing: Pairing, opening: Int, was_complete: Bool }
Card is Json

// Each tab has a card of its own, and a new tab starts with the one that was shown last.
live own_card = storage.slot<Card?>("card", none, area: :session, shows_notice: false)
live latest_card = storage.slot<Card?>("card", none, shows_notice: false)

// The fitting that was shown. It's called off if it can't be tried any more, the cast has been
// completed, or another show has been opened.
pub live held: Pairing? = {
  card = try (@own_card.found else @latest_card.value)
  is_completed = evening.current.is_complete() and not card.was_complete
  is_wanted = evening.current.can_try(card.pairing) and not is_completed
  if is_wanted and card.opening == evening.opening { card.pairing } else { none }
}

pub live is_held = @held is not none

// The fitting that's waiting for its verdict.
pub live fitting: Pairing? = if @held is some(it) {
  it
} else {
  evening.suggestions.first()?.pairing
}

// Keeps a fitting on the card. With none, the queue is asked afresh.
pub fn hold(pairing: Pairing?) {
  card = pairing.map(it => {
    Card { pairing: it, opening: evening.opening, was_complete: evening.current.is_complete() }
  })

  if @own_card.found is some(own) and own == card { return }
  @own_card.set(card)
  @latest_card.set(card)
}

// A fitting that a change has called off mustn't come back with the next change.
pub fn forget_if_called_off() { hold(@held) }
