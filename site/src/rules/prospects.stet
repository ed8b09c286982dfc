// What more fittings could lead to. These questions use the planner's search, but change no plan.
import ./plan { Plan }
import ./planner { search_from, slot_at, worth_of_cast }
import ./search { Choice, Search, Slot }
import ./tape
import ./wardrobe { Model, ModelId }

// A yes that's only hoped for costs more than the minutes of the longest alteration, so one that's
// on record always comes first. Few and likely fittings are best, and then those on models who have
// nothing to give up.
const cost_of_a_fitting = 7_000
const cost_per_percent_of_doubt = 1_000
const cost_per_look_given_up = 100

// Who would wear each look if every fitting that's left ended in a yes.
pub fn hoped_for_wearers(plan: Plan) -> List<ModelId?> {
  search = search_from(plan, plan.show, (position, model) => worth_of_hope(plan, position, model))
  search.slots.map(slot => slot.pick?.model)
}

fn worth_of_hope(plan: Plan, position: Size, model: Model) -> Int {
  doubt = 100 - tape.chance(plan.show.looks[position], model)
  given_up = plan.in_the_way(position, model.id).size
  worth_of_cast
    - cost_of_a_fitting
    - cost_per_percent_of_doubt * doubt
    - cost_per_look_given_up * given_up
}

// A plan, with its cast set out for the search and its pencils left out.
pub type Prospects { pub readonly plan: read Plan, slots: List<Slot> }

pub fn Prospects.new(plan: Plan) -> Prospects {
  claim identical(result.plan, plan)

  earlier = plan.proposals()
  slots = plan.show.positions().map(position => {
    // These scores only put the choices in the order that the search tries them: the yeses on
    // record, and then the likeliest fits.
    slot = slot_at(plan, position, earlier, (at, model) => tape.chance(plan.show.looks[at], model))
    Slot {
      ..slot,
      choices: slot.choices.map(choice => as_one_look(choice)),
      pick: if plan.is_cast(position) {
        slot.pick.map(choice => as_one_look(choice))
      } else {
        none
      },
    }
  })

  Prospects { plan, slots }
}

// With every choice worth the same, a chain of moves only gains by casting one more look.
fn as_one_look(choice: Choice) -> Choice { Choice { ..choice, worth: 1 } }

// Whether a yes for this model in the look at `tried` could add the look at `wanted` to the cast,
// if the other fittings that can still be done went well. If those are two looks, the fitting is
// to make room for someone who has had a yes in the wanted one.
pub fn Prospects.adds_if_others_fit(self, wanted: Size, tried: Size, model: ModelId) -> Bool {
  var slots = copy @slots
  slots[tried].choices.retain(choice => choice.model == model)
  if tried != wanted {
    slots[wanted].choices.retain(choice => @is_on_record(wanted, choice))
  }

  var search = Search(slots, @plan.show.limits)
  search.improve(if tried == wanted { [wanted] } else { [wanted, tried] })
}

// Whether a Fits for this model would add the look at `wanted` to the cast, with no other fitting.
pub fn Prospects.adds_by_her_fits_alone(self, wanted: Size, model: ModelId) -> Bool {
  var slots = copy @slots
  for position in 0..slots.size {
    slots[position].choices.retain(choice => @is_on_record(position, choice))
  }

  slots[wanted].choices = [Choice { model, worth: 1 }]
  var search = Search(slots, @plan.show.limits)
  if search.improve([wanted]) { return true }

  // Giving up a look for it may still pay, if that makes room for a second.
  for other in search.short_by(1) {
    if other != wanted and search.improve([wanted, other]) {
      return search.slots[wanted].pick is not none
    }
  }

  false
}

fn Prospects.is_on_record(self, position: Size, choice: Choice) -> Bool {
  @plan.show.verdict(@plan.show.looks[position].id, choice.model) is not none
}
