// What the tape measure suggests before anything is tried on. These are rules of thumb: they order
// the fittings, and never cast a look or rule one out.
import ./show { Alteration }
import ./wardrobe { Look, Measure, Model, Shape }

// Roughly, the percentage of such fittings that end in a yes.
pub type Chance = Int where 1 <= it <= 100

pub table Outlook | label: Str {
  likely          | "Likely to fit"
  possible        | "May fit"
  long_shot       | "Long shot"
}

pub table outlook(chance: Chance) -> Outlook {
  70..=100 => :likely
  35..=69  => :possible
  else     => :long_shot
}

// How much a centimeter matters at each place.
table strictness(shape: Shape, measure: Measure) -> Int {
  :cape            | :height => 1
  :cape            | _       => 0
  :coat            | :bust   => 2
  :coat            | _       => 1
  :gown or :dress  | :hips   => 1
  :dress           | :height => 1
  :jumpsuit        | :height => 4
  _                | :height => 2
  :column or :gown | _       => 4
  _                | _       => 3
}

// How many centimeters larger or longer the look was cut than the model is.
pub fn ease(look: Look, model: Model, measure: Measure) -> Int {
  look.cut_for.at(measure) - model.body.at(measure)
}

// The part of the difference that would show. Heels hide a little more of a difference in height.
pub fn excess(look: Look, model: Model, measure: Measure) -> Int {
  if strictness(look.shape, measure) == 0 { return 0 }
  hidden = if measure == :height { 2 } else { 1 }
  max(0, ease(look, model, measure).abs() - hidden)
}

// Cloth is easier to take away than to add, so too small counts twice as much as too large.
fn trouble(look: Look, model: Model, measure: Measure) -> Int {
  weight = if ease(look, model, measure) < 0 { 2 } else { 1 }
  weight * strictness(look.shape, measure) * excess(look, model, measure)
}

const best_chance = 95
const trouble_that_halves_it = 24

pub fn chance(look: Look, model: Model) -> Chance {
  total = Measure.all.sum(measure => trouble(look, model, measure))
  half = trouble_that_halves_it.pow(2)
  max(1, best_chance * half / (half + total * total))
}

table remedy(measure: Measure, is_too_large: Bool) -> Str {
  :height | true  => "take up the hem"
  :height | false => "let down the hem"
  :bust   | true  => "take in the bust"
  :bust   | false => "let out the bust"
  :waist  | true  => "take in the waist"
  :waist  | false => "let out the waist"
  :hips   | true  => "take in the hips"
  :hips   | false => "let out the hips"
}

const minutes_a_seam = 30

// A first draft of the alteration, for the stylist to correct.
pub fn guess_alteration(look: Look, model: Model) -> Alteration {
  seams = Measure.all.filter(measure => excess(look, model, measure) > 0).map(measure => {
    difference = ease(look, model, measure)
    "{remedy(measure, difference > 0)} {difference.abs()} cm"
  })

  Alteration { work: seams.join(", "), minutes: minutes_a_seam * max(1, seams.size) }
}
