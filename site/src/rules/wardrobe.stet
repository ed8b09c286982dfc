// The people and the clothes.
import fields
import json { Json }
import ./calls { CallTime }

// The lower limit catches a measurement that was taken in inches.
pub type Cm = Int where 45 <= it <= 250, "Give whole centimeters, from 45 to 250."
pub type Seconds = Int where 0 <= it <= 3600, "Give whole seconds, from 0 to 3600."

pub type ModelId = distinct Int
pub type LookId = distinct Int

pub data Measurements { height: Cm, bust: Cm, waist: Cm, hips: Cm }

pub table Measure | label: Str {
  height          | "Height"
  bust            | "Bust"
  waist           | "Waist"
  hips            | "Hips"
}

pub fn Measurements.at(self, measure: Measure) -> Cm {
  match measure {
    :height => @height
    :bust => @bust
    :waist => @waist
    :hips => @hips
  }
}

// Where a model is tonight. Wherever that is, she walks in the show.
pub table Whereabouts | label: Str {
  expected            | "Expected"
  here                | "Here"
  gone_home           | "Gone home"
}

pub data Model {
  key id: ModelId,
  name: Text,
  body: Measurements,
  whereabouts: Whereabouts = :here,
  call: CallTime? = none,
}

// A model as older pages saved her.
data ModelV1 { id: ModelId, name: Text, body: Measurements, is_away: Bool = false }

pub table Shape | label: Str {
  column        | "Column"
  gown          | "Gown"
  dress         | "Dress"
  suit          | "Suit"
  jumpsuit      | "Jumpsuit"
  coat          | "Coat"
  cape          | "Cape"
}

pub table Color | label: Str | css: Literal {
  black         | "Black"    | "#2b292e"
  gray          | "Gray"     | "#97979e"
  ivory         | "Ivory"    | "#eee0c2"
  camel         | "Camel"    | "#bd8f5b"
  gold          | "Gold"     | "#dcab35"
  orange        | "Orange"   | "#db7136"
  red           | "Red"      | "#c32836"
  wine          | "Wine"     | "#73223c"
  pink          | "Pink"     | "#eba3ad"
  violet        | "Violet"   | "#8468ad"
  navy          | "Navy"     | "#293c6b"
  blue          | "Blue"     | "#84aed3"
  green         | "Green"    | "#33725a"
}

// `extra_seconds` is added to the changing time, as for a corset that has to be laced. A look that
// `is_joined` goes out with whichever look is before it.
pub data Look {
  key id: LookId,
  name: Text,
  cut_for: Measurements,
  shape: Shape = :dress,
  color: Color = :black,
  extra_seconds: Seconds = 0,
  is_joined: Bool = false,
  reserved_for: ModelId? = none,
}

// What the stylist says about a look when she adds or edits it.
pub data Design {
  name: Text,
  cut_for: Measurements,
  shape: Shape = :dress,
  color: Color = :black,
  extra_seconds: Seconds = 0,
  is_joined: Bool = false,
}

pub fn Look.design(self) -> Design {
  Design {
    name: @name,
    cut_for: @cut_for,
    shape: @shape,
    color: @color,
    extra_seconds: @extra_seconds,
    is_joined: @is_joined,
  }
}

pub fn Design.as_look(self, id: LookId, reserved_for: ModelId?) -> Look {
  claim result.id == id and result.reserved_for == reserved_for and result.design() == self

  Design { name, cut_for, shape, color, extra_seconds, is_joined } = self
  Look { id, name, cut_for, shape, color, extra_seconds, is_joined, reserved_for }
}

pub data Pairing { look: LookId, model: ModelId }

pub Model is Json {
  version = 2
  fn upgrade(take old: ModelV1) -> Model {
    whereabouts: Whereabouts = if old.is_away { :expected } else { :here }
    Model { id: old.id, name: old.name, body: old.body, whereabouts }
  }
}

pub Model is fields.Fields
pub ModelV1 is Json
pub Look is Json
pub Pairing is Json
