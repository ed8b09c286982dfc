import ./fixtures { sample_size }
import ./wardrobe { LookId, Measurements, ModelId }

fn cut(shape: Shape) -> Look {
  Look { id: LookId(0), name: "Look", cut_for: sample_size, shape }
}

fn sized(body: Measurements) -> Model { Model { id: ModelId(0), name: "Model", body } }

test "nobody is likelier than the body that a look was cut for" (shape: Shape, body: Measurements) {
  expect chance(cut(shape), sized(sample_size)) == 95
  expect chance(cut(shape), sized(body)) <= 95
}

test "too tight is worse than too loose" {
  expect chance(cut(:column), sized(Measurements { ..sample_size, waist: 57 })) == 76
  expect chance(cut(:column), sized(Measurements { ..sample_size, waist: 65 })) == 47
}

test "a full skirt forgives hips that a column doesn't" {
  model = sized(Measurements { ..sample_size, hips: 95 })
  expect outlook(chance(cut(:gown), model)) == :likely
  expect outlook(chance(cut(:column), model)) == :long_shot
}

test "the guessed alteration names each seam that's out, and which way" {
  model = sized(Measurements { height: 174, bust: 83, waist: 63, hips: 89 })
  expect guess_alteration(cut(:suit), model)
    == Alteration { work: "take up the hem 4 cm, let out the waist 2 cm", minutes: 60 }
  expect guess_alteration(cut(:cape), model).work == "take up the hem 4 cm"
}
