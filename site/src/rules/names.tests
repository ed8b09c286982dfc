import random

const spaces = " \t\n\u{a0}\u{1680}\u{2002}\u{2009}\u{2028}\u{202f}\u{205f}\u{2800}\u{3000}"

const unseen =
  "\u{1}\u{7f}\u{ad}\u{34f}\u{200b}\u{200d}\u{200e}\u{202a}\u{2060}\u{fe0f}\u{feff}\u{fffc}"

// At least `least` of the characters, in any mix.
fn run_of(edit rng: random.Rng, characters: Str, least: Int = 0) -> Text {
  var all = List<Char>(), run = ""
  for c in characters.chars { all.push(c) }
  for _ in 0..least + rng.below(3) { run.push_char(all[rng.below(all.size)]) }
  run
}

test "a name has one key, whatever can't be seen in it or around it" (seed: u32) {
  var rng = random.new(seed), name = run_of(edit rng, spaces + unseen)
  for c in "Ine\u{300}s de MOREAU ".chars {
    name += if c == ' ' { run_of(edit rng, spaces, least: 1) } else { "{c}" }
    name += run_of(edit rng, if c == ' ' { spaces + unseen } else { unseen })
  }

  expect name_key(name) == "inès de moreau" and name_key(first_name(name)) == "inès"
}

test "names that read differently stay apart" {
  other = each("AwaDiallo", "Awa\u{200b}Diallo", "Awa-Diallo", "Awa Dia llo", "Awà Diallo")
  expect not is_same_name("Awa Diallo", other)
}

expect twins_among(["A  b", "Ab", "C", "a b", "D", "c\u{ad}", "A\u{a0}B"])
  == [("A  b", 3), ("C", 2)]
