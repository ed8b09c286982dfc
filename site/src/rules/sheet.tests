import random
import ./calls { read_call }
import ./fixtures { pair, planned, sample_size, small_show }

test "rows are read whatever their separators, headings and decimal marks" {
  text = each(
    "Inès,178,82,61,89",
    " Inès \t178 cm\t82\t60,5\t89.2\r\n\t\t\t\t\r\n",
    "Model;Bust;Waist (cm);Hips;Agency;Height\nInès;82;61;89;Viva;178\n",
  )
  expect read_rows(text).map(row => (row.name, row.size)) == [("Inès", sample_size)]
}

fn problem_in(text: Str) -> Text {
  _ = read_rows(text, with_calls: true) catch problem { return problem.message }
  ""
}

test "a bad row is named" {
  expect problem_in("Ana,178,82,61,89\nBo,178,34,24,35")
    == "Row 2, Bo: give the bust in centimeters, from 45 to 250."
  expect problem_in("Ana,178,82,61") == "Row 1, Ana: give the hips in centimeters, from 45 to 250."
  expect problem_in(",178,82,61,89") == "Row 1 has no name."
  expect problem_in("Ana,178,82,61,89\nANA,178,82,61,89")
    == "ANA comes twice. Give each row its own name."
}

test "no text makes reading a sheet panic" (text: Text) { _ = problem_in(text) }

test "pasting a sheet again doesn't bring back a rejected pairing" {
  var show = small_show(1, 1)
  show.record(pair(0, 0), :no)
  add_models(edit show, read_rows("m0,180,82,61,89"))
  add_looks(edit show, read_rows("l0,181,82,61,89"))
  expect show.models.map(model => model.body.height) == [180]
  expect show.looks.map(look => look.cut_for.height) == [181]
  expect planned(show).candidates(show.looks[0]).is_empty()
}

test "a look is sketched from its words" {
  var show = Show("Test")
  add_looks(
    edit show,
    read_rows("Red silk gown,178,82,61,89\nOdile,178,82,61,89,Coat,Navy\nIris,178,82,61,89"),
  )
  expect show.looks.map(look => "{look.color.name} {look.shape.name}")
    == ["red gown", "navy coat", "black dress"]
}

test "a column isn't taken for a measurement just because its heading begins the same way" {
  text = "Name,Height (in),Height (cm),Bust,Waist to floor,Waist,Hips\nInès,70,178,82,110,61,89"
  expect read_rows(text).map(row => row.size) == [sample_size]
}

test "each name and measurement comes from its own column, or else the sheet is refused" (
  seed: u32,
) {
  var rng = random.new(seed), columns = List<(Text, Text)>(), unclear = List<Text>()
  for measure in Measure.all {
    (label, size) = (measure.label, "{sample_size.at(measure)}")
    plain = [0, 0, 1, 1, 1, 1, 1, 1, 1, 1, 1, 2][rng.below(12)]
    sized = [0, 0, 1, 1, 1, 2][rng.below(6)]
    for _ in 0..plain {
      ending = ["", " cm", ", cm", " (cm)", " in cm", "\u{a0}(CM) "][rng.below(6)]
      columns.push(("{label}{ending}", size))
    }

    for _ in 0..sized {
      columns.push(("{label} size", if plain == 0 { size } else { "70" }))
    }

    for other in ["{label} (in)", "{label} to floor", "Full {label}", "{label} size (in)"] {
      if rng.below(3) == 0 { columns.push((other, "70")) }
    }

    if plain == 2 or (plain == 0 and sized != 1) { unclear.push(label) }
  }

  columns += [("No.", "1"), ("Name of agency", "Viva")]
  is_headed = rng.below(2) == 0
  if is_headed {
    columns.push((["Name", " NAME", "name\u{200b}"][rng.below(3)], "Inès"))
  }

  rng.shuffle(edit columns)
  if not is_headed { columns.insert(0, ("Model", "Inès")) }

  text = "{columns.map(it => it.0).join("\t")}\n{columns.map(it => it.1).join("\t")}"
  match unclear.first() {
    none => expect read_rows(text).map(row => (row.name, row.size)) == [("Inès", sample_size)]
    some(label) => expect problem_in(text).ends_with(" “{label}”.")
  }
}

test "call times come from the column that's headed Call, and from no other" {
  text = each(
    "Name,Callback,Height,Bust,Waist,Hips,Call\nAna,9h,178,82,61,89,19h30\nBo,9h,178,82,61,89",
    "Name\t CALL \tHeight\tBust\tWaist\tHips\nAna\t 19:30 \t178\t82\t61\t89\nBo\t \t178\t82\t61\t89",
  )
  expect read_rows(text, with_calls: true).map(row => row.call)
    == [:at(read_call("19:30") else panic("it's a time")), :blank]
  expect read_rows("Ana,178,82,61,89,19:30", with_calls: true)[0].call is :no_column
}

test "a bad call time is refused with its row, unless the sheet is of looks" {
  text = "Name,Height,Bust,Waist,Hips,Call\nAna,178,82,61,89,19h\nBo,178,82,61,89,soon"
  expect problem_in(text)
    == "Row 3, Bo: give the call time as 19:30, 19h30 or 19h, from 0:00 to 23:59."
  expect read_rows(text).size == 2
  expect problem_in(text.replace("Call", "Call,call"))
    .starts_with("Several columns could be the call")
}

test "names come from the column that's headed Name, or else from the first" {
  text = each(
    "No,NAME,Height,Bust,Waist,Hips\n1,Bea,180,85,63,92",
    "Model,Height,Bust,Waist,Hips\nBea,180,85,63,92",
    "Model,Agency name,Height,Bust,Waist,Hips\nBea,Viva,180,85,63,92",
  )
  expect read_rows(text).map(row => (row.name, row.size.waist)) == [("Bea", 63)]
  expect problem_in("Name,Height,Bust,Waist,Hips,name\nBea,180,85,63,92,Viva")
    == "Several columns could be the name. Head just one of them “Name”."
}

test "a name needs a letter, of any script" {
  for name in ["3", "#3", "3\u{3164}"] {
    expect problem_in("Look,Height,Bust,Waist,Hips\n{name},178,83,61,90")
      == "Row 2: the name “{name}” has no letter. If the names are in another column, head it “Name”."
  }

  for name in ["3b", "秋", "Ωμέγα", "نور"] { expect problem_in("{name},178,83,61,90") == "" }
}

test "the waist is read under a plain heading, or else under Waist size, and under no other" {
  row = "Red gown,178,83,112,61,90"
  for waist in ["Waist", "Waist size"] {
    text = "Name,Height (cm),Bust,Waist to floor,{waist},Hips\n{row}"
    expect read_rows(text)[0].size.waist == 61
  }

  for headings in ["Waist to floor,Natural waist", "Length,Natural waist", "Length,Middle"] {
    expect problem_in("Name,Height,Bust,{headings},Hips\n{row}")
      == "No column is sure to be the waist. Head a column “Waist”."
  }
}

test "a first row isn't taken for headings just because it mentions a measurement" {
  text = "High waist gown,178,82,61,89,Height is fine,Bust dart,Hips lined"
  expect read_rows(text).map(row => (row.name, row.size)) == [("High waist gown", sample_size)]
}
