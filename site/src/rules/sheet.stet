// Reads models or looks from rows that were copied out of a spreadsheet.
import csv
import unicode
import ./calls { CallTime, read_call }
import ./names { is_same_name, name_key }
import ./promises { casts_alike, keeps_joins, keeps_whereabouts, only_hands_back_noes }
import ./show { Show }
import ./wardrobe { Cm, Color, Design, Measure, Measurements, Shape }

// What a row says of its model's call time.
pub type CallCell = no_column | blank | at(CallTime)

fn CallCell.instead_of(self, known: CallTime?) -> CallTime? {
  match self {
    :no_column => known
    :blank => none
    :at(time) => time
  }
}

// `words` has all the words of the row, in lower case.
pub data Row { name: Text, size: Measurements, words: List<Text>, call: CallCell = :no_column }
pub data Problem { message: Text }

// Where a row has its name, its measurements in their usual order, and any call time.
data Columns { name: Size = 0, sizes: List<Size> = [1, 2, 3, 4], call: Size? = none }

// Each row has a name and then the measurements, unless the first row has headings. Only models
// have call times, so a sheet of looks is read without them.
pub fn read_rows(text: Str, with_calls: Bool = false) -> List<Row> {
  separator = csv.guess_separator(text)
  repaired = csv.repair(text, separator, csv.Leniency { quotes: :allow_bare })
  lines = csv.rows(repaired, separator) catch e {
    fail Problem { message: "Row {e.line} can't be read. Check its quotation marks." }
  }

  // Headings are matched as names are, by how they read.
  top = (lines.first() else []).map(cell => name_key(cell))
  is_headed = are_headings(top)
  columns = if is_headed { columns_under(top, with_calls) } else { Columns {} }
  var rows = List<Row>(), keys = Set<Text>()
  for index, cells in lines {
    if (index == 0 and is_headed) or cells.all(cell => cell.is_blank()) { continue }
    row = read_row(cells, columns, index + 1)
    if not keys.add(name_key(row.name)) {
      fail Problem { message: "{row.name} comes twice. Give each row its own name." }
    }

    rows.push(row)
  }

  rows
}

// A row has headings if it names every measurement, or has only words where they'd usually be.
fn are_headings(cells: [Text]) -> Bool {
  usual = Columns {}.sizes.filter_map(column => cells.get(column)).join("")
  Measure.all.all(measure => cells.any(it => it.starts_with(measure.name)))
    or (not usual.is_empty() and not usual.bytes.any(it => it.is_digit()))
}

fn columns_under(headings: [Text], with_calls: Bool) -> Columns {
  Columns {
    name: only_column(headings, "name", "Name", it => it == "name") else 0,
    sizes: Measure.all.map(measure => column_of(measure, headings)),
    call: if with_calls {
      only_column(headings, "call time", "Call", it => it == "call")
    } else {
      none
    },
  }
}

// Other words may make it another measurement, as in "Waist to floor", so they're never guessed at.
fn column_of(measure: Measure, headings: [Text]) -> Size {
  (word, label) = (measure.name, measure.label)
  plain = only_column(headings, word, label, it => {
    it.strip_prefix(word)?.trim() is some("" | "cm" | ", cm" | "(cm)" | "in cm")
  })

  if plain is some(column) { return column }
  only_column(headings, word, label, it => it.strip_prefix(word)?.trim() is some("size"))
    else fail Problem { message: "No column is sure to be the {word}. Head a column “{label}”." }
}

fn only_column(headings: [Text], what: Str, label: Str, is_wanted: fn(Text) -> Bool) -> Size? {
  if headings.count(is_wanted) > 1 {
    fail Problem {
      message: "Several columns could be the {what}. Head just one of them “{label}”.",
    }
  }

  headings.find_where(is_wanted)
}

fn read_row(cells: [Text], columns: Columns, number: Int) -> Row {
  name = unicode.trim(cells.get(columns.name) else "")
  key = name_key(name)
  if key.is_empty() { fail Problem { message: "Row {number} has no name." } }

  // A bare number is a place in some order, and may be another's in the next sheet.
  if not key.chars.any(c => unicode.is_letter(c)) {
    fail Problem {
      message: "Row {number}: the name “{name}” has no letter. If the names are in another column, head it “Name”.",
    }
  }

  sizes = Measure.all.map(measure => {
    read_cm(cells.get(columns.sizes[Int(measure)]) else "") else fail Problem {
      message: "Row {number}, {name}: give the {measure.name} in centimeters, from 45 to 250.",
    }
  })

  size = Measurements { height: sizes[0], bust: sizes[1], waist: sizes[2], hips: sizes[3] }
  var words = List<Text>()
  all_text = cells.join(" ").lower_ascii()
  for word in all_text.split(' ') { words.push(word) }
  call = read_call_cell(cells, columns.call) else fail Problem {
    message: "Row {number}, {name}: give the call time as 19:30, 19h30 or 19h, from 0:00 to 23:59.",
  }

  Row { name, size, words, call }
}

// A row that stops short of the column has a blank there.
fn read_call_cell(cells: [Text], calls: Size?) -> CallCell? {
  column = calls else return :no_column
  cell = unicode.trim(cells.get(column) else "")
  if cell.is_empty() { :blank } else { :at(try read_call(cell)) }
}

// Reads "61", "60.5" or "60,5 cm", to the nearest centimeter.
fn read_cm(cell: Str) -> Cm? {
  number = try unicode.trim(cell.replace("cm", "").replace(",", ".")).to_float()
  Cm.of(try number.round().to_int())
}

pub spec fn are_all_known(show: Show, rows: [Row]) -> Bool {
  every row in rows {
    any model in show.models { name_key(model.name) == name_key(row.name) }
  }
}

// A name that's there already gets the new measurements, and keeps its verdicts and whereabouts.
pub fn add_models(edit show: Show, rows: [Row]) {
  claim only_hands_back_noes(old show, show)
  claim keeps_whereabouts(old show.models, show.models)
  claim if are_all_known(old show, rows) { casts_alike(old show, show) }

  for row in rows {
    invariant only_hands_back_noes(old show, show)
    invariant every i, was in (old show).models {
      show.models[i].id == was.id
        and show.models[i].name == was.name
        and show.models[i].whereabouts == was.whereabouts
    }

    invariant if are_all_known(old show, rows) { casts_alike(old show, show) }

    if show.models.first_where(model => is_same_name(model.name, row.name)) is some(known) {
      show.update_model(known.id, known.name, row.size, row.call.instead_of(known.call))
    } else {
      show.add_model(row.name, row.size, row.call.instead_of(none))
    }
  }
}

// The same goes for looks. A new one is sketched from its words, as "Red silk gown" would be.
pub fn add_looks(edit show: Show, rows: [Row]) {
  claim only_hands_back_noes(old show, show)
  claim show.models == old show.models
  claim keeps_joins(old show.looks, show.looks)

  for row in rows {
    invariant only_hands_back_noes(old show, show) and show.models == old show.models

    if show.looks.first_where(look => is_same_name(look.name, row.name)) is some(known) {
      show.update_look(known.id, Design { ..known.design(), cut_for: row.size })
    } else {
      shape = row.words.filter_map(word => Shape.from_name(word)).last() else :dress
      color = row.words.filter_map(word => Color.from_name(word)).first() else :black
      show.add_look(Design { name: row.name, cut_for: row.size, shape, color })
    }
  }
}
