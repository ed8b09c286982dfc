// Which part of the page is open.

pub table Screen | label: Str {
  room           | "Fitting room"
  calls          | "Call sheet"
  board          | "Dressing board"
  sewing         | "Sewing list"
  order          | "Running order"
  models         | "Models"
}

pub var showing = Screen.room

pub fn open(screen: Screen) { @showing = screen }
