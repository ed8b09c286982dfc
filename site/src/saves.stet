// A show as the browser stores it, or as it goes into a file.
import crc
import json { Json }
import ./rules/plan { Plan, Proposal }
import ./rules/planner { replan }
import ./rules/sample { sample_evening }
import ./rules/show { Show }

// The plan is saved as proposals, so it's held to the rules again whenever it's read. `opening`
// counts the shows that this browser has started or opened, since ids are only unique within one.
// Only a file has a `checksum`.
pub data Saved {
  show: Show,
  proposals: List<Proposal>,
  is_sample: Bool = false,
  opening: Int = 0,
  checksum: u32? = none,
}

pub Saved is Json { is_saved = true }

pub fn Saved.of(planned: Plan, is_sample: Bool = false) -> Saved {
  Saved { show: planned.show, proposals: planned.proposals(), is_sample }
}

pub fn Saved.sample() -> Saved { Saved.of(sample_evening(), is_sample: true) }

pub fn Saved.empty() -> Saved { Saved { show: Show("Tomorrow's show"), proposals: [] } }

pub fn Saved.read(text: Str) -> Saved? { json.try_decode<Saved>(text) }

fn Saved.reshuffled(self) -> Saved {
  Saved { ..self, proposals: replan(Plan(@show, @proposals), @show).proposals() }
}

fn checksum_of(saved: Saved) -> u32 {
  crc.crc32(0, json.encode(saved.show) + json.encode(saved.proposals))
}

pub fn Saved.as_file(self) -> Text { json.encode(Saved { ..self, checksum: checksum_of(self) }) }

// A file is reshuffled as after an edit, unless it's just as it was saved. The search is limited,
// so a second one could move people for no reason that the stylist gave.
pub fn Saved.read_file(text: Str) -> Saved? {
  file = try Saved.read(text)
  saved = Saved { ..file, checksum: none }
  is_untouched = file.checksum is some(checksum) and checksum == checksum_of(saved)
  if is_untouched { saved } else { saved.reshuffled() }
}

// What the browser has stored opens as it is, unless an older page left something to repair.
pub fn read_stored(text: Str) -> Saved? {
  saved = Saved.read(text) else return read_without_stray_reservations(text)?.reshuffled()
  if has_forbidden_wearer(saved) { saved.reshuffled() } else { saved }
}

// An older page stored wearers that the rules don't allow, whom a Plan leaves out.
fn has_forbidden_wearer(saved: Saved) -> Bool {
  Plan(saved.show, saved.proposals).roles.size != saved.proposals.size
}

// An older page stored reservations for someone outside the show. No Show can hold one, so they're
// lifted in the JSON.
fn read_without_stray_reservations(text: Str) -> Saved? {
  var tree = try json.Tree.read_json(text)
  ids = (try tree.get("show")?.list_at("models")).map(model => model.get("id")?.as_int())
  _ = tree.edit_at(["show", "looks"], looks => {
    if edit looks is :list(items) {
      for edit look in items {
        if look.get("reserved_for")?.as_int() is some(id) and not ids.has(id) {
          _ = look.remove("reserved_for")
        }
      }
    }
  })

  Saved.read(tree.json())
}
