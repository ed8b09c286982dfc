// A fitting queue for a fashion show.
import widgets/shortcuts { Command }
import widgets/tooltips
import ./evening
import ./views/fitting { ask_for_alteration }
import ./views/masthead { Masthead }
import ./views/room { FittingRoom }

type Shortcut = fits | alter | no | undo | redo

const commands: List<Command<Shortcut>> = [
  Command { id: Shortcut.fits, label: "Fits", keys: "f" },
  Command { id: Shortcut.alter, label: "Fits with alteration", keys: "a" },
  Command { id: Shortcut.no, label: "No", keys: "n" },
  Command { id: Shortcut.undo, label: "Undo", keys: "mod+z" },
  Command { id: Shortcut.redo, label: "Redo", keys: "mod+shift+z" },
]

var listener = shortcuts.Listener()

fn run(shortcut: Shortcut) {
  match (shortcut, evening.fitting) {
    (:undo, _) => evening.step_back()
    (:redo, _) => evening.step_forward()
    (:fits, some(pairing)) => evening.answer(pairing, :fits)
    (:alter, some(pairing)) => ask_for_alteration(pairing)
    (:no, some(pairing)) => evening.answer(pairing, :no)
    (_, none) => {}
  }
}

view Page() {
  plan = evening.current

  // A key that's held down mustn't answer one fitting after another.
  <div
    class="page"
    on.keydown={
      if not event.repeat and @listener.press(event, commands) is some(shortcut) { run(shortcut) }
    }
  >
    <Masthead plan={plan}/>
    <main><FittingRoom plan={plan}/></main>
    <tooltips.Tooltips/>
  </div>
}
