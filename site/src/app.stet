// A fitting queue for a fashion show.
import site
import widgets/dialog
import widgets/shortcuts { Command }
import widgets/tabs
import widgets/toasts
import widgets/tooltips
import ./altering
import ./card
import ./evening
import ./rules/sample { sample_evening }
import ./rules/show { Show }
import ./screens { Screen }
import ./views/alteration
import ./views/board { DressingBoard }
import ./views/callsheet { CallSheet }
import ./views/fitting
import ./views/leaving { LeavingDialog }
import ./views/masthead { Masthead }
import ./views/models { Models }
import ./views/notebook
import ./views/order { RunningOrder }
import ./views/room { FittingRoom }
import ./views/shows
import ./views/twins { TwinWarnings }
import ./views/workbench { SewingList }

const config = site.Config { base: "./" }

// Only the stylist's answer records a verdict, and only the fitting's card and the keys give one.
// The sample comes with its verdicts, and the alteration's warning tries one on a copy.
claim never uses Show.record except [evening.answer, sample_evening, alteration.warning_for]
claim never uses evening.answer except [fitting.AnswerButtons, fitting.answer_with_alteration, run]
claim never uses fitting.answer_with_alteration except [fitting.FittingCard]

// A no is taken back by its own Undo button, by stepping through the history, or with the whole
// show, and by no other control.
claim never uses Show.undo_verdict except [evening.undo_verdict]
claim never uses evening.undo_verdict except [notebook.UndoVerdictButton]
claim never uses evening.step_back except [masthead.HistoryButtons, run]
claim never uses evening.step_forward except [masthead.HistoryButtons, run]
claim never uses evening.replace_with except [shows.switch_to]

// `run` may answer and undo, so it's only called for a key that has been pressed.
claim before run(shortcut) {
  any shortcuts.Listener.press<Shortcut>(_, _, _) returned pressed { pressed == shortcut }
}

// Nothing else is saved, but for which fitting is on the card.
claim never uses Storage.set except [evening.save, card.hold]

claim never uses evening.save except [
  evening.change,
  evening.answer,
  evening.undo_verdict,
  evening.step_back,
  evening.step_forward,
  evening.replace_with,
]

type Shortcut = fits | alter | no | undo | redo

const commands: List<Command<Shortcut>> = [
  Command { id: Shortcut.fits, label: "Fits", keys: "f" },
  Command { id: Shortcut.alter, label: "Fits with alteration", keys: "a" },
  Command { id: Shortcut.no, label: "No", keys: "n" },
  Command { id: Shortcut.undo, label: "Undo", keys: "mod+z" },
  Command { id: Shortcut.redo, label: "Redo", keys: "mod+shift+z" },
]

var listener = shortcuts.Listener()

fn run(shortcut: Shortcut) {
  // A key answers the fitting that's on the card, and only while the card is in view.
  claim before evening.answer(judged, _) { screens.showing == :room and card.fitting == judged }
  claim before evening.answer(_, verdict) { (shortcut, verdict) is (:fits, :fits) | (:no, :no) }
  claim before evening.step_back() { shortcut is :undo }
  claim before evening.step_forward() { shortcut is :redo }

  in_view = if screens.showing == :room { card.fitting } else { none }
  match (shortcut, in_view) {
    (:undo, _) => evening.step_back()
    (:redo, _) => evening.step_forward()
    (:fits, some(pairing)) => evening.answer(pairing, :fits)
    (:alter, some(pairing)) => altering.start(pairing)
    (:no, some(pairing)) => evening.answer(pairing, :no)
    (_, none) => {}
  }
}

view Page() {
  plan = evening.current

  // A key that's held down mustn't answer one fitting after another.
  <div
    class="page"
    on.keydown={
      if not event.repeat and @listener.press(event, commands) is some(shortcut) { run(shortcut) }
    }
  >
    <Masthead plan={plan}/>
    <tabs.Tabs
      id="screens"
      class="screen-only"
      aria-label="Screens"
      items={Screen.all}
      selected={screens.showing}
      on.select={screens.open(value)}
    >
      view label(screen) { {screen.label} }
    </tabs.Tabs>
    <TwinWarnings show={plan.show}/>
    <main>
      <tabs.Panel id="screens">
        match screens.showing {
          :room => <FittingRoom plan={plan}/>
          :calls => <CallSheet plan={plan}/>
          :board => <DressingBoard plan={plan}/>
          :sewing => <SewingList plan={plan}/>
          :order => <RunningOrder plan={plan}/>
          :models => <Models plan={plan}/>
        }
      </tabs.Panel>
    </main>
    <LeavingDialog plan={plan}/>
    <dialog.ConfirmDialog/>
    <toasts.ToastList/>
    <tooltips.Tooltips/>
  </div>
}
