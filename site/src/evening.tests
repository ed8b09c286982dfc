// Takes the same steps by the page's controls and on the rules, which run natively here. No claim
// says that a control names the right look or model, or that the page draws the plan that it has.
import json
import test_tabs { BrowserTab, css, open_tab, wait }
import ./rules/attendance { Agenda }
import ./rules/calls { call_text, read_call }
import ./rules/edits { Renaming }
import ./rules/fixtures { hem, pair, planned, sample_size, small_show }
import ./rules/limits { Limits }
import ./rules/noes
import ./rules/sheet { Row }
import ./rules/steps { Step, after_step, move_earlier, random_steps, row_for }
import ./rules/wardrobe { Design, LookId, ModelId }
import ./screens { Screen }
import ./views/helpers {
  card, click_through, enter, fill_in, give, open_file, open_show, paste_rows,
}
import ./views/words

with test_tabs

fn open_look(tab: BrowserTab, show: Show, id: LookId) {
  position = show.position_of(id) else panic("it's in the show")
  tab.click(css(".lineup li:nth-child({position + 1}) .figure"))
}

fn pick(tab: BrowserTab, show: Show, pairing: Pairing) {
  open_look(tab, show, pairing.look)
  tab.click("Try {words.pairing(show, pairing)}")
}

fn untried(show: Show) -> List<Pairing> {
  show.looks
    .flat_map(look => show.models.map(model => Pairing { look: look.id, model: model.id }))
    .filter(pairing => Plan(show, []).can_try(pairing))
}

fn on_card(tab: BrowserTab, show: Show) -> Pairing? {
  heading = try card(tab).first()
  shown = untried(show).first_where(pairing => {
    position = show.position_of(pairing.look) else panic("it's in the show")
    heading == "{words.name_of(show, pairing.model)} tries look {position + 1}"
  })

  shown else panic("the card has a fitting that can't be tried")
}

// The card keeps the fitting that it had, for as long as that's wanted. Then it asks the queue.
fn due_on_card(shown: Pairing?, before: Plan, after: Plan) -> Pairing? {
  completes = after.is_complete() and not before.is_complete()
  if shown is some(pairing) and after.can_try(pairing) and not completes { return pairing }
  fitting_queue(after).first()?.pairing
}

fn look_name(show: Show, id: LookId) -> Text {
  show.looks.first_where(look => look.id == id)?.name else panic("it's in the show")
}

// Whether the page has a control of its own for the step.
fn is_offered(show: Show, step: Step) -> Bool {
  match step {
    :answer(pairing, _) => Plan(show, []).can_try(pairing)
    :undo(pairing) => show.verdicts.has(pairing) and is_listed(show, pairing)
    :change(:set_sewn(pairing, is_sewn)) =>
      is_pinned(show, pairing, not is_sewn) and show.can_judge(pairing)
    :change(:revise(pairing, _, _)) => is_pinned(show, pairing, false) and is_listed(show, pairing)
    :change(:describe_model(_, name, _, _, :correction))
      if noes.are_waiting_for_model(show, name) => false
    :change(:describe_look(_, design, :correction))
      if noes.are_waiting_for_look(show, design.name) => false
    :change(:describe_model(id, name, _, _, renaming)) => (renaming != :unasked)
      == (name != words.name_of(show, id) and show.verdicts.any((it, _) => it.model == id))
    :change(:describe_look(id, design, renaming)) => (renaming != :unasked)
      == (design.name != look_name(show, id) and show.verdicts.any((it, _) => it.look == id))
    :change(_) => true
  }
}

fn save_as(tab: BrowserTab, name: Str, renaming: Renaming) {
  enter(tab, "Name", name)
  if renaming != :unasked { tab.click(words.capitalized(renaming.name)) }
}

fn set_joined(tab: BrowserTab, is_joined: Bool) {
  checkbox = "Goes out with the look before"
  if tab.is_checked(checkbox) != is_joined { tab.click(checkbox) }
}

fn is_listed(show: Show, pairing: Pairing) -> Bool {
  show.position_of(pairing.look) is not none and show.model(pairing.model) is not none
}

fn is_pinned(show: Show, pairing: Pairing, is_sewn: Bool) -> Bool {
  show.verdicts.get(pairing) is some(:alter(alteration)) and alteration.is_sewn == is_sewn
}

fn perform(tab: BrowserTab, plan: Plan, step: Step) {
  show = plan.show
  match step {
    :answer(pairing, verdict) => {
      pick(tab, show, pairing)
      give(tab, verdict)
    }
    :undo(pairing) => {
      open_look(tab, show, pairing.look)
      tab.click(css(".casting [aria-label='Undo {words.pairing(show, pairing)}']"))
      tab.click("Close")
    }
    :change(what) => make_edit(tab, plan, what)
  }

  wait(1s)
  tab.click("Fitting room")
}

fn make_edit(tab: BrowserTab, plan: Plan, what: Edit) {
  show = plan.show
  match what {
    :set_timing(title, limits) => {
      tab.click("Timing")
      tab.type("Title", title)
      tab.type("Seconds on the runway", "{limits.walk}")
      enter(tab, "Seconds to change", "{limits.change}")
    }
    :set_sewing_time(minutes) => {
      tab.click("Sewing list")
      enter(tab, "Hours left", "{F64(minutes) / 60.0}")
    }
    :set_tailors(count) => {
      tab.click("Sewing list")
      enter(tab, "Tailors", "{count}")
    }
    :add_model(name, _, call) => {
      click_through(tab, ["Models", "Add a model"])
      tab.type("Call time", call.map(call_text) else "")
      fill_in(tab, name, [178, 82, 61, 89])
      tab.click("Save")
    }
    :describe_model(id, name, _, call, renaming) => {
      click_through(tab, ["Models", "Edit {words.name_of(show, id)}"])
      tab.type("Call time", call.map(call_text) else "")
      save_as(tab, name, renaming)
    }
    :set_whereabouts(id, place) => {
      name = words.name_of(show, id)
      is_free = Agenda(plan, fitting_queue(plan), id, on_card(tab, show)).is_free_to_go()
      click_through(tab, ["Models", "{name} {words.is_now(place)}"])
      asks = place is :gone_home and not is_free
      expect tab.is_visible("Send her home") == asks
      if asks { tab.click("Send her home") }
    }
    :remove_model(id) => click_through(tab, ["Models", "Edit {words.name_of(show, id)}", "Remove"])
    :add_look(design) => {
      click_through(tab, ["Running order", "Add a look"])
      fill_in(tab, design.name, [178, 82, 61, 89])
      set_joined(tab, design.is_joined)
      tab.click("Save")
    }
    :describe_look(id, design, renaming) => {
      click_through(tab, ["Running order", "Edit {look_name(show, id)}"])
      tab.type("Extra seconds to put on", "{design.extra_seconds}")
      set_joined(tab, design.is_joined)
      save_as(tab, design.name, renaming)
    }
    :reserve(id, model) => {
      open_look(tab, show, id)
      tab.type("Reserved for", model.map(it => words.name_of(show, it)) else "Whoever it fits")
      tab.click("Close")
    }
    :move_look(move) => {
      tab.click("Running order")
      tab.focus(css(".looks > li:nth-of-type({move.from.index + 1}) button:not(.link)"))
      for key in ["space", "left", "space"] { tab.press(key) }
    }
    :cut_look(id) => click_through(tab, ["Running order", "Edit {look_name(show, id)}", "Remove"])
    :revise(pairing, _, minutes) => {
      click_through(tab, ["Sewing list", "Edit {words.pairing(show, pairing)}"])
      tab.type("What to sew", "Hem")
      enter(tab, "Minutes of work", "{minutes}")
    }
    :set_sewn(pairing, _) =>
      click_through(tab, ["Sewing list", "Sewn: {words.pairing(show, pairing)}"])
    :paste_models(rows) => paste_rows(tab, "Models", sheet_of(rows[0]))
    :paste_looks(rows) => paste_rows(tab, "Running order", "{rows[0].name},178,82,61,89")
  }
}

fn sheet_of(row: Row) -> Text {
  (headings, cells) = ("Name,Height,Bust,Waist,Hips,Call", "{row.name},178,82,61,89")
  match row.call {
    :no_column => cells
    :blank => "{headings}\n{cells},"
    :at(time) => "{headings}\n{cells},{call_text(time)}"
  }
}

// The steps are taken in one tab, while another stays in the fitting room.
fn play(start: Show, steps: [Step]) {
  (tab, other) = (open_show(start), open_tab("/"))
  var plan = planned(start)
  for index, step in steps {
    expect is_offered(plan.show, step)
    if index % 3 == 2 and untried(plan.show).last() is some(it) { pick(tab, plan.show, it) }
    under_way = if step is :change(_) { on_card(tab, plan.show) } else { none }
    elsewhere = on_card(other, plan.show)
    before = copy plan
    perform(tab, plan, step)
    plan = replan(plan, after_step(plan.show, step))

    if index % 4 == 0 { tab.reload() }
    if index % 4 == 2 { other.reload() }
    expect on_card(tab, plan.show) == due_on_card(under_way, before, plan)
    expect on_card(other, plan.show) == due_on_card(elsewhere, before, plan)

    saved = Saved.read(tab.stored(:unsent, "evening") else "") else panic("it can't be read")
    expect json.encode(saved) == json.encode(Saved.of(plan))
    expect tab.texts(css(".lineup .wearer")) == lineup_of(plan)
  }
}

fn lineup_of(plan: Plan) -> List<Text> {
  plan.show.positions().map(position => {
    role = plan.role_at(position) else return "Nobody"
    "{words.short_name(plan.show, role.model)}{if role.is_cast { "" } else { "?" }}"
  })
}

// A step of every kind, for a `small_show(4, 3)`.
fn each_control(start: Show) -> List<Step> {
  [
    :answer(pair(1, 2), :fits),
    :answer(pair(1, 1), hem(40)),
    :answer(pair(2, 0), hem(30)),
    :answer(pair(3, 1), :no),
    :change(:revise(pair(1, 1), "Hem", 35)),
    :change(:set_timing("Paris", Limits { ..start.limits, change: 30 })),
    :change(:reserve(LookId(1), ModelId(1))),
    :change(:set_tailors(2)),
    :change(:set_sewing_time(30)),
    :change(:set_sewn(pair(1, 1), true)),
    :change(:set_sewn(pair(2, 0), true)),
    :change(:set_sewn(pair(2, 0), false)),
    :change(
      :describe_look(LookId(1), Design { ..start.looks[1].design(), extra_seconds: 31 }, :unasked)
    ),
    :change(
      :describe_look(LookId(3), Design { ..start.looks[3].design(), is_joined: true }, :unasked)
    ),
    :change(:set_whereabouts(ModelId(1), :expected)),
    :change(:set_whereabouts(ModelId(0), :gone_home)),
    :change(:describe_model(ModelId(1), "Bea", sample_size, read_call("0:15"), :correction)),
    :change(:move_look(move_earlier(start.looks, 3) else panic("it isn't first"))),
    :undo(pair(3, 1)),
    :change(:remove_model(ModelId(1))),
    :change(:add_model("Bea", sample_size, read_call("19h"))),
    :change(:cut_look(LookId(2))),
    :change(:add_look(Design { name: "L2", cut_for: sample_size })),
    :change(
      :describe_look(
        LookId(1),
        Design { name: "Cape", cut_for: sample_size, is_joined: true },
        :replacement,
      )
    ),
    :change(:describe_model(ModelId(0), "Cleo", sample_size, none, :replacement)),
    :change(:paste_looks(row_for("L4"))),
    :change(:paste_models(row_for("Dora"))),
  ]
}

test "each control does to the show what the rules do" {
  set_time_limit(300s)
  start = small_show(4, 3)
  play(start, each_control(start))
}

test "sending home a model who's only needed for a look with no wearer asks first" {
  set_time_limit(120s)

  // Before a third step, `play` puts the last untried pairing on the card, which here is M1's.
  play(small_show(2, 2), [
    :answer(pair(1, 0), :fits),
    :answer(pair(0, 1), :no),
    :change(:set_whereabouts(ModelId(0), :gone_home)),
  ])
}

test "over a random evening, the page saves and shows what the rules come to" {
  set_time_limit(300s)
  start = small_show(4, 2)
  play(start, random_steps(start, each(1, 2), 24, is_offered))
}

test "whatever is changed in a file, it opens as if that had been done on the page" {
  set_time_limit(300s)
  start = small_show(4, 3)
  steps = if each(true, false) {
    each_control(start)
  } else {
    random_steps(start, 5, 24, is_offered)
  }

  tab = open_show(start)
  var plan = planned(start)
  for step in steps {
    show = after_step(plan.show, step)
    open_file(tab, json.encode(Saved { ..Saved.of(plan), show }))
    tab.click("Replace")
    plan = replan(plan, show)
    expect tab.texts(css(".lineup .wearer")) == lineup_of(plan)
    expect on_card(tab, show) == fitting_queue(plan).first()?.pairing
  }
}

// What has to be said of each verdict or tick that differs, where its look and its model are in
// both.
fn words_due(from: Show, to: Show) -> List<Text> {
  pairings = (from.verdicts.keys() + to.verdicts.keys()).filter(
    it => is_listed(from, it) and is_listed(to, it)
  )
  pairings.filter_map(pairing => {
    position = from.position_of(pairing.look) else panic("it's listed")
    (look, model) = ("ook {position + 1}", words.name_of(from, pairing.model))
    match (from.verdicts.get(pairing), to.verdicts.get(pairing)) {
      (some(_), none) => "{look} on {model} was taken back"
      (none, some(_)) => "{look} on {model} has been put back"
      (some(was), some(now)) if was.is_sewn() != now.is_sewn() =>
        "{look} is {if now.is_sewn() { "" } else { "no longer " }}ticked off as sewn for {model}"
      (was, now) if was != now => "{look} on {model}"
      else => none
    }
  })
}

// Steps through the history from one show to the next, by key or by arrow, on one of the screens.
fn expect_told(tab: BrowserTab, arrow: Str, turn: Size, from: Show, to: Show) {
  tab.click(Screen.all[turn % Screen.all.size].label)
  wait(6s)
  key = if arrow == "Undo" { "ctrl+z" } else { "ctrl+shift+z" }
  if turn % 2 == 0 { tab.click(arrow) } else { tab.press(key) }
  [message] = tab.texts(css("[data-kind=info]")) else panic("there should be one message")
  for due in words_due(from, to) { expect message.contains(due) }
}

// A field that's given the value it has already sends no change, so there's nothing to undo.
fn is_retyped(show: Show, step: Step) -> Bool {
  match step {
    :change(:set_sewing_time(minutes)) => minutes == show.limits.sewing_minutes
    :change(:set_tailors(count)) => count == show.limits.tailors
    :change(:reserve(id, model)) => show.looks.any(it => it.id == id and it.reserved_for == model)
    else => false
  }
}

test "Undo and Redo say what they changed, whatever the step and the screen" {
  set_time_limit(400s)
  start = small_show(4, 3)
  steps = if each(true, false) {
    each_control(start)
  } else {
    random_steps(start, 3, 12, is_offered)
  }

  tab = open_show(start)
  var plan = planned(start), shows: List<Show> = [start]
  for step in steps {
    perform(tab, plan, step)
    if is_retyped(plan.show, step) { continue }
    plan = replan(plan, after_step(plan.show, step))
    shows.push(plan.show)
  }

  turns = shows.size - 1
  for turn in reverse 0..turns { expect_told(tab, "Undo", turn, shows[turn + 1], shows[turn]) }
  for turn in 0..turns {
    expect_told(tab, "Redo", turn + 1, shows[turn], shows[turn + 1])
  }
}
