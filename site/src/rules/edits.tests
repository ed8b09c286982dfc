// Whole random evenings, beside a plain model. These also run as JavaScript, where no claim is
// tested, so they check the proved rules again.
import json
import random
import ./attendance { Agenda, model_to_call_back }
import ./fixtures { planned, redesign, sample_size, small_show }
import ./ledger { Fitting, Ledger }
import ./plan { Plan }
import ./planner { replan }
import ./prospects { Prospects }
import ./queue { by_usefulness, fitting_queue }
import ./runway
import ./steps { Step, after_step, random_steps }
import ./wardrobe { Design, ModelId, Pairing, Whereabouts }

// Calls `check` after every step of an evening. Some begin with twins, as an older save may.
fn play(seed: u32, check: fn(Plan, Ledger)) {
  var start = small_show(4 + seed % 3, 2 + seed % 2)
  start.limits.tailors = 1 + seed / 6 % 3
  if seed % 5 < 2 {
    start.update_model(ModelId(1), "M\u{200b}0", sample_size, none)
  }

  if seed % 7 < 2 { redesign(edit start, 3, it => it.name = "L\u{ad}0") }
  var plan = planned(start), ledger = Ledger(start)
  for step in random_steps(start, seed, 36, (_, _) => true, disguises: true) {
    plan = replan(plan, after_step(plan.show, step))
    ledger.note(step)
    check(plan, ledger)
  }
}

test "a show has the same looks, models and verdicts as a plain ledger" (seed: u32) {
  play(seed, (plan, ledger) => {
    show = plan.show
    expect show.models.map(model => model.id) == ledger.models
    expect show.looks.map(look => (look.id, look.reserved_for))
      == ledger.garments.map(it => (it.id, it.reserved_for))
    for position, look in show.looks {
      expect look.is_joined == ledger.garments[position].is_joined
      expect runway.goes_out(show, position) == ledger.time_of(position)
      expect runway.companions(show, position) == show.positions()
        .filter(it => it != position and ledger.time_of(it) == ledger.time_of(position))
    }

    expect show.models.all(model => model.name == ledger.model_names[model.id])
    for model in show.models {
      expect (model.whereabouts is :expected) == ledger.expected.has(model.id)
      expect (model.whereabouts is :gone_home) == ledger.gone_home.has(model.id)
      expect model.call == (ledger.calls.get(model.id) else none)
    }

    expect show.looks.all(look => look.name == ledger.look_names[look.id])
    expect ledger.fittings == show.verdicts.map((pairing, verdict) => Fitting {
      pairing,
      is_yes: verdict is not :no,
      minutes: if verdict is :alter(alteration) { alteration.minutes } else { 0 },
    })
  })
}

test "the ledger allows every wearer, and every fitting that's proposed" (seed: u32) {
  play(seed, (plan, ledger) => {
    wearers = plan.show.positions().map(position => plan.role_at(position)?.model)
    for role in plan.roles {
      expect ledger.may_wear_next(wearers[..role.position], role.model)
      expect role.is_cast
        == (ledger.fitting(ledger.garments[role.position].id, role.model) is not none)
      expect (role.booking.map(it => it.end - it.start) else 0)
        == ledger.minutes_to_sew(role.position, role.model)
    }

    for tailor in 0..20 {
      jobs = plan.roles
        .filter_map(role => role.booking)
        .filter(it => it.tailor == tailor)
        .sorted_by(it => it.start)
      for index, job in jobs {
        expect tailor < ledger.limits.tailors and job.end <= ledger.limits.sewing_minutes
        expect index == 0 or jobs[index - 1].end <= job.start
      }
    }

    for next in fitting_queue(plan) {
      expect ledger.fitting(next.pairing.look, next.pairing.model) is none
      expect ledger.is_here(next.pairing.model)
      expect ledger.may_wear_next(List.filled_by(next.position, _ => none), next.pairing.model)
    }
  })
}

test "a plan that's saved and read again has the same roles" (seed: u32) {
  play(seed, (plan, _) => {
    show = json.decode<Show>(json.encode(plan.show)) catch e { panic("{e}") }
    expect Plan(show, plan.proposals()).roles == plan.roles
  })
}

test "after any edit, the plan is as full as any could be" (seed: u32) {
  play(seed, (plan, ledger) => {
    cast = Int(plan.cast_count())
    expect (cast, plan.roles.size - cast) == ledger.best_possible()
  })
}

test "wherever a model goes, the verdicts stay and no fewer looks are cast" (seed: u32) {
  play(seed, (plan, _) => {
    for model in plan.show.models {
      for place in Whereabouts.all {
        after = replan(plan, after_step(plan.show, :change(:set_whereabouts(model.id, place))))
        expect after.show.verdicts == plan.show.verdicts and after.cast_count() >= plan.cast_count()
      }
    }
  })
}

test "joining or parting any look changes no verdict, and no look's number" (seed: u32) {
  play(seed, (plan, _) => {
    for look in plan.show.looks {
      design = Design { ..look.design(), is_joined: not look.is_joined }
      after = after_step(plan.show, :change(:describe_look(look.id, design, :unasked)))
      expect after.verdicts == plan.show.verdicts
      expect after.looks.map(it => it.id) == plan.show.looks.map(it => it.id)
    }
  })
}

test "every fitting that's proposed could add to the cast, without those who have gone home" (
  seed: u32,
) {
  play(seed, (plan, ledger) => {
    for next in fitting_queue(plan) { expect ledger.most_with(next.pairing) > plan.cast_count() }
  })
}

test "the queue begins with all that's penciled in for the last model fitted, if she's here" (
  seed: u32,
) {
  play(seed, (plan, ledger) => {
    last = ledger.fittings.last()?.pairing.model
    hers = plan.roles
      .filter(role => last == role.model and ledger.is_here(role.model) and not role.is_cast)
      .map(role => plan.pairing_of(role))
    queue = fitting_queue(plan).map(it => it.pairing)
    expect hers.all(pairing => queue[..hers.size].has(pairing))
    expect queue[hers.size..]
      == by_usefulness(plan).map(it => it.pairing).filter(it => not hers.has(it))
  })
}

// From wherever the evening has got to, the stylist does all that the queue proposes.
fn empty_the_queue(edit plan: Plan, edit ledger: Ledger, edit rng: random.Rng) {
  while fitting_queue(plan).first() is some(next) {
    step = Step.answer(next.pairing, if rng.below(3) == 0 { :no } else { :fits })
    plan = replan(plan, after_step(plan.show, step))
    ledger.note(step)
  }
}

test "with nobody expected, the queue only runs out when no answers could cast another look" (
  seed: u32,
) {
  play(seed, (now, noted) => {
    var plan = copy now, ledger = copy noted, rng = random.new(seed)
    for model in noted.expected {
      step = Step.change(:set_whereabouts(model, :here))
      plan = replan(plan, after_step(plan.show, step))
      ledger.note(step)
    }

    empty_the_queue(edit plan, edit ledger, edit rng)
    expect plan.cast_count() == ledger.most_if_the_rest_fit()
  })
}

test "whoever is expected, the queue doesn't run out while an idle model could try an uncast look" (
  seed: u32,
) {
  play(seed, (now, noted) => {
    var plan = copy now, ledger = copy noted, rng = random.new(seed)
    empty_the_queue(edit plan, edit ledger, edit rng)
    cast =
      plan.show.positions().map(at => if plan.is_cast(at) { plan.role_at(at)?.model } else { none })
    for position, wearer in cast {
      expect wearer is not none
        or not ledger.models.any(it => ledger.is_idle_for(position, it, cast))
    }
  })
}

test "with nobody expected, all are free to go exactly when no answers could cast another look" (
  seed: u32,
) {
  play(seed, (plan, ledger) => {
    if ledger.expected.any(it => ledger.models.has(it)) { return }
    queue = fitting_queue(plan)
    are_free = ledger.models.all(model => Agenda(plan, queue, model, none).is_free_to_go())
    expect are_free == (plan.cast_count() == ledger.most_if_the_rest_fit())
  })
}

test "a model is named to call back exactly when one's Fits alone would add the look" (seed: u32) {
  play(seed, (plan, ledger) => {
    for position, look in plan.show.looks {
      if plan.has_wearer(position) { continue }
      hopes = ledger.gone_home.filter(model => {
        ledger.most_after_fits(Pairing { look: look.id, model }) > plan.cast_count()
      })

      match model_to_call_back(Prospects(plan), position) {
        some(model) => expect hopes.has(model.id)
        none => expect hopes.is_empty()
      }
    }
  })
}
