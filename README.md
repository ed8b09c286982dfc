# Does This Look Fit

A fitting queue for the night before a fashion show. It chooses which model tries which look next, so that every look finds a wearer with time to change. It runs in the browser with no server, and keeps your show there.

It's written in Stet, whose pages are experimental. It has only been tried in Chromium.

    stet run --watch    # serves it on port 8080, and needs Node 22.15 or later
    stet prove && stet test
    stet release        # writes the site to site/dist

## Using it

It opens on a sample show, part way through its fittings. For your own, press **Start your own show**, type or paste the models and the looks, and set the **Timing**.

- **Fitting room.** Answer *Fits*, *Fits with alteration* or *No*, or press F, A or N. The lineup is drawn in pencil, and each look gets its color when it's cast. Pick a look to try it on someone else, or to reserve it for her. Any verdict can be undone.
- **Dressing board.** Each model has a card to print, with her looks and the time for each change.
- **Sewing list.** Each tailor has her jobs, within the hours left. Tick them off as they're sewn.
- **File** saves the show for another device.

The page pencils in a model for every look that it can. It then proposes the fitting on which most of a look's hopes rest, so that the hard looks are settled while there's still room to reshuffle. If a look is stuck, it proposes a fitting that could make room for it.

## The rules, and what's proved

The page takes every assignment from a `Plan` (site/src/rules/plan.stet). These are proved of every Plan, including one that's read from a file:

- **A model is never given two looks closer together than the changing time allows,** whether they're cast or only penciled in. The time runs from when she leaves the runway until her next look goes out.
- **A rejected pairing is neither cast nor penciled in.** It's also proved that the queue never proposes a pairing that has a verdict, and that no edit to a show takes back a no, except undoing that verdict. The Undo arrow and opening a file replace the whole show, verdicts and all, and are only tested.
- **A look is cast only on a model who has tried it,** and got a yes.
- Each alteration that the cast needs is booked with one tailor, and ends within the hours left. No tailor has two jobs at once, and no look has two wearers.

## What's only tested

An empty plan would keep those rules, so that the plan is a good one is only tested.

- On random shows of six looks and three models, the search fills as many looks as trying every assignment does. Its steps are limited, so on a large, tight show it may miss a fuller cast.
- Over twelve simulated evenings of the sample, the queue's order takes fewer fittings in all than going down the running order does.
- Page tests read back the lineup, the figures, the board and the sewing list, and try the forms, the keys, files and a second tab.

How likely a fit is, and how long an alteration takes, are rules of thumb (rules/tape.stet). They haven't been checked against real fittings.

## Choices where the brief is silent

- The hours left don't count down by themselves, so the cast never changes while nobody is looking. Lower them as the night goes on.
- A look whose alteration can't be finished in time isn't cast. Its verdict is kept, in case time is found.
- Once a look is sewn for a model, nobody else is given it. If she's removed, anyone else who had a yes in it has to try it again.
- Running out of fittings brings a warning, and doesn't stop you.
- Verdicts outlast new names and measurements. A model or a look that's removed and typed in again is a new one, with no verdicts.
- A second answer within 0.6 seconds is ignored, so that a double click can't pass a look untried.

## The code

In site/src, rules/ has the types, the search and the queue, with no vars or views. evening.stet has the saved state, and views/ draws it.

The tables, dragging, tabs, dialogs, toasts, tooltips, shortcuts and undo history are Stet's own parts. Two that might fit were left out. The data table's `grid` edits cells in place, but models and looks share one form here, which also keeps their names apart. File opens a dialog and not a menu, since it has to explain itself and report a bad file.
