# Does This Look Fit

This page is for a stylist on the night before a fashion show. It chooses which model tries which outfit, or *look*, next, so that every look finds a wearer with time to change. It runs in the browser with no server, and keeps your show there.

It's written in Stet, whose pages are experimental, and it has only been tried in Chromium.

    stet run --watch    # serves it on port 8080, and needs Node 22.15 or later
    stet prove && stet test --scripts
    stet release        # writes the site to site/dist

## Running an evening

The page proposes one fitting at a time on **the card**, such as "Ann tries look 1". Your answer is a **verdict**: Fits, Fits with alteration or No. The first two are a yes.

A look is **cast** when it's given to a model who has a yes in it. Until then, the page guesses from the measurements, and the look is only **penciled in** for a model. A poor guess is a **long shot**. A look that's neither cast nor penciled in has **no wearer**. After each verdict or edit, the page **reshuffles** who wears what. The **lineup** shows the result, and the **queue** has the fittings to come.

### An example

1. The page opens on a sample show, part way through its fittings. Press "Start your own show".
2. Under Timing, set "Seconds between looks" to 120, and save.
3. Under Models, press "Paste from a spreadsheet", and add these rows. Each has a name, and then the height, bust, waist and hips in centimeters.

   ```
   Ann,178,83,61,90
   Bea,180,85,63,92
   Cleo,181,86,64,93
   ```

4. Under Running order, paste the looks, with the measurements that they were cut for.

   ```
   Red gown,178,83,61,90
   Blue suit,180,85,63,92
   Green dress,178,83,61,90
   ```

5. Go to the Fitting room. The lineup reads "Ann?", "Bea?" and "Ann?", where a question mark means penciled in. Answer four fittings.

   | The card says | You answer | The lineup then reads |
   |-|-|-|
   | Ann tries look 1 | Fits | Ann, Bea?, Ann? |
   | Ann tries look 3 | Fits | Ann, Bea?, Ann |
   | Bea tries look 2 | No | Ann, Cleo?, Ann |
   | Cleo tries look 2 | Fits with alteration. Type "Take in the waist", and save it. | Ann, Cleo, Ann |

6. The page says "The cast is complete." Press "See the dressing board".

   ```
   Ann                                    Cleo
   1. Red gown                            2. Blue suit
   Out at 0:00                            Out at 2:00
   Quick change: has 3:10, needs 3:00     To sew: Take in the waist
   3. Green dress
   Out at 4:00

   Not walking: Bea.
   ```

### The screens

- In the **Fitting room**, you can also answer with the keys F, A and N, and undo any verdict. A look gets its color when it's cast. Pick one in the lineup to try it on someone else, or to reserve it for her.
- The **Call sheet** prints a line for each model, with where she is, the looks to have on the rail, and those that she's cast in.
- The **Dressing board** prints each model's looks, and the time for each change.
- The **Sewing list** has each tailor's jobs. Tick them off as they're sewn.
- **File** saves the show for another device.

## What's proved, and what's only tested

These three rules are proved of every cast that the page works out, including one from a file.

- **A model is never given two looks closer together than the changing time allows,** whether they're cast or penciled in. The time runs from when she leaves the runway until her next look goes out. Nor is she given two that go out together, even if changing takes no time.
- **A rejected pairing is neither cast nor penciled in,** under any names that match its own. [Older saves](#older-saves) has the one exception.
- **A look is cast only on a model who has a yes on record in it.** That yes may be from before the measurements were changed.

Below, each list headed "It's proved that" is proved too, and the rest is only tested. The proofs have these gaps:

- An empty cast and an empty queue would keep the three rules, so it's only tested that they're good ones.
- The proofs are about the models and looks as they were entered, and compare names as the code does. A file's verdicts are taken on trust.
- It's only tested that an edit does what you asked, and that it keeps the yeses where no proved rule says so. The rules about edits don't cover Undo, Redo, a file or another tab's save, which each replace the whole show.
- No proof says what a screen draws, that a button does what its label says, that a change starts from the open show, or that the reshuffled cast is the one that's saved.
- The rules about controls rest on Stet's experimental model of a page. They bind code that's added later, but name whole parts of the page, so a new button inside such a part could give or undo a verdict.
- The proofs are about the Stet code, and not the JavaScript that's made from it. So the rules' tests run both natively and as JavaScript.

The tests are of four kinds.

- **Random evenings** of up to six looks, four models and three tailors take every kind of step beside a plain ledger, which tries every assignment. The search has to fill as many looks as the ledger does, and every proposed fitting has to be able to add to the cast. The queue mustn't run out while an idle model could try an uncast look, though these evenings have no long shots. With nobody expected, it runs out, and everyone is free to go, exactly when no answers could cast another look. A model is named to call back exactly when the Fits of one who has gone home would add the look.
- **Simulated evenings** play the sample to its end. Over twelve, the queue takes fewer fittings than going down the running order does. Six more have the models come in threes and go home, and leave no look in pencil. With just 11 models, the queue runs out within 45 fittings.
- **Random sheets,** with their columns in any order, are read from the right ones or refused.
- **Page tests** take each kind of step by its controls and in a file, and compare the page with the rules, through reloads and in a second tab. Others read back each screen, and play the example above.

How likely a fit is, and how long an alteration takes, are rules of thumb. They haven't been checked against real fittings.

## The rules

An *edit* is any change but giving a verdict, undoing one, or replacing the whole show.

### Pasting a sheet

- A known name gets the new measurements. A refused paste changes nothing.
- The first row is taken for headings if it has one that begins with each measurement, or has words and no figures in its second to fifth cells. Headings are matched as names are. Without them, the columns are as in the example.
- Names come from the column headed just "Name", or else from the first. Two such columns are refused. So is a name that comes twice, or has no letter of any script, such as "3".
- A measurement is read under "Waist", "Waist cm", "Waist, cm", "Waist (cm)" or "Waist in cm", or failing those under "Waist size", and likewise for Height, Bust and Hips. With none, or two that are as good, the paste is refused, and the message says what to head the column. So "Waist to floor", "Natural waist" and "Waist size (cm)" are never read.
- Call times come only from a column headed just "Call". Two are refused, and a sheet of looks ignores it. A blank cell clears the time, and a paste without the column keeps it.

### The queue and the card

- The page pencils in a model for every look that it can. It proposes the fitting on which most of a look's hopes rest, so that the hard looks are settled while there's room to reshuffle.
- While the model of the latest verdict is Here, her penciled looks go first, in their usual order, even if they're long shots. Undoing that verdict goes back to the model before. Over the twelve simulated evenings, this takes 606 fittings and 288 changes of model, in place of 605 and 583, and casts as many looks.
- For a look with no wearer, the page works out which yeses would make room, and asks for the least likely first. It only proposes such a fitting if the search finds a way for it to add to the cast. You can still pick any other from the lineup.
- Once the card has shown a fitting, it stays through every edit, a reload and another tab's save. It goes when it's answered, you pick another, it can't be tried any more, or the cast is completed. Undoing, redoing and opening a show ask the queue afresh.
- A second answer within 0.6 seconds is ignored, so that a double click can't pass a look untried.
- Running out of fittings brings a warning, and doesn't stop you.

It's proved that:

- A wearer is one of the show's models, and no look has two.
- The queue only proposes a model who's Here. It never proposes a pairing that has a verdict or a No under its names, or a look that's reserved or sewn for someone else. It's only tested that the card keeps to this when you pick a fitting, or it stays up through an edit.

### Verdicts and Undo

Undo and Redo say what they changed, in a message that shows on every screen. It names the look and the model of each verdict or tick.

It's proved that:

- Only your answer puts a verdict on record, by the card's buttons, its alteration form, or the F and N keys. Fits and No go to the pairing on the card. The sample comes with verdicts of its own.
- A No is only taken back by its own Undo button, by the Undo and Redo arrows and their keys, or by starting or opening another show.
- Apart from those, only an edit changes the saved show, and no edit makes up a yes or takes back a No.
- Giving a verdict changes no other, and can't overwrite one. Undoing one takes back no other No.
- A keyboard shortcut only acts when its own key is pressed.

### Alterations and reservations

- The hours left don't count down by themselves, so the cast never changes while nobody is looking. Lower them as the night goes on.
- A look whose alteration can't be finished in time isn't cast. Its verdict is kept, in case time is found.
- Taking a tick back says that the look wasn't sewn after all, so the others' verdicts stand. If they lose a yes to a sewn look, as below, that fitting no longer counts as used.

It's proved that:

- Each alteration that the cast needs is booked with one tailor, and ends within the hours left. No tailor has two jobs at once.
- While a look is ticked off as sewn for one of the show's models, nobody else is given it, gets a new yes in it or has it ticked off. If she's removed or her verdict is undone, the others lose their yeses in it.
- A reserved look goes to no other model, unless it has been sewn for that other, whose shape it now has.
- A look is only reserved for one of the show's models. That lasts until it's changed, or its model or its look is removed.

### Timing, and looks that go out together

- Tick "Goes out with the look before" in a look's form to *join* it. Several in a row make a group, in which each look keeps its own number and fittings. The Running order links them, and it and the dressing board print the same times.
- The mark belongs to the look. After a move or a removal, it goes out with whichever look is now before it. On the first look, the mark is kept and does nothing.
- A new look is only joined if its form says so, even if it returns under its name or replaces another. None is joined in the sample.
- Joining brings the later looks forward. If a model then has no time for a change, the cast is reshuffled without a question, as after a move. She keeps her yes, which counts again if the looks are parted. Undo takes back a joining or a parting, and names the look.
- Timing gives the look that an opening model can be back for, allowing for groups. Past the end of the show, it counts as if more looks followed one by one. It also gives the least number of models, though a show may need more.

It's proved that:

- The first look goes out at 0:00, a joined look with the one before it, and any other the usual seconds after that one. "Out at 1:00, with look 3" names exactly the other looks that have that time.
- Only a look's form joins or parts it, and never a paste, a move or a removal. If the form is saved under the same name, that changes no verdict and no look's number.

### Who's here, and who can go home

- A model is Expected, Here or Gone home, which you set under Models or in the Fitting room. The clock changes nothing. "She's not here" makes her Expected.
- A call time is optional. Write it as 19:30, 19h30 or 19h, from 0:00 to 23:59. Times before 6:00 sort after midnight.
- A newcomer, including a replacement, is Here, or Expected if she comes with a call time. The sample's models have call times, and have all come.
- A look that's penciled in for an Expected model waits for her while there's anything else to try. Then, unless it's reserved or sewn for her, it's offered to stand-ins, with the likeliest fit first. They must be Here, be allowed to wear it, not have tried it, and have no cast look too close. With nothing to try, the page says who's expected, soonest first.
- If a model isn't free to go, "Who's here" lists the looks that keep her, and sending her home asks first and offers them to try now. It also asks about an Expected model with penciled looks, who can't try them until she's Here. The question goes if another tab changes her.
- A model who has gone home still walks, and her yeses count. No fitting is proposed that only helps if she tries something, and a look that's reserved for her and untried has no wearer.
- For a look with no wearer, the page names a model to call back. It prefers one with no cast look too close. Failing that, it names one whose Fits alone would add the look to the cast, as when another has a yes in the look that's in her way. The likeliest fit wins. She keeps her call time.
- Ties in calling back, and on the call sheet, go by name.

It's proved that:

- A model who's Here is free to go exactly when she has no penciled look, isn't on the card, and has no fitting in the queue that's in a look with no wearer or makes room for one. The queue has about one fitting for each such look, so it may need her after another's No.
- No look is penciled in for a model who has gone home.
- A model who's named to call back has gone home, may wear the look and hasn't tried it. If any such model has no cast look too close, the likeliest fit of those is named.
- If a look is penciled in for a model who's expected at a call time, no stand-in for her is a long shot.
- The call sheet has every model once, by call time, with those who have none last.
- Changing where a model is changes no verdict, and never lowers the number of looks cast. Nor does a new call time, saved under the same name or pasted for known models. The count is checked on every reshuffle, and the earlier cast is kept if the new one is smaller.
- No other edit, such as a paste or a new call time, changes where a known model is.

### Names, renaming and removing

- A model or a look is known by how its name reads, though the name is kept as it was first given. Capitals don't count, any run of spaces of any kind is one space, and characters that show nothing, such as a soft hyphen, are left out. Any other difference makes a second model or look, with none of the first one's verdicts. That goes for "AwaDiallo" beside "Awa Diallo", and for a letter of another script that looks the same.
- The forms and pasting never let two share a name.
- Verdicts outlast new measurements. If a model or a look has any, changing its name, even by a capital, asks whether that's a correction or a replacement. A correction keeps everything. A replacement removes the old one and adds the new in one step of Undo, and a look keeps its place.
- The noes of one who was removed are listed by name, and can be undone. If she returns, her yeses and reservations don't, and the fittings that gave those yeses stay used.
- A correction can't take the name of one who was removed with noes, unless it only respells the name that it had. Giving that name to one who has no verdicts asks nothing, and is a replacement.

It's proved that:

- A correction keeps every verdict, and no other edit passes one to another name. Short of a correction, a No stays on record under its two names, even when its model or its look is removed.
- A model or a look that returns under its name gets its noes back. The proof takes for granted that no two share a name, and that everyone in the show has her noes already.
- A newcomer never inherits a yes, since each model and each look has an id that's never given to another. Its name and measurements only change when it's edited or pasted again.

### Files and tabs

- A file has a checksum. If it's untouched, it keeps its cast and its pencils, and otherwise it's reshuffled when it's opened, as after any edit.
- A file is refused if its ids clash or were never given out, or if it reserves a look for anyone outside its models.
- If the browser's own copy can't be read, it's offered as a download, exactly as it was stored. The offer is beside the warning, and under File for as long as the browser keeps it.
- Each tab keeps its own card, and a new tab starts with the one that was shown last. Another tab's Undo counts as a save, and a show that it opens calls the fitting off.
- An open form starts over if another tab changes what it shows.

## Known limits

- A job can't be marked as begun, so lowering the hours may unbook it. Cutting its minutes brings it back.
- Joining looks doesn't say which ones it took out of the cast.
- A removed model's yeses only return by Undo, which a reload or another tab's save ends.
- Pasting never reorders the looks that are there.
- A column headed "Call time" is ignored, with no message.
- The search may miss a cast that needs many looks moved, even if every yes is on record. With as few as eight looks, it can also miss the fittings that would lead to one, or a model to call back. So "No fitting is left" only means that it found none.
- A removed [twin's](#older-saves) No stays under the old name if the other is then renamed.

## The code

The code is in site/src, and each file's first line says what it's for. rules/ has no vars or views, evening.stet has the open show, and views/ draws it. To give the stylist a new way to change a show, add a case to `Edit`, and teach it to the random evenings in rules/steps.tests and rules/ledger.tests.

The claims about every cast are in rules/plan.stet, those about edits in rules/show.stet and edits.stet, and those about controls in app.stet. The spec functions and the ledger are kept apart from the code that they check, so that one slip can't change both.

In Stet 56, a page's JavaScript gets `verdict == some(:no)` wrong, and the same goes for `:fits` and `!=`. In code that runs, write `verdict is some(:no)`.

The tables, dragging, tabs, dialogs, toasts, tooltips, shortcuts and undo history are Stet's own parts. Two that might fit were left out. The data table's `grid` edits cells in place, but models and looks share one form here, which also keeps their names apart. File opens a dialog and not a menu, since it has to explain itself and report a bad file.

## Older saves

A show that an older version saved still opens.

- A model who was away is Expected, and no look is joined. Names that the save has lost stay lost.
- A look that was ticked off for two models goes to neither, until one tick is taken back.
- If the browser stored a look reserved for someone outside the show, the reservation is lifted and the show is reshuffled. So is one that was stored with a wearer whom the rules don't allow.
- A file with no checksum is always reshuffled. That never casts fewer looks, but where the search had run out of steps, it may move a few.
- A save may have *twins*, which are two models or two looks whose names read alike. It opens with both and all their verdicts, and every screen warns of them by name until one is renamed or removed. Until then they're cast as two, a paste goes to the first, and neither's form can be saved under that name.
- A No on one twin holds for the other, who isn't asked to try that look. That much is proved. If she already has her own yes in it, it counts until the twin with the No is removed. The No then stays under the removed name, and holds for that name until it's undone. The same goes for twin looks.
