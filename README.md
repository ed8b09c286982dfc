# Does This Look Fit

A fitting queue for the night before a fashion show. It chooses which model tries which look next, so that every look finds a wearer with time to change. It runs in the browser with no server, and keeps your show there.

It's written in Stet, whose pages are experimental. It has only been tried in Chromium.

    stet run --watch    # serves it on port 8080, and needs Node 22.15 or later
    stet prove && stet test --scripts
    stet release        # writes the site to site/dist

## Using it

It opens on a sample show, part way through its fittings. For your own, press **Start your own show**, type or paste the models and the looks, and set the **Timing**.

- **Fitting room.** Answer *Fits*, *Fits with alteration* or *No*, or press F, A or N. The lineup is drawn in pencil, and each look gets its color when it's cast. Pick a look to try it on someone else, or to reserve it for her. Any verdict can be undone. Below the lineup is who's here, and whether she's free to go.
- **Call sheet.** Each model has a line to print, by call time and then by name: where she is, the looks to have on the rail, and those that she's cast in.
- **Dressing board.** Each model has a card to print, with her looks and the time for each change.
- **Sewing list.** Each tailor has her jobs, within the hours left. Tick them off as they're sewn.
- **File** saves the show for another device. A file that has been edited is reshuffled when it's opened, as after any edit, and one that hasn't keeps its cast and its pencils. If the browser's own copy can't be read, it's offered as a download, exactly as it was stored: beside the warning, and under File for as long as the browser keeps it.

The page pencils in a model for every look that it can. It then proposes the fitting on which most of a look's hopes rest, so that the hard looks are settled while there's still room to reshuffle, and stays with that model for her other looks. If a look is stuck, it works out which yeses would make room for it, and asks for the least likely of them first. A fitting for a stuck look, or to make room for one, is only proposed if the search finds a way for it to add to the cast. You can still pick any other from the lineup.

## Names

- **A model or a look is known by how its name reads.** Capitals don't count, any run of spaces of any kind is one space, and characters that show nothing, such as a zero-width space or a soft hyphen, are left out. So "Awa Diallo" is one model however she's spaced, and "AwaDiallo" is another. The name is kept as it was first given.
- **An older save may have twins,** whose names read alike. It opens with both and all their verdicts, and every screen warns of them by name until one is renamed or removed. Until then they're cast as two, a paste goes to the first, and neither's form can be saved under that name.
- **A No on one twin holds for the other,** who isn't asked to try that look. If she already has a yes in it, that counts until the twin with the No is removed. The No then stays listed under the removed name, and holds for that name until it's undone. The same goes for twin looks.

## Pasting a sheet

- **With no headings,** each row has a name, and then the height, bust, waist and hips in centimeters.
- **Names come from the column headed just "Name",** in capitals or not, or else from the first column. Two such columns are refused. So is a name with no letter of any script, such as "3", and a name that comes twice.
- **A measurement is read only under a plain heading:** "Waist", "Waist cm", "Waist, cm", "Waist (cm)" or "Waist in cm", and likewise for Height, Bust and Hips. Failing those, it's read under "Waist size". With none of them, or two that are as good, the paste is refused, and the message says what to head the column. So "Waist to floor", "Natural waist" and "Waist size (cm)" are never read.
- A refused paste changes nothing.

## Looks that go out together

- **Tick "Goes out with the look before" in a look's form to join it.** It goes out at the same moment as the look before it, and the next look that isn't joined follows after the usual seconds between looks. Several in a row make one group. Each look keeps its own number and its own fittings.
- **The Running order** gives every look's time, and links the cards of a group. It and the dressing board say "Out at 1:00, with look 3".
- **The mark belongs to the look.** After a move or a removal, it goes out with whichever look is now before it. On the first look it's kept, and does nothing.
- A new look isn't joined unless its form says so, even one that returns under its name. A replacement is joined if the form was ticked. Pasting never joins or parts a look, and none is joined in the sample or in an older save.
- **Changing time goes by these times.** Each look of a group needs its own model, even if the walk and the change take no time. Joining also brings the later looks forward, so a model may no longer have time for a change that spans the group. The cast is then reshuffled without a question, as after a move. She keeps her yes, which counts again if the looks are parted.
- Under **Timing**, the look that an opening model can be back for allows for the groups. If that's past the end of the show, it's counted as if more looks followed one by one.
- Joining or parting looks changes no verdict, and no look's number. Undo takes it back, and names the look.

## Who's here, and who can go

- **A model is Expected, Here or Gone home.** Change that under Models or in the Fitting room. A newcomer is Here, or Expected if she comes with a call time. "She's not here" makes her Expected, as is one who was away in an older save. The clock changes nothing.
- **Call times** are optional. Type one in her form, or paste a column headed "Call", as 19:30, 19h30 or 19h, from 0:00 to 23:59. A blank cell clears the time, and a paste without the column keeps it. Pasting never changes where a known model is. Times before 6:00 sort after midnight.
- **The queue stays with her.** While the model of the latest verdict is Here, the looks that are penciled in for her go first, in the usual order. Over twelve simulated evenings of the sample, with everyone here, that takes 606 fittings with 288 changes of model. Without it, they take 605 fittings with 583 changes. So an evening has about 50 fittings either way, and 24 changes in place of 49, and as many looks are cast.
- **It waits for her.** A look that's penciled in for an Expected model with a call time isn't offered to a stand-in who's a long shot. With nothing to try, the page says who's expected, soonest first.
- **She's free to go** if she has no penciled looks, isn't on the card, and the queue has no fitting for her in a look with no wearer, or to make room for one. Otherwise, Who's here lists those looks, and sending her home asks first, and offers them to try now.
- **Once she has gone home,** she still walks, and her yeses count as before. Nothing is penciled in for her, she's asked to try nothing, and no fitting is proposed that only helps if she tries something. A look that's reserved for her and untried has no wearer.
- **For a look with no wearer, the page names a model to call back:** one who has gone home, may wear it, hasn't tried it and has no cast look too close. Failing that, it's one whose Fits alone would add the look to the cast, as far as the search can tell, as when another has a yes in the look that's in her way. The likeliest fit wins, and then the first by name.
- Changing where a model is, or her call time, changes no verdict, and never lowers the number of looks cast.

## The rules, and what's proved

Each rule in the next four lists is proved, except where it says otherwise. [Where the proofs stop](#where-the-proofs-stop) has the gaps that they share.

### Who wears what

These hold of every cast that the page works out, including one from a file (site/src/rules/plan.stet).

- **A model is never given two looks closer together than the changing time allows,** whether they're cast or only penciled in. The time runs from when she leaves the runway until her next look goes out, allowing for groups.
- **No model is given two looks that go out together,** even if changing takes no time.
- **A rejected pairing is neither cast nor penciled in,** under any names that match its own. The one exception is a twin's own yes, as [Names](#names) says.
- **A look is cast only on a model who has a yes on record in it.** That yes may be from before the measurements were changed.
- **No look is penciled in for a model who has gone home.**
- A wearer is one of the show's models, and no look has two.
- A look that's ticked off as sewn for one of the show's models goes to nobody else.
- A reserved look goes to no other model, unless it has been sewn for that other model.
- Each alteration that the cast needs is booked with one tailor, and ends within the hours left. No tailor has two jobs at once.

### Fittings and times

The claims are in rules/queue.stet, attendance.stet, show.stet and cues.stet.

- **The queue only proposes a model who's Here.** It never proposes a pairing that has a verdict or a No under its names, or a look that's reserved or sewn for someone else. The card keeps to the same rules when you pick a fitting yourself or it stays up through an edit, but that's only tested.
- If a look is penciled in for a model who's expected at a call time, no stand-in for her is a long shot.
- A model who's Here is free to go exactly when she has no penciled look, isn't on the card, and has no fitting in the queue that's in a look with no wearer, or to make room for one. The queue has about one fitting for each such look, so it may need her after another's No.
- A model who's named to call back has gone home, may wear the look and hasn't tried it. If any such model has no cast look too close, the likeliest fit of those is named. Who's named otherwise is only tested.
- The call sheet has every model once, by call time, with those who have none last. Breaking ties by name, here and in calling back, is only tested.
- **The first look goes out at 0:00, a joined look with the one before it, and any other the usual seconds after that one.** So the looks of a group have the same time.
- "Out at 1:00, with look 3" names exactly the other looks that have that time.

### Changing a show

An edit is any change but giving a verdict, undoing one, or replacing the whole show. The claims are in rules/show.stet, edits.stet and planner.stet.

- **No edit makes up a yes or takes back a no.**
- **No edit passes a verdict to another name, unless you call it a correction.** A correction keeps every verdict.
- **A no stays on record under its two names,** even when its model or its look is removed. Only a correction changes those names.
- **A model or a look that returns under its name gets its noes back.** The proof takes for granted that no two share a name, and that everyone in the show has her noes already. Where an older save breaks that, a No still holds by its names. That the forms and pasting keep names apart is only tested.
- **Changing where a model is changes no verdict, and never lowers the number of looks cast.** Nor does a new call time, saved under the same name or pasted for known models. The count is checked on every reshuffle, and the earlier cast is kept if the new one is smaller.
- No other edit, such as a paste, changes where a known model is.
- **Joining or parting a look changes no verdict, and no look's number,** if its form is saved under the same name. A new name is a correction or a replacement, as usual.
- A paste, a move or a removal never joins or parts a look, and a pasted newcomer isn't joined. Only a look's form can do that.
- Giving a verdict changes no other, and can't overwrite one. Undoing one takes back no other no.
- **A newcomer never inherits a yes,** since each model and each look has an id that's never given to another. Its name and measurements only change when it's edited or pasted again.
- **While a look is sewn for a model, nobody else gets a new yes in it or has it ticked off.** If she's removed or her verdict is undone, the others lose their yeses in it.
- A look is only reserved for one of the show's models. The reservation lasts until it's changed, or its model or its look is removed.

### The page's controls

app.stet lists which parts of the page may do what, and that binds code that's added later too. These claims, and those in evening.stet, rest on Stet's model of a page, which is experimental.

- **Only the stylist's answer puts a verdict on record:** the buttons and the alteration form on the fitting's card, or the F and N keys. Fits and No go to the pairing that's on the card. The sample comes with verdicts of its own.
- **Only these can take back a no:** that verdict's own Undo button, the Undo and Redo arrows and their keys, and starting or opening another show.
- A keyboard shortcut only acts when its own key is pressed.
- Apart from those, only an edit changes the saved show.

### Where the proofs stop

- **The rules are about the models and looks as they were entered.** The claims compare names by the same key as the code does, and it's only tested that the key leaves out what can't be seen. Any other difference makes a second model or look, with none of the first one's verdicts. That includes a letter of another script that looks the same.
- **It isn't proved that every look that could be cast is.** The search is limited, so "No fitting is left" means that it found none.
- That an edit does what you asked is only tested. So is that it keeps the yeses on record, where no rule above says so.
- The Undo and Redo arrows, a file and another tab's save each replace the whole show, so the rules under "Changing a show" don't cover them. They're only tested.
- A file's verdicts are taken on trust. It's refused if its ids clash or were never given out, or if it reserves a look for anyone outside its models.
- No claim says what's drawn on a screen, or that a button does what its label says. So it's only tested that the Running order and the dressing board print the same times.
- No claim says that a change starts from the show that's open, or that the reshuffled cast is the one that's saved.
- The claims about controls name parts of the page, and not single buttons. A new button inside one of those parts could give or undo a verdict.
- These are only tested too: the questions about a new name and before sending a model home, the warning about twins, how pasted rows, headings and call times are read, that an opened file is reshuffled, and what Undo and Redo say.
- The proofs are about the Stet code, and not the JavaScript that's made from it.

## What's only tested

An empty plan and an empty queue would keep those rules, so that they're good ones is only tested.

- Random evenings of up to six looks, four models and three tailors are played beside a plain ledger (rules/edits.tests). They have extra changing time, looks that are joined and parted, reservations, sewn looks, undone verdicts, moved looks, new names, names that differ in what can't be seen, twins, call times, models who come and go home, and models and looks that are removed and return. After each step, the search fills as many looks as trying every assignment does. With nobody expected, the queue only runs out when no answers from those who are here could cast another look. Whoever is away, it doesn't run out while an idle model could try an uncast look, though these evenings have no long shots to hold back. It begins with the last model's penciled looks, and every fitting in it could add to the cast, without those who have gone home. With nobody expected, everyone is free to go exactly when no answers could cast another look. A model is named to call back exactly when the Fits of one who has gone home would add that look by itself. In a larger show, even one of eight looks, the search can miss a fuller cast, the fittings that would lead to one, or a model to call back.
- Over twelve simulated evenings of the sample, the queue's order takes fewer fittings in all than going down the running order does. Six more have the models come in threes and go home, and end with no look left in pencil. With just 11 of its models, the queue runs out within 45 fittings.
- Drawn sheets, with their columns in any order, are read from the right ones or refused. Each step of a random evening is also made in a file, which has to open as the page would have left it.
- All the rules' tests run natively, and again as JavaScript (site/test/rules-as-javascript.sh).
- Page tests take each kind of step by its controls, and compare what's saved and the lineup with the natively run rules (evening.tests). They also check the card after each step, through reloads and in a second tab, and what Undo and Redo say of it. Others read back the figures, the Running order's times, the board, the call sheet and the sewing list, and try joining looks, sending home, calling back, printing, a phone's tabs, renaming, pasting, the keys, files, saves that can't be read, and a second tab that saves while a form is open.
- The two figures under Timing, for when an opening model can be back and how many models are needed, are only tested. The second is a least number, and a show may need more.

How likely a fit is, and how long an alteration takes, are rules of thumb (rules/tape.stet). They haven't been checked against real fittings.

## Choices where the brief is silent

- The hours left don't count down by themselves, so the cast never changes while nobody is looking. Lower them as the night goes on.
- A look whose alteration can't be finished in time isn't cast. Its verdict is kept, in case time is found.
- Once a look is sewn for a model, nobody else is given it, and it can't be ticked off for anyone else. If she's removed or her verdict is undone, anyone else who had a yes in it has to try it again, and that fitting no longer counts as used.
- Taking a tick back says that the look wasn't sewn after all, so the others' verdicts stand.
- A look that an older version saved with two ticks goes to neither model, until one is taken back.
- Sewing outranks a reservation, since the look now has that model's shape.
- Running out of fittings brings a warning, and doesn't stop you.
- Verdicts outlast new measurements. If a model or a look has any verdict, a change to its name, even of a capital letter, asks whether that's a correction or a replacement. A correction keeps everything. A replacement removes the old one and adds the new in one step of Undo, and a look keeps its place in the running order.
- A model or a look that returns under its name, matched as pasting matches names, gets its noes back. Meanwhile they're listed by name, and can be undone. Yeses and reservations don't return, and the fittings that gave those yeses stay used. Names that an older version's save has lost stay lost.
- A correction can't take the name of one who was removed with noes, unless it only respells the name that it had. Giving that name to one who has no verdicts asks nothing, and is a replacement.
- Once the card has shown a fitting, it stays through every edit, a reload and another tab's save. It goes when it's answered, you pick another, it can't be tried any more, or the cast is completed. Undoing, redoing and opening a show ask the queue afresh.
- Each tab keeps its own card, and a new tab starts with the one that was shown last. Another tab's Undo counts as a save, and a show that it opens calls the fitting off.
- A look that's penciled in for a model who's expected waits for her while there's anything else to try. Then it's offered to those who are here, may wear it, haven't tried it and have no cast look too close to it, with the likeliest fit first. One that's reserved or sewn for her still waits.
- The latest verdict is the last that's still on record, so undoing it goes back to the model before. The queue stays with her even for a penciled look that's a long shot.
- Sending home a model who's Expected also asks, if she has penciled looks, but she can't try them until she's Here. The question goes if another tab changes her.
- A model who's called back keeps her call time. Giving a known model a time, or clearing it, doesn't move her. A replacement is a newcomer, so she's Expected if the form has a time.
- Only a column headed just "Call", in capitals or not, has call times. Two such columns are refused, and a sheet of looks ignores it.
- The sample's models have call times and have all come, so that its evening can be played to the end.
- Undo and Redo say what they changed, in a message that shows on every screen. It names the look and the model of each verdict or tick.
- If an older version stored a show with a look reserved for someone outside it, that show opens with the reservation lifted. It's then reshuffled, and so is one that was stored with a wearer whom the rules don't allow.
- A file has a checksum, by which the page knows that it's untouched. One from an older version has none, so it's always reshuffled. That never casts fewer looks, but where the search had run out of steps, it may move a few.
- An open form starts over if another tab changes what it shows.
- A pasted sheet's first row is taken for headings if it has one that begins with each measurement, or has words and no figures in its second to fifth cells. Headings are matched as names are.
- A second answer within 0.6 seconds is ignored, so that a double click can't pass a look untried.

## Known limits

- A job can't be marked as begun, so lowering the hours may unbook it. Cutting its minutes brings it back.
- Joining looks doesn't say which ones it took out of the cast.
- A removed model's yeses only return by Undo, which a reload or another tab's save ends.
- Pasting never reorders the looks that are there.
- A column headed "Call time" is ignored, with no message.
- The search may miss a cast that needs many looks moved, even if every yes is on record.
- A removed twin's No stays under the old name if the other is then renamed.

## The code

In site/src, rules/ has the types, the search and the queue, with no vars or views. evening.stet has the saved state, and views/ draws it. To give the stylist a new way to change a show, add a case to `Edit`.

In Stet 56, a page's JavaScript gets `verdict == some(:no)` wrong, and the same goes for `:fits` and `!=`. In code that runs, write `verdict is some(:no)`.

The tables, dragging, tabs, dialogs, toasts, tooltips, shortcuts and undo history are Stet's own parts. Two that might fit were left out. The data table's `grid` edits cells in place, but models and looks share one form here, which also keeps their names apart. File opens a dialog and not a menu, since it has to explain itself and report a bad file.
