# Reviews

## 2027-01-09, of 1a43c97

I drove the built page in Chromium: groups, a phone's width, two tabs, reloads, double clicks, held keys, keys under a dialog, odd pastes and numbers, a file cut short, full storage, and a call sheet of 50 in print layout. With 120 looks, the slowest answer took 2 seconds. I also played about 200 evenings of the sample through the rules, many with groups, fewer models, less sewing time or models going home, and gave those that ended up to three looks short to a separate solver. On 150 more, joining and parting a look, or changing the timing or the hours and changing them back, always gave as full a cast again.

### Bug: a space that can't be seen makes a second model of the same name

**Input.** Start your own show, and keep its timing.

1. Paste the model `Awa  Diallo,178,83,61,90`, with two spaces in her name. The page shows "Awa Diallo".
2. Paste the looks `Red gown,178,83,61,90` and `Blue suit,178,83,61,90`. Answer No to look 1, and Fits to look 2.
3. Paste a new height under her name as the page shows it: `Awa Diallo,179,83,61,90`.

**Right answer.** There's one Awa Diallo, who is now 179 cm and still ruled out of look 1, or else the page warns of the name. The paste form says "A name that's here already gets the new measurements", and nothing on the page tells these two names apart. SPEC.md says that a rejected pairing never returns, and that no model gets two looks too close together.

**What it did.** It added a second "Awa Diallo" without a word. The card says "Awa Diallo tries look 1", while Verdicts says "Look 1 on Awa Diallo", "ruled out". After Fits, it says "The cast is complete" and "every model has time to change". The dressing board has two cards headed Awa Diallo, out at 0:00 and at 0:20, though she needs 3:50 between them.

A no-break space in place of a plain one does the same, and so it does in a look's name. If she's removed after step 2, and "Awa Diallo" is typed into Add a model, her No doesn't come back either, though README.md promises that.

### For the owner to decide

README.md names or implies each of these. I saw them all, and each could hurt a stylist.

1. **"No fitting is left" can be said of a look that could be cast.** On 24 of the 200 evenings, the solver found a fuller cast: on 2 from the yeses on record, and on the rest if more fittings went well. One evening, with 18 models and 2 hours to sew, stopped at 39 of 40. The page accepted the solver's cast from a file, and said 40 of 40 with the same verdicts. It takes only eight looks, with models A to H and the usual timing. Give looks 1 to 7 a Fits on A to G in turn. Answer No to every other pairing, but for looks 1 to 7 on B to H in turn and look 8 on A, and then answer Fits to those. The page stays at 7 of 8, and doesn't say that its search gave up.
2. **A model is "Free to go" while she's a look's only hope.** Take Ann and Bea, and two looks at the usual timing. Look 1 fits Ann, and look 2 is a No on Bea. Up next lists Ann in look 2, yet she's "Free to go", and Send home asks nothing. Look 1 then fits Bea too, so Ann could be spared for look 2. The page says "No fitting is left for look 2", and names nobody to call back.
3. **Joining a look can uncast another, with no message.** At 60 seconds between looks, 40 on the runway and 80 to change, cast Ann in looks 1 and 3 and Bea in look 2. Join look 2. The form warns only that the cast may be reshuffled, and on that screen just the figure changes, from 3 of 3 to 2 of 3.
4. **A sheet that begins with the looks' numbers ties verdicts to the numbers.** Paste `No., Name, Height…` with Red gown as 1 and Black coat as 2, and the looks are named "1" and "2". Cast both, and paste the sheet with the two swapped. The cast is still "complete", with each model in the garment that she never tried. Any new measurements keep a yes in the same way, even 12 cm more in the bust.
5. **A pasted column headed "Call time" is dropped with no message,** though that's the field's label in her form. The models come in as Here, with no times.
