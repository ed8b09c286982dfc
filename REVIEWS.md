# Reviews

## 2027-01-09, of 1a43c97

I drove the built page in Chromium: groups, a phone's width, two tabs, reloads, double clicks, held keys, keys under a dialog, odd pastes and numbers, a file cut short, full storage, and a call sheet of 50 in print layout. With 120 looks, the slowest answer took 2 seconds. I also played about 200 evenings of the sample through the rules, many with groups, fewer models, less sewing time or models going home, and gave those that ended up to three looks short to a separate solver. On 150 more, joining and parting a look, or changing the timing or the hours and changing them back, always gave as full a cast again.

### Bug: a space that can't be seen makes a second model of the same name

**Input.** Start your own show, and keep its timing.

1. Paste the model `Awa  Diallo,178,83,61,90`, with two spaces in her name. The page shows "Awa Diallo".
2. Paste the looks `Red gown,178,83,61,90` and `Blue suit,178,83,61,90`. Answer No to look 1, and Fits to look 2.
3. Paste a new height under her name as the page shows it: `Awa Diallo,179,83,61,90`.

**Right answer.** There's one Awa Diallo, who is now 179 cm and still ruled out of look 1, or else the page warns of the name. The paste form says "A name that's here already gets the new measurements", and nothing on the page tells these two names apart. SPEC.md says that a rejected pairing never returns, and that no model gets two looks too close together.

**What it did.** It added a second "Awa Diallo" without a word. The card says "Awa Diallo tries look 1", while Verdicts says "Look 1 on Awa Diallo", "ruled out". After Fits, it says "The cast is complete" and "every model has time to change". The dressing board has two cards headed Awa Diallo, out at 0:00 and at 0:20, though she needs 3:50 between them.

A no-break space in place of a plain one does the same, and so it does in a look's name. If she's removed after step 2, and "Awa Diallo" is typed into Add a model, her No doesn't come back either, though README.md promises that.

### For the owner to decide

README.md names or implies each of these. I saw them all, and each could hurt a stylist.

1. **"No fitting is left" can be said of a look that could be cast.** On 24 of the 200 evenings, the solver found a fuller cast: on 2 from the yeses on record, and on the rest if more fittings went well. One evening, with 18 models and 2 hours to sew, stopped at 39 of 40. The page accepted the solver's cast from a file, and said 40 of 40 with the same verdicts. It takes only eight looks, with models A to H and the usual timing. Give looks 1 to 7 a Fits on A to G in turn. Answer No to every other pairing, but for looks 1 to 7 on B to H in turn and look 8 on A, and then answer Fits to those. The page stays at 7 of 8, and doesn't say that its search gave up.
2. **A model is "Free to go" while she's a look's only hope.** Take Ann and Bea, and two looks at the usual timing. Look 1 fits Ann, and look 2 is a No on Bea. Up next lists Ann in look 2, yet she's "Free to go", and Send home asks nothing. Look 1 then fits Bea too, so Ann could be spared for look 2. The page says "No fitting is left for look 2", and names nobody to call back.
3. **Joining a look can uncast another, with no message.** At 60 seconds between looks, 40 on the runway and 80 to change, cast Ann in looks 1 and 3 and Bea in look 2. Join look 2. The form warns only that the cast may be reshuffled, and on that screen just the figure changes, from 3 of 3 to 2 of 3.
4. **A sheet that begins with the looks' numbers ties verdicts to the numbers.** Paste `No., Name, Height…` with Red gown as 1 and Black coat as 2, and the looks are named "1" and "2". Cast both, and paste the sheet with the two swapped. The cast is still "complete", with each model in the garment that she never tried. Any new measurements keep a yes in the same way, even 12 cm more in the bust.
5. **A pasted column headed "Call time" is dropped with no message,** though that's the field's label in her form. The models come in as Here, with no times.

## 2027-01-09, a second look, of 61955d2

The code is as it was, so the findings above stand. I drove the built page in Chromium where that review didn't: the sewing list as the hours run down, with up to 120 looks and 20 tailors; French, German and Italian numbers; other keyboard layouts; double taps and dragging by touch; a processor slowed 20 times; the Back button and a frozen tab; storage that's refused; the Models table's pages; more shapes of spreadsheet; and the board and the sewing list as PDFs from dark mode. I also made about 9,400 random clicks and entries, half of them across two tabs that also opened files. Nothing panicked, and no No was lost. At 530 points along the way, a fresh tab showed the same screen, and the dressing board kept to the changing time and the verdicts.

I found one small bug, and nothing that breaks SPEC.md's three rules.

### Bug: a column headed "Waist to floor" is read as the waist

**Input.** Start your own show, and paste the model `Ann,178,83,61,90`. Paste these looks, with tabs between the cells:

| Name | Height | Bust | Waist to floor | Natural waist | Hips |
|-|-|-|-|-|-|
| Red gown | 178 | 83 | 112 | 61 | 90 |

**Right answer.** The waist is 61, or else the paste is refused, as README.md says it is when "Waist to floor" stands beside "Waist size". Waist to floor is a length.

**What it did.** It took 112 as the waist, with no message. The gown has exactly Ann's measurements, but the card says "51 cm loose" and "Long shot", and the alteration's draft is "Take in the waist 51 cm".

### For the owner to decide

I saw each of these, and each could hurt a stylist. README.md names or implies the first three.

1. **Lowering the hours, as the page says to, can take a half-sewn look from its model.** Take Ann, Bea and one gown, with 5 hours left. It fits Ann with 240 minutes of work. Two hours into that job, set the hours to 3. The job moves to "Not booked", with "no time to sew it", and the card has Bea try the gown. After Fits, "The cast is complete", and Ann's job is "not needed". Cutting the job's minutes to 120 brings it back, but neither the page nor README.md says to do that.
2. **Until someone goes home, the queue spends fittings that can't help.** Take four models and five looks at the usual timing, and always answer Fits. Four fittings cast four looks, which is the most there can be. The page asks for 16 more, and the card says that "a second wearer could make room for look 5", above a warning that five models are needed. With a model sent home after the fourth, it stops after the one that's on the card. With the sample's looks and its first 11 models, the cast reached 35 after 35 fittings, and was still 35 after 130, when I stopped.
3. **A model who's removed by mistake can lose her yeses for good.** Remove asks nothing, and says "Undo brings her back". But after a reload, or a verdict in another tab, Undo is disabled. Pasted again, she has none of her yeses, and the notes on her alterations can't be seen anywhere.
4. **Pasting a new running order keeps the old one, with no message.** With Red gown and Blue suit in the show, paste Blue suit, New cape and Red gown. The order is Red gown, Blue suit, New cape, so the changes are timed for an order that isn't the sheet's. The form says only that a known name gets the new measurements.
