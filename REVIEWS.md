# Reviews

## 2027-01-08, at 034b9ac

One bug was found, and it needs two tabs. None was found in "Cull the weak", or in the spec's four rules. "The seven" below is the trial in TICKET.md, with 3 places.

### The bug: Settings undoes another tab's places and weights, without a word

**Input.** Load the seven, and open the page in two tabs. Open Settings in the first. In the second, set the places to 6 and the weight of sweetness to 5, and save. Then press Save in the first, with or without changing another weight.

**The right answer.** The 6 places and the weight of 5 stay, or the first tab says that another got there first and does nothing. README.md says "A tab never changes a selection or a plan that it hasn't shown", and counts other weights as a change to the plan.

**What it did.** Both tabs went back to 3 places and a weight of 1, and the scores changed with them. Neither showed a notice, and Undo doesn't cover settings.

The weights are also lost if Settings is opened afterward, in a tab that missed the change. That was seen in the simulated browser, with `is_heard: false`: the other tab set sweetness to 5, this one saved just 8 places, and the weight was 1 again, with no notice.

### For the owner to decide

Each was seen, and each is a gap that README.md or a claim leaves open. The likeliest to hurt comes first.

1. **Yields in kilograms pass if all are 0.5 or more.** Under a plain `yield` title, 1.40, 0.55 and a standard's 0.90 are each read as 1 g. Both seedlings then lead by ±0 g, and score the same. Should a yield that small be refused too?
2. **A ditto mark is a founding variety.** With A1 as Aka × Beni and A2 as 〃 × 〃, the plan suggests A1 × A2 at 0.0000, though they're full siblings at 0.25. The only sign is a 〃 among the founders that the dialog names. Excel's `#REF!` becomes a founder too.
3. **The plan can be short when a full one exists.** Keep C1 (Cho × Dai) and G1 (Eve × Fuji), with the best scores, and the siblings A1 and A2. With 2 crosses wanted and 1 per parent, it gives just C1 × G1, and "1 of the 2 crosses wanted". Strike that out, and it gives two, both at 0.0000. Should it look for a full plan?
4. **A change in another tab ends Undo, even if it changes no verdict.** Cull the weak, then pin a cross or reorder the queue in a second tab. Undo is disabled, so the seedlings can only be put back one by one. README.md says that Ctrl+Z works until a reload.
5. **A corrected sheet under another name is averaged with the old one.** With `a.csv` giving A1 12.0 °Bx, and `a (1).csv` the same but for 10.0, its card shows 11.0. Nothing says that the other rows all came twice.
6. **A lead is taken between averages that are already rounded.** Readings of 10.0 and 10.1, against a standard's 10.1, 10.1 and 10.2, show ±0.0 °Bx for a true −0.08. "Cull the weak" goes by the card, as the ticket asks.
7. **A save that can't be read is announced only until the next verdict.** One press of K on the sample takes the notice away. The damaged text is kept in the browser's storage, but the page doesn't offer it.

Correcting every parent of a founder's line still ends it with no warning, as the owner has already decided.

### What was tried

The built site was driven in Chromium, by mouse, keyboard and emulated touch. No real phone was used.

- **The proved rules,** against a separate model in exact fractions: 270 random steps of verdicts, undo, redo and "Cull the weak", on three shuffled trials with gaps, selfing and inbreeding. The weak lists, the places, 14 founder warnings and the downloaded kinships all agreed.
- **Typing:** 30 leasts, and odd places and caps.
- **Doing it twice:** a held Enter, and double clicks and taps, even where "Cull anyway" comes up under the finger.
- **Sheets:** 29 odd ones, including Shift JIS, other line ends, stray quotes, a file cut short, a file pasted twice and a plant that's its own ancestor.
- **Saved work:** reloading, carrying over, next season's parentage, two tabs, a full storage and a damaged save.
- **Size:** with 10,000 seedlings and 1,200 ancestors, a verdict took 0.4 s, culling 4,723 took 2 s, and loading again to carry over took 6 s. A keep list of 60 was looked at in its layout for print.

## 2027-01-08, a second look, at b0b6f92

This looked where the review above didn't, and found two bugs. The code hasn't changed since that review, so its bug and its questions still stand.

### Bug 1: two seedlings become one if a name has a circled digit

**Input.** Load this sheet.

    name,mother,father,bench,sweetness,firmness,yield
    26-1①,Aka,Beni,1,13.0,2,500
    26-11,Aka,Beni,1,8.0,2,300
    26-2,Aka,Beni,1,11,2,400
    Std,,,1,10,2,400
    Std,,,2,10,2,400

**The right answer.** There are three seedlings. 26-1① leads by +3.0 °Bx and +100 g, and 26-11 by −2.0 °Bx and −100 g. README.md matches names "whatever their case and width", and these two differ in neither. Circled digits are an everyday way to number things in Japanese.

**What it did.** The dialog said "2 seedlings", and named none as left out. 26-11 was gone, and 26-1① had the average of the two, +0.5 °Bx and ±0 g. So the best seedling ranked last.

The two names are confused elsewhere too, with no notice:

- **Carrying over.** Cull 26-11, then carry over to sheets that have 26-1① and lack 26-11. The new seedling arrived culled, and 26-11 wasn't named as dropped.
- **Parents.** With 26-11 in the parentage, a seedling of 26-1① × Gin was shown as 26-11 × Gin.

### Bug 2: "Load trial" undoes another tab's places, as Settings does

**Input.** Load the seven with 3 places, keep one, and open a second tab. In the first, open "Load trial", choose the same sheet and tick the box to carry over. In the second, set the places to 6. Then press "Start judging" in the first.

**The right answer.** The 6 places stay, or the first tab says that another got there first and does nothing. README.md has that rule, and names only Settings as breaking it.

**What it did.** Both tabs went back to 3 places, with no notice. The dialog's field did still show 3.

### For the owner to decide

Each was seen. The likeliest to hurt comes first.

1. **Carrying over can change the standard.** Add a second check, Chk, to both benches of the seven, and choose Std. Then carry over to sheets with a third bench that has Chk and no Std. The dialog chooses Chk, and A1's lead goes from +2.0 °Bx to ±0.0. The select shows Chk, and a note lists Std as left out, but nothing says that the standard has changed. Should it start from the open trial's? A row of averages, such as 平均, is guessed to be the standard in the same way, if it's on the most benches.
2. **Carrying over replaces the sheets' readings, without saying so.** If the newer file has only the latest harvest, the verdicts and retastes stay, and the earlier harvest's readings go. Should the dialog say so?
3. **Last season's plant can lend its parents to a new one.** "Download parentage" has last season's A-01, of Aka × Beni. A new seedling that's also called A-01, and written OP × OP, is shown as Aka × Beni. It's then crossed at 0.0000 with the box unticked. Had it named other parents, it would have been refused. Names by bench and pot, like the sample's, come round every year.
4. **An unknown parent brings a caution for only one season.** Keep A-03 (Eve × OP). Next season its offspring are crossed at 0.0000 with the box unticked, and the loading dialog says nothing of the unknown grandfather.
5. **A lone `"` in an unread column can swallow rows.** With one as a ditto in the notes of both A2 and C1, C1 is read as part of A2's note. It's gone, with its founders Cho and Dai, and only the dialog's counts show it. That's valid CSV, and it takes a file that was typed by hand.
6. **Smaller things.** "Add a reading" refuses `10,5`, though the limit and the least both take a comma. Names as long as Tochigi-2026-044 run over the chart's heading. A Windows-1252 file can pass as Shift JIS, so that Kénigin becomes K駭igin.

### What was tried

The built site was driven in Chromium. No real phone, printer or spreadsheet was used. No other bug was found.

- **The cards' figures,** against a separate model: scores under three sets of weights, ranks on the bench, effective founders, average kinship and possible partners, on 180 cards. Those were three seasons, each loaded from the last one's "Download parentage". The keep lists and the kinships of 36 crosses agreed too.
- **The Seedlings table,** sorted both ways with gaps, and its download.
- **Printing** to PDF, with keep lists of up to 150.
- **The plan:** double clicks on "Strike out", "Restore" and "Unpin", 18 limits, and caps that were typed without Enter. With 100 or 300 plants kept and 200 crosses wanted, each step took under half a second.
- **Keys:** K, C, R and Ctrl+Z inside dialogs, and Escape at the question about erasing.
- **Saved work:** a save from 6c6cc3a, which had no pins, a killed browser, blocked storage, a frozen tab, and coming back by Back after another tab's cull. Another tab also loaded a smaller trial under each screen, and under seven dialogs.
- **Sheets:** 18 more odd ones, with units in titles, rows of averages, thousands separators and second check varieties.
