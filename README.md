# Keep or Cull Seedlings

A selection queue for strawberry breeders. Each seedling's card compares it with its bench neighbors, and shows whether keeping it would narrow the stock's ancestry. You end up with a keep list, and a plan of next season's crosses.

It has no server, and saves your work in the browser. It's written in Stet, whose pages are experimental, and has been tried only in Chromium.

    stet run --watch    # serves it at http://127.0.0.1:8080
    stet prove          # proves the claims
    stet test           # runs the tests
    stet release        # writes the site to site/dist

## Using it

The page opens on a made-up trial of 240 seedlings.

1. **Load trial** takes your own CSV files, and has examples to download. Parentage has the columns `name, mother, father`. Measurements have `name, bench, sweetness, firmness, yield`, in °Bx, N and g, with rows for the standard variety on each bench. One file may have both. Shift JIS and titles such as 系統名 and 糖度 are read too. If you load newer sheets of the same trial, you can carry your verdicts over.
2. In the **Queue**, keep (K), cull (C) or retaste (R) each card. A retaste goes to the back, and "Add a reading" takes its new figures. "All the figures" has its ancestry and its kinship with each kept plant. Any pot on the bench map opens its card, and Ctrl+Z undoes a verdict until the page is reloaded. "Cull the weak" culls many at once.
3. **Settings** has the number of places, and the weights of the score.
4. **Crosses** suggests the least related pairs, which you can pin, strike out or add to.
5. **Seedlings**, **Keep list** and **Crosses** can each be downloaded as CSV. The keep list also has "Download parentage", for next season.

## Culling the weak

"Cull the weak" is on the Queue, whether or not the places are full. You choose a quality and type the least lead that you'll accept, starting each time from sweetness and 0. As you type, it names each waiting seedling whose lead, as its card shows it, is under that. The lowest comes first, and ties go in the sheet's order.

- **These stay:** a seedling that's exactly at the least, kept, or set aside for a retaste. So does one with no lead in that quality, since a missing measurement isn't a zero. The dialog counts those.
- **The least** may have a + or a - in front, and can't be finer than 0.1 °Bx, 0.01 N or 1 g. Zeros at the end don't make it finer, so 0.50 is 0.5. A comma is the decimal point, so 1,000 is 1, and the dialog says what it read. Full-width characters and the card's own − are read too. Anything else, or a number too long to hold (past 16 digits or so), brings a note of what's allowed, and nothing can be culled.
- **The button,** or Enter in the field, culls those that are named, and doesn't ask about the count again. **But if that would end a founder's line, the usual warning still comes first.** "Don't cull" then culls none of them, and leaves the dialog as it was. Cancel or Escape changes nothing.
- **It acts once,** as one step to undo or redo. The least isn't remembered, so a seedling that you put back stays in the queue.

## Two files with one name

If a file has the name of one that's already chosen, you're asked. "Replace" takes the place of the latest file of that name, and Escape leaves the new one out. "Keep both" reads both, and lists the later as `parentage.csv (2)`, so that either can be removed alone. A measurement that's in both then counts twice.

You aren't asked if an earlier file of that name couldn't be read, or has the same rows, since it's just replaced. Rows are compared as they're read, so their order and any unread columns don't count. Files with different names are never compared. All this is only tested.

## When two names are one

Names of plants and benches match across case and width alone, half-width kana included. So E-12 and ｅ－１２ are one plant, and so are ﾍﾞﾆ and ベニ. Spaces at the ends don't count, and nor does a space's width, or how an accent is encoded. Case is as Unicode has it, so ß matches SS and ss.

Any other difference counts, so 26-1① isn't 26-11, F1² isn't F12, Ⅱ isn't II, and a kanji's old form isn't its new one. A measurement with a circled or raised digit is refused.

If the open trial has two such seedlings as one, it was saved that way. Load its sheets again and carry your verdicts over, and then check the verdict of the one whose name it had.

## Ditto marks and errors

A name, mother, father or bench is refused, with its line and its cell, if it's just 〃, ", ↑, 同, 同上 or ditto. So is a spreadsheet's error, which starts with # and ends with ! or ?, as #REF! does. Case and width don't matter. #N/A is a gap, #12 and 同心 are names, and a column that isn't read may hold anything. This is only tested.

If the open trial has one of these as a founder, it was saved that way. Write it out in the sheets, load them again, and carry your verdicts over.

## Unknown and selfed parents

- A mother or father is **unknown** if the cell is a gap, or is 0, OP, O.P., open, open pollinated, none, なし or 自然交雑.
- A father written **self, selfed or 自殖** is the mother, and is unknown if she is. A mother written so is refused, with its line.

Case and width don't matter, and this holds even if a plant has that name, so such a plant needs another name before it can be a parent. In other columns these words mean nothing special. Any other word is a name, even open-pollinated with a hyphen, so check the founding varieties that the dialog names.

The load is refused, and names a plant as listed twice with different parents, if one of its rows names a parent, and another has 0, OP or a word that's read like it in that place. That includes self under a mother who isn't named. So a new open-pollinated A-01 can't take the parents of last season's A-01, and one of them needs another name.

**A row whose parents are both gaps, such as blanks or 不明, still takes the other row's,** since the sheet can't say whether it's the same plant. "Download parentage" writes an unknown parent as a gap, so last season's open-pollinated plant can take a new namesake's parents too. If your names come round every year, put the year in them.

If the open trial has one of these words as a founder, it was saved that way. Load its sheets again, and carry your verdicts over.

## Carrying over

Verdicts, retastes, pins and strikes follow a plant's name, whatever its case or width. If the newer sheets lack some seedlings, the dialog counts them and names every kept one before you start. If that would end a founder's line, you're asked first, and "Don't load" changes nothing. A kept plant that ends no line gets only that notice.

While the box to carry over is ticked, the standard is the open trial's, unless you've chosen another in that dialog or the sheets don't have it on any bench. If it will change, the dialog says so and names both. Without the tick, or without that variety, the guess is the plant that's on the most benches.

A retaste is always carried over, even if the newer sheets already count it, as a download's averages do. So a downloaded average of 700 g and a retaste of 800 g come back as 775 g, and not 750 g. Remove the retaste under "Add a reading" if the sheet has it.

A founder that goes only because you corrected some plants' parents brings no question, since those plants never descended from it. That holds even if the correction is a slip, so check the number of founding varieties in the dialog. If the newer sheets leave a founder with only culled descendants, you're asked about those culls, and "Don't cull" puts them back in the queue. No founder is asked about twice, so one that you've already given up goes without a reminder. Nothing is saved until every question is answered.

If you don't carry over, the open trial is erased, and no download brings its verdicts back. So if it's your own and has any verdict, retaste reading, pin or strike, you're asked first, with a count of each. Only "Erase and load" goes ahead. "Don't load", Escape, or Enter as the question opens, changes nothing and leaves your files chosen. The sample is replaced without a question, even if you've judged its cards.

Whether or not you carry over, the dialog names each ancestor that has fewer parents in the sheets than in the open trial.

## Loading a download

**Next season, load "Download parentage" with the new sheets.** It has just name, mother and father, for each kept plant and for each ancestor of any seedling in the trial, with parents before their offspring. It has no other seedling, and no variety that isn't an ancestor, so if you crossed one of those, add its parentage yourself.

**The keep list's own CSV won't do for that,** since it has only one generation. Its mothers and fathers would be taken for unrelated founding varieties, so kinship could come out too low. It has last season's benches and measurements too, so a plant on it that has no offspring in the new trial would be queued again.

**The apostrophe.** A download writes names such as 26-1, E-12, 007 and =A1 as `'26-1`, `'E-12`, `'007` and `'=A1`, so that a spreadsheet doesn't turn them into dates or numbers, or run them as formulas. Leave it there. Loading takes it off a plant, a mother, a father or a bench, in rows pasted into your own sheet too.

An apostrophe comes off only where a download would have added it, so the quotes in `'Akihime'` and `'Fukuoka S6'` stay. If you type `'26-1` yourself, that can't be told from a download's, and is read as 26-1.

If the open trial shows a download's apostrophes, it was saved that way. Load its sheets again, and carry your verdicts over.

## Planning the crosses

The Crosses screen is your plan. It has your pins first, in the order that you pinned them, and then suggestions, least related first. A cross is written mother × father. If the plan has some crosses but fewer than you want, it says so, as in "11 of the 12 crosses wanted". That counts pins, apart from those on hold.

- **Pin** any suggestion, or use **Add a cross** for any two kept plants. That shows their kinship first. It refuses one plant twice, a pair that's pinned either way round (even if it's on hold), one at or over the limit, and one with an unknown parent unless that box is ticked. **Swap** exchanges a pin's mother and father, and leaves it in its place.
- **Strike out** a suggestion, and it isn't suggested again, either way round, until you restore it or pin it.
- **The caps** are "Crosses wanted", "Most per parent" and "Most per pair of families", which is blank for none. A family is the seedlings with the same two parents, either way round, and a seedling with an unknown parent is a family of its own. Two siblings count as their family paired with itself. A cap that isn't a whole number from 1 is refused, and the old one stays. Pins count toward every cap. If they alone exceed one, they all stay, and the screen says which.
- **On hold** are the pins that aren't allowed now, each with its reason. They aren't numbered, charted, downloaded or counted toward a cap, and each returns to its place once it's allowed. While the limit's field isn't an allowed limit, there's no plan and no pinning, so every pin is on hold.
- **Merit** is the parents' average for each lead and for the score. It's the average of the figures as they're shown, to the same decimals, with halves rounded away from zero. If either parent lacks a figure, so does the cross.
- **The download** is the plan, in order, with the columns `mother, father, kinship, sweetness lead, firmness lead, yield lead, score, status`. The status is Pinned or Suggested, and a missing figure is blank.

Pins and strikes outlast a reload and any change of verdicts, and Ctrl+Z doesn't touch them. Carrying over takes them along by name. Those with a plant that's no longer a seedling go, and the dialog first names each such pin. Loading without carrying over erases them, so they count as work for that question. The sample is still replaced without a question, but the dialog says how many pins and strikes go with it.

A tab that missed another's change to the plan, its limit or its caps says so, and neither changes nor downloads the plan. It then shows the newer one. Other verdicts or weights count as a change to the plan. A tab that missed only a pin or a limit can still judge cards, since that overwrites neither.

## Settings in two tabs

If another tab has changed the places or the weights since Settings filled its fields, Save says so and changes nothing. The dialog then shows all the newer values in place of what you typed, so that you can try again. "Load trial" does the same for the places, and keeps your files chosen. It leaves the weights alone, so a change to those doesn't stop it.

## The kinship limit

A limit is cut to four decimals and never rounded up, so 0.03125 becomes 0.0312, which the field shows once you press Enter or leave it. That can leave out a pair that's less than 0.0001 under what you typed. After the cut it has to be from 0.0001 to 1. A comma is read as the decimal point, and a fraction such as 1/32 isn't read.

The Crosses screen follows the field as you type. Anything that isn't an allowed limit stays there, beside a note of what is, and no cross is listed, charted or downloaded until it's corrected. Leaving the screen or reloading brings back the last good limit that you entered.

## What the figures mean

- A **lead** is a seedling's average reading, less the standard's average on the same bench.
- The **score** is a weighted average of the leads, each scaled so that the trial's mean is 50 and a standard deviation is 10.
- **Kinship** is the coefficient of coancestry, cut to four decimals. Full siblings have 0.25 if their parents are unrelated. It's only as good as the pedigree, since founders and unrecorded ancestors count as unrelated.
- **Effective founders** is 1 / Σp², where p is each founder's share of the kept plants' known ancestry. A seedling narrows the stock if it lowers that.

## The rules it keeps

The proofs cover the calculations, and that each warning is asked first. **For every rule below, the steps on either side are only tested:** reading your sheets and what you type, handing that to the proved calculation, and showing, downloading and saving its answer.

**Kept plants never outnumber the places.** This is proved, for undo and for lowering the places too. That a saved selection with too many is refused is tested.

**Culling a founder's last surviving descendant brings a warning first.** These are proved:

- No change of verdicts ends a founder's line until you've said yes to a warning about that founder. That includes undo, redo, "Cull the rest" and "Cull the weak".
- Carrying over asks first if the newer sheets lack a founder's last descendants, or leave it only culled ones.

The warning's words, which ancestors count as founders, and finding a founder again in newer sheets are only tested. There's no warning if a line ends because you corrected some plants' parents, or if you load a trial without carrying over.

**"Cull the weak" culls only the seedlings that it names, and changes no kept plant, none that's set aside, and no pin.** These are proved:

- The list has just the waiting seedlings whose lead is under the least, each once and with its own lead, lowest first and then in the sheet's order. A seedling with no lead is never on it.
- The cull takes every seedling on that list, and changes no other verdict.

That it leaves the pins alone, and is one step to undo, is only tested.

**Every cross in the plan, pinned or not, is of two kept plants under the kinship limit.** These are proved, for a pedigree of any size:

- Each cross is of two different kept plants, whose exact kinship in the trial's pedigree is under the limit. "Exact" is the textbook definition, in fractions, in rules/coancestry.stet. Kinship that the pedigree doesn't record isn't counted.
- The calculated kinship is the exact one cut to four decimals, after a tiny rounding up. With a thousand ancestors, that adds at most 0.000000002.
- A seedling with an unknown mother or father is left out, unless you tick the box.
- "Add a cross" refuses a pair exactly when it breaks one of those rules, or is already pinned.

Which reason is given for a refusal or a hold is only tested.

**No suggestion is struck out, repeats a pin, or takes a count over its cap.** These are proved:

- That rule holds for a pair either way round, and for all three caps, with the pins counted.
- No pair comes twice, and the least related suggestions come first.
- Any other pair that may be crossed is left out only because a cap is used up, by pins and by suggestions that are no more related. So a plan can be short, even though other pairs would have filled it.

Breaking ties by score, naming the caps that the pins exceed, and saying that the plan is short are only tested.

**A pin stays as you set it, until you change it or are told that it will go.** These are proved:

- Each pin is in the plan if it's allowed, and otherwise on hold, the same way round and in the order of pinning.
- Pinning, swapping, unpinning, striking out and restoring change no other pair.
- Carrying over takes along each pin and strike whose plants are both in the newer sheets, in order. Every other pin is listed as one that will go.

The notice about the sample's pins, and that a reload, a verdict or an undo leaves the pins alone, are only tested.

**A missing measurement is never treated as zero.** These are proved:

- An average is that of just the readings and retastes that measured the quality, rounded to the card's decimals.
- A lead is the plant's rounded average less that of the standard on its own bench. It's missing exactly when either has no reading.
- A missing lead isn't scaled, and changes no other seedling's scaled lead.
- A score is the weighted average of just the qualities that have a lead, and is missing exactly when none of those has any weight. Ordering by score puts a missing one last.
- A cross's figure is the average of its parents', with a half rounded away from zero, and is missing exactly when either of theirs is.
- In reading one measurement, a gap is missing, no sweetness or firmness comes out as 0, and a yield is 0 only if that's what was written.
- A download's row has a blank for each missing figure.

Which marks mean a gap, that any other number is read correctly, the ranks, and the order of the queue and the tables are only tested. So is the scaling to a mean of 50 and a deviation of 10. That it gives a number is checked on every call.

**Carrying over loses no verdict without saying so.** These are proved:

- A seedling whose name matches an earlier one gets that one's verdict and retastes, apart from the culls that you chose to take back.
- Every earlier seedling with no match is listed as dropped.

Which names match is only tested.

**Names that visibly differ in more than case or width are never taken for one plant or bench.** This is only tested: on pairs of look-alikes as plants, benches and parents and in carrying over, and on every character in Unicode that has a plainer form.

**Carrying over never changes the standard without saying so first.** It's proved that the open trial's standard is found if the sheets have a matching name, and that no other name is taken for it, apart from the same one without a download's apostrophe. That the dialog then chooses it, or says that it changes, is only tested, on drawn runs of files, ticks and choices.

**Loading without carrying over erases no work without a yes.** It's proved that you have to say yes first, if this tab's trial is your own and has any verdict, retaste reading, pin or strike. The question's counts, which keys mean no, and that nothing is asked when there's no such work are only tested.

**A tab never changes a selection or a plan that it hasn't shown.** If another tab got there first, it says so and does nothing. This is only tested.

**A tab never overwrites places or weights that it hasn't shown.** It's proved that Settings changes them only if they're still the ones that it was handed. That it's handed what its dialog showed is only tested, and so is the same rule for the places in "Load trial".

**No plant is given a parent that one of its rows says is unknown.** It's proved that the row that's used for a plant names no parent where any of its rows has OP. Which words are read like OP, that rows which agree are accepted, and tracing the pedigree from those rows are only tested.

**The downloaded parentage is enough for next season.** Seedlings whose parents are in it have the same kinships and founders as with all of this season's parentage. This is only tested, on generated families of 80 ancestors, against a separate model.

**A name in a keep list, a list of seedlings or the parentage is read back as the same name.** This is only tested, on generated names made of whatever a spreadsheet treats specially. So is that crosses stay under the limit when the parentage came from a download.

**Where the proofs stop.** They say nothing of a call that panics, and those about the page rest on Stet's experimental model of one. The founders' shares, and finding the ancestors whose parents were forgotten, are only tested.

**How the rest is tested.** Shuffled and respelled sheets with 80 ancestors are compared with a separate model, for kinship, the pairs that may be crossed and the founders that a cull loses. Leads are compared in the same way, on sheets full of gaps, and so is the plan, on generated pins, strikes and caps. The page tests read the screens back, from trials of three, four, six and seven seedlings that were worked out by hand.

## Where the brief was silent

- A founding variety is an ancestor with no recorded parents. It survives while any seedling that descends from it is kept, waiting or set aside for a retaste.
- "Under the limit" is strict, so the default of 0.125 rules out half siblings.
- A seedling with an unknown parent would look unrelated to everything, so it's left out of the crosses unless you tick a box.
- Crosses are suggested least related first, within the caps. That needn't give the lowest total.
- A seedling with a gap is scored on its other qualities, and its card says so. It ranks with the rest, so one that's measured for a single quality can head the queue. If a bench's standard has no reading of a quality, nothing there is adjusted for it.
- A yield of 0 is a real zero, and one that would round to 0 is refused, since it's likely in kilograms. A sweetness or a firmness of 0 is refused, since it must stand for a gap.
- A cell with nothing but dashes, dots or question marks is a gap, and so are NA, N/A, #N/A, NaN, unknown, 不明 and 欠測.
- A plant that's an ancestor of a seedling isn't queued, even if it was measured.
- A held key or a double click judges just one card.

## The code

In site/src, `rules/` has the rules and their claims, `sheets/` reads and writes CSV, and `views/` draws. season.stet has what's saved, and judging.stet is the one way to change a verdict. The claims that the warnings come first are in app.stet.

The page uses Stet's look, data_table, zoomable, undo, uploads, icons, dialog, toasts, tabs and shortcuts. These parts were left:

- **tooltips**, since the hints are on hundreds of dots and squares, for which the browser's own titles will do. The keyboard finds their figures on the cards.
- **combobox** for the standard variety, since it's usually guessed, and otherwise comes early in a plain select. "Add a cross" has plain selects too, since only a few dozen plants are kept, and a select finds one as you type.
- **data_table** for the crosses, which are a numbered list whose order has to match the chart, and for the weak seedlings, which are a list of names in one fixed order.
- **tree_view** for ancestry, since a tree repeats each shared ancestor, and the bars show the shares directly.
- **menus**, **panes** and **sortable**, since there are just two tools, one layout and nothing to put in order by hand. Pins keep the order of pinning.
