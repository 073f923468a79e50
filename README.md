# Keep or Cull Seedlings

This page is for a strawberry breeder who has raised hundreds of seedlings and has places for only a few dozen. You load their parentage and measurements, and then keep, cull or retaste each one as its card arrives. A card compares the seedling with its bench neighbors, and shows whether keeping it would narrow your stock's ancestry. You end up with a keep list, and a plan of next season's crosses.

The page has no server, and saves your work in the browser. It's written in Stet, whose pages are experimental, and has been tried only in Chromium.

## From a sheet to a cross

Run `stet run --watch` in this folder, and open http://127.0.0.1:8080. The page starts on a sample of 240 made-up seedlings. To try a smaller trial, save this sheet as `trial.csv`.

    name,mother,father,bench,sweetness,firmness,yield
    A1,Aka,Beni,1,12.0,2.40,600
    A2,Aka,Beni,1,11.0,2.00,400
    C1,Cho,Dai,2,13.0,2.50,560
    Std,,,1,10,2,400
    Std,,,2,12,2.2,500

A1 and A2 are full siblings, and C1 is related to neither. Their parents have no recorded parents of their own, which makes them the **founding varieties**, or founders. Std is the **standard**, a known variety that grows on every bench. Since benches differ, a seedling is judged by its **lead**, which is its average reading less the standard's on the same bench.

1. Press **Load trial**, and choose the file. The dialog finds "3 seedlings on 2 benches, from 4 founding varieties", and picks Std as the standard. Set "Available places" to 2, and press **Start judging**.
2. The first card is A1's, since it has the best **score**, which sums up its leads of +2.0 °Bx, +0.40 N and +200 g. Press **Keep**.
3. C1 is sweeter than A1, but its bench's standard is sweeter too, so it leads by only +1.0 °Bx. It brings two new founders, so its card says "Broadens the stock's ancestry". Press **Keep**.
4. A2's card says "Narrows the stock's ancestry", and both places are taken. Press **Cull**. You'd be warned first if it were a founder's last descendant.
5. Open **Keep list**, which has A1 and C1.
6. Open **Crosses**, which suggests A1 × C1. Their **kinship** is 0.0000, where full siblings would have 0.25, and the **kinship limit** is 0.125. Press **Pin** to hold that cross in the plan, and **Download CSV** to get this:

        mother,father,kinship,sweetness lead,firmness lead,yield lead,score,status
        A1,C1,0.0000,1.5,0.35,130,55.2,Pinned

In a larger trial, you can also set a seedling aside for a **retaste**, cull all the weak ones at once, **strike out** a suggested cross, and put a **cap** on how often a parent is used. When newer sheets come, you can **carry over** your work to them.

## What is proved, and what is only tested

The compiler proves the rules below for every input. The proofs cover the calculations, and that each question is asked first. **The steps on either side are only tested:** reading your sheets and what you type, handing that to the calculation, and showing, downloading and saving its answer. A proof says nothing of a call that panics, and those about the page rest on Stet's experimental model of one.

**Kept plants never outnumber the places,** even after an undo or a change of the places. That a save with too many is refused is only tested.

**A founder's line doesn't end until you've said yes to a warning about it.** That's proved for every change of verdicts, including undo, redo and the mass culls. It's also proved for carrying over to newer sheets that lack a founder's last descendants, or leave it only culled ones. It doesn't cover corrected parents, or a load that erases the trial. The warning's words, which ancestors count as founders, and finding a founder again in newer sheets are only tested.

**Every cross in the plan is of two different kept plants under the kinship limit.** That holds for their exact kinship, as rules/coancestry.stet defines it in fractions, in a recorded pedigree of any size. These are proved too:

- The kinship that's shown is the exact one cut to four decimals, after a rounding up that adds at most 0.000000002 with a thousand ancestors.
- A seedling with an unknown parent is left out unless you allow it. "Add a cross" refuses a pair exactly when it breaks one of these rules, or is already pinned.
- No suggestion is struck out, repeats a pin or another suggestion, or takes a count over its cap, and the least related come first. Any other pair that may be crossed is left out only because a cap is used up, by pins and by suggestions that are no more related.
- Each pin is in the plan if it's allowed, and otherwise listed as on hold, the same way round and in the order of pinning. Pinning, swapping, unpinning, striking out and restoring change no other pair.

Breaking ties by score, the reason given for a refusal or a hold, and the notes on caps and short plans are only tested. So is that a reload, a verdict or an undo leaves the pins alone.

**A missing measurement is never treated as zero.**

- An average is that of just the readings that measured the quality. A lead is the plant's average less that of its own bench's standard, and is missing exactly when either has no such reading.
- A score is the weighted average of just the qualities that have a lead, and is missing exactly when none of those has any weight. A missing lead changes no other seedling's scaled lead, and ordering by score puts a missing one last.
- A cross's figure is the average of its parents', and is missing exactly when either of theirs is.
- In reading one measurement, a gap is missing, and only a yield that was written as 0 comes out as 0. A download's row has a blank for each missing figure.

Which marks mean a gap, that other numbers are read correctly, the ranks, and the order of the queue and the tables are only tested. So is the scaling of the scores, though that it gives a number is checked on every call.

**"Cull the weak" names just the waiting seedlings whose lead is under the least that you'll accept,** each once and in order. It culls all of those, and changes no other verdict. That it's one step to undo is only tested.

**Carrying over loses no verdict or pin without listing it.** A seedling whose name matches an earlier one gets its verdict and retastes, apart from culls that you take back. Each pin and strike goes along if both of its plants do. Every other seedling and pin is listed as dropped. The open trial's standard is found if the sheets have a matching name, and no other is taken for it, apart from the same one without a download's apostrophe. That the dialog then chooses it, or says that it changes, is only tested.

**Loading afresh erases no work on your own trial without a yes.** The question's counts, which keys mean no, that nothing is asked when there's no work, and the notice about the sample's pins are only tested.

**Settings overwrites the places and weights only if they're still the ones that it was handed.** That it's handed what its dialog showed is only tested, and so is every other rule about two tabs.

**The row that's used for a plant names no parent where another of its rows says OP, for open pollinated.** Which words are read like OP, that rows which agree are accepted, and tracing the pedigree from them are only tested.

**Every other rule is only tested.** That includes which names match, the founders' shares, finding the ancestors whose parents were forgotten, and loading a download again. Kinships, lost founders, leads, the plan and next season's parentage are compared with separate models, on generated and untidy trials of up to 80 ancestors. Names are tried on look-alikes, on all of Unicode, and on whatever a spreadsheet treats specially. The page tests read the screens back, mostly from small trials that were worked out by hand, such as the one above.

## The figures

- A **lead** is taken between averages that are rounded to 0.1 °Bx, 0.01 N or 1 g. If a bench's standard has no reading of a quality, nothing on that bench has a lead in it.
- The **score** is an average of the leads, with the weights in Settings. Each is scaled so that the trial's mean is 50 and a standard deviation is 10. A seedling with a gap is scored on its other qualities, as its card says, so one that's measured for a single quality can head the queue.
- **Kinship** is the coefficient of coancestry. It's only as good as the pedigree, since founders and unrecorded ancestors count as unrelated.
- **Effective founders** is 1 / Σp², where p is each founder's share of the kept plants' known ancestry. A seedling narrows the stock if it lowers that.

## The sheets

Parentage has the columns `name, mother, father`. Measurements have `name, bench, sweetness, firmness, yield`, in °Bx, N and g. One file may have both, and "Load trial" has examples to download. Shift JIS is read, and so are other titles, such as `id`, `seed parent`, 系統名 and 糖度. Any other column is ignored.

Check the counts and the founders that the dialog names, since some slips show only there. A lone quotation mark in an unread column can swallow rows, and a Windows-1252 file can pass as Shift JIS, with its accents garbled.

**Gaps and zeros.** A cell is a gap if it's blank, has nothing but dashes, dots or question marks, or is NA, N/A, #N/A, NaN, unknown, 不明 or 欠測. A yield of 0 is a real zero, but a sweetness or firmness of 0 is refused, since it must stand for a gap. A yield that would round to 0 is refused, since it's likely in kilograms. But kilograms load as grams if all are 0.5 or more and the title has no unit. A measurement can't have a decimal comma, or a circled or raised digit, either in a sheet or in "Add a reading".

**Names** of plants and benches match across case and width, so E-12 is ｅ－１２, ﾍﾞﾆ is ベニ and ß is SS. Spaces at the ends don't count, and nor does a space's width or an accent's encoding. Any other difference counts, so 26-1① isn't 26-11, Ⅱ isn't II, and a kanji's old form isn't its new one. The special words in this section match in any case or width too.

**Ditto marks and errors.** A name, parent or bench is refused, with its line and its cell, if it's just 〃, ", ↑, 同, 同上 or ditto. So is a spreadsheet's error, which starts with # and ends with ! or ?, as #REF! does. Other marks, such as ”, 々 and 仝, are taken for names.

**A parent is unknown** if its cell is a gap, or is 0, OP, O.P., open, open pollinated, none, なし or 自然交雑. A father written self, selfed or 自殖 is the mother, or is read like OP if she isn't named, and a mother written so is refused. A plant that has one of these names needs another before it can be a parent. Any other word is a name, even open-pollinated with a hyphen. An unknown parent brings a caution for only one season, since nothing is said of an unknown grandparent.

**A plant's rows have to agree.** The load is refused if two of them name different parents, or if one names a parent where another has OP or a word like it. A row whose parents are both gaps takes the other row's.

**The standard** is guessed to be the plant that's on the most benches, which can be a row of averages. An ancestor of a seedling isn't queued, even if it was measured, and nor is a plant on several benches with no recorded parents, which is taken for a second check variety. A second check blocks the load if it has recorded parents, is on two or more benches and is no ancestor.

**Several files.** A plant's readings in all the files are averaged. So a measurement that's in two files counts twice, and a corrected sheet that's chosen beside the old one, under another name, is averaged with it. If a file has the name of one that's already chosen, you're asked. "Replace" takes the place of the latest of that name, "Keep both" lists the later as `parentage.csv (2)`, and Escape leaves it out. An earlier file of that name is replaced without a question if it couldn't be read, or has the same rows in any order, whatever its unread columns hold.

## Judging

Keep (K), cull (C) or retaste (R) each card. A held key or a double click judges just one. A retaste goes to the back of the queue, and "Add a reading" takes its new figures. "All the figures" has the seedling's ancestry, and its kinship with each kept plant. Any pot on the bench map opens its card. Ctrl+Z undoes a verdict and Ctrl+Shift+Z redoes it, until the page is reloaded. Settings has the number of places.

A founder survives while any seedling that descends from it is kept, waiting or set aside for a retaste. Any cull that would end its line brings a warning, and "Don't cull" then culls none of the seedlings, and leaves any dialog as it was.

**"Cull the weak"** takes a quality and the least lead that you'll accept, and starts each time from sweetness and 0. As you type, it names each waiting seedling whose lead is under that, lowest first and then in the sheet's order. A seedling stays if it's exactly at the least, kept or set aside. So does one with no lead in that quality, and the dialog counts those. The button, or Enter in the field, culls the named ones without asking about the count again. It acts once, as one step to undo, and works whether or not the places are full.

The least may have a +, a - or the card's own − in front, and may be at full width. A comma is its decimal point, so 1,000 is 1, and the dialog says what it read. It can't be finer than a lead, apart from zeros at the end, or longer than about 16 digits. Anything else brings a note of what's allowed, and nothing can be culled.

## Planning the crosses

A cross is written mother × father. The plan has your pins first, in the order of pinning, and then suggestions, least related first. Suggestions are taken one at a time, so their total needn't be the lowest, and the plan can be short though other pairs would have filled it. If it has some crosses but too few, it says so, as in "11 of the 12 crosses wanted".

- **The kinship limit** is strict, so the default of 0.125 rules out half siblings. It's cut to four decimals and never rounded up, so 0.03125 becomes 0.0312 once you enter it, and it then has to be from 0.0001 to 1. A comma is its decimal point, and a fraction such as 1/32 isn't read. The screen follows the field as you type. While that isn't an allowed limit, no cross is listed, charted, pinned or downloaded. Leaving the screen or reloading brings back the last good one.
- **A seedling with an unknown parent** would look unrelated to everything, so it's crossed only if you tick "Also cross".
- **Pin** any suggestion, or use "Add a cross" for any two kept plants that may be crossed, which shows their kinship first. "Swap" exchanges a pin's mother and father. A pair is pinned only once, either way round.
- **Strike out** a suggestion, and it isn't suggested either way round until you restore it or pin it. Pins and strikes outlast a reload, a change of verdicts and an undo.
- **On hold** are the pins that aren't allowed now, each with its reason. They aren't numbered, charted, downloaded or counted, and each returns to its place once it's allowed.
- **The caps** are "Crosses wanted", "Most per parent" and "Most per pair of families", which is blank for none. A cap that isn't a whole number from 1 is refused, and the old one stays. Pins count toward every cap, and if they alone exceed one, they all stay and the screen says which.
- **A family** is the seedlings with the same two parents, either way round. A seedling with an unknown parent is a family of its own, and two siblings count as their family paired with itself.
- **A cross's leads and score** are the averages of its parents' as they're shown, with halves rounded away from zero. If either parent lacks a figure, so does the cross.
- **The kinship chart** can be zoomed from 31 kept plants, and has room for 100. Long names can run over its heading.

## Loading over an open trial

**If the sheets are newer ones of the same trial, tick the box to carry over.** Verdicts, retastes, pins and strikes then follow each plant's name. Nothing is saved until every question is answered.

- The new sheets' readings replace the earlier sheets', so choose every harvest that should count. A retaste is always carried over, even if the sheets already count it, as a download's averages do. In that case, remove it under "Add a reading".
- The dialog counts the seedlings that the sheets lack, and names every kept one and every pin that will go. If that would end a founder's line, you're asked first.
- If the sheets leave a founder only culled descendants, you're asked about those culls, and "Don't cull" puts them back in the queue.
- You aren't asked about a founder that you've already given up. Nor are you asked about one that goes only because you corrected some plants' parents, even by a slip, so check the number of founders.
- The standard is the open trial's, unless you choose another or the sheets have it on no bench. If it will change, the dialog names both.

**Without the tick, the open trial is erased,** and no download brings its verdicts back. So if it's your own and has any verdict, retaste reading, pin or strike, you're asked first, with a count of each. Only "Erase and load" goes ahead, and "Don't load", Escape or Enter leaves your files chosen. The sample is replaced without a question, though the dialog counts any pins and strikes that go with it.

Either way, the dialog names each ancestor that has fewer parents in the sheets than in the open trial.

An earlier version of the page may have saved your trial with two seedlings as one, with a ditto mark or a word such as OP as a founder, or with a download's apostrophes. If so, write out any ditto marks, load the sheets again and carry over. Then check the verdict of any seedling that had been merged with another.

## Downloads, and next season

Seedlings, Keep list and Crosses can each be downloaded as CSV. The seedlings' download has just those that a search has found, and the crosses' is the plan in its order.

**Next season, load the keep list's "Download parentage" with the new sheets.** It names the mother and father of each kept plant and of each seedling's ancestors, with parents before their offspring. If you crossed any other plant, add its parentage yourself. It writes an unknown parent as a gap, so last season's open-pollinated plant can take the parents of a new one with its name. If your names come round every year, put the year in them.

The keep list's own CSV won't do for that. It has only one generation, so kinship could come out too low, and its plants that have no offspring in the new trial would be queued again.

**A download puts an apostrophe before names** such as 26-1, E-12, 007 and =A1, so that a spreadsheet doesn't take them for dates, numbers or formulas. Leave it there. Loading takes it off wherever a download would have added it, even if you typed or pasted it, so `'26-1` is read as 26-1 and `'Akihime'` keeps its quotes.

## Saving, and two tabs

A tab never changes a selection or a plan that it hasn't shown. If another tab got there first, it says so, does nothing, and shows the newer work.

- A missed change of the trial, its verdicts, readings or places stops the plan's download, and every change but reordering the queue.
- A missed change of the weights, the limit, a cap, a pin or a strike stops a change to the plan, and its download. A missed pin or strike also stops a load, but none of these stops a verdict.
- Settings is stopped if the places or weights have changed since it filled its fields, and then shows the newer ones in place of what you typed. "Load trial" does the same for the places, and keeps your files chosen.
- Any change at all in another tab ends Undo, and stops "Cull the rest" or "Clear all verdicts" if it's asking.

If the saved work can't be read, the page opens on the sample. It says so, but only until the next verdict.

## The code

    stet prove          # proves the claims
    stet test           # runs the tests
    stet release        # writes the site to site/dist

These are in site/src:

| Where | What's there |
|-|-|
| rules/ | The calculations and their claims |
| sheets/ | Reading and writing CSV |
| numbers/ | The three readers of numbers, whose differences are in readers.tests |
| season.stet | What's saved, and each command that changes it |
| guards.stet | Which of another tab's changes stop which command |
| judging.stet | The card that's up, and the one way to change a verdict |
| loading.stet | Starting afresh, and carrying over |
| app.stet | The page's frame, and the claims that the questions come first |
| views/ | The screens and dialogs |
| page_tests/ | The tests that use the page, in a file for each subject, and their helpers/ |

A calculation's or a reader's tests are beside it.

The page uses Stet's look, data_table, zoomable, undo, uploads, icons, dialog, toasts, tabs and shortcuts. It leaves these parts:

- **tooltips**, since the hints are on hundreds of dots and squares, for which the browser's own titles will do. The keyboard finds their figures on the cards.
- **combobox**, since the standard is usually guessed or comes early in its select, and "Add a cross" has only a few dozen plants to choose from.
- **data_table** for the crosses and the weak seedlings, which each have one fixed order.
- **tree_view** for ancestry, since a tree repeats each shared ancestor, and the bars show the shares directly.
- **menus**, **panes** and **sortable**, since there are just two tools, one layout and nothing to put in order by hand.
