# Keep or Cull Seedlings

A selection queue for strawberry breeders. Each seedling's card compares it with its bench neighbors, and shows whether keeping it would narrow the stock's ancestry. You end up with a keep list, and the least related pairs for next season's crosses.

It has no server, and saves your work in the browser. It's written in Stet, whose pages are experimental, and has been tried only in Chromium.

    stet run --watch    # serves it at http://127.0.0.1:8080
    stet prove          # proves the claims
    stet test           # runs the tests
    stet release        # writes the site to site/dist

## Using it

The page opens on a made-up trial of 240 seedlings.

1. **Load trial** takes your own CSV files, and has examples to download. Parentage has the columns `name, mother, father`. Measurements have `name, bench, sweetness, firmness, yield`, in °Bx, N and g, with rows for the standard variety on each bench. One file may have both. Shift JIS and titles such as 系統名 and 糖度 are read too. If you load newer sheets of the same trial, you can carry your verdicts over.
2. In the **Queue**, keep (K), cull (C) or retaste (R) each card. A retaste goes to the back, and "Add a reading" takes its new figures. Any pot on the bench map opens its card, and Ctrl+Z undoes a verdict until the page is reloaded.
3. **Settings** has the number of places, and the weights of the score.
4. **Seedlings**, **Keep list** and **Crosses** can each be downloaded as CSV.

## Loading a download

**A keep list has only one generation of parentage,** which is each plant's mother and father. So when it's next season's parentage, load the older parentage with it. Otherwise those mothers and fathers are taken for unrelated founding varieties, and kinship can come out too low. A keep list has last season's benches and measurements too, so a plant on it that has no offspring in the new trial is queued again. To avoid that, load just its first three columns.

**The apostrophe.** A download writes names such as 26-1, E-12, 007 and =A1 as `'26-1`, `'E-12`, `'007` and `'=A1`, so that a spreadsheet doesn't turn them into dates or numbers, or run them as formulas. Leave it there. Loading takes it off a plant, a mother, a father or a bench, in rows pasted into your own sheet too.

An apostrophe comes off only where a download would have added it, so the quotes in `'Akihime'` and `'Fukuoka S6'` stay. If you type `'26-1` yourself, that can't be told from a download's, and is read as 26-1.

If the open trial shows a download's apostrophes, it was saved that way. Load its sheets again, and carry your verdicts over.

## What the figures mean

- A **lead** is a seedling's average reading, less the standard's average on the same bench.
- The **score** is a weighted average of the leads, each scaled so that the trial's mean is 50 and a standard deviation is 10.
- **Kinship** is the coefficient of coancestry, cut to four decimals. Full siblings have 0.25 if their parents are unrelated. It's only as good as the pedigree, since founders and unrecorded ancestors count as unrelated.
- **Effective founders** is 1 / Σp², where p is each founder's share of the kept plants' known ancestry. A seedling narrows the stock if it lowers that.

## The rules it keeps

**Kept plants never outnumber the places.** This is proved of every selection that the page can hold, so it covers undo and lowering the places too. That a saved selection with too many is refused is tested.

**Culling a founder's last surviving descendant brings a warning first.** It's proved that no change of verdicts ends a founder's line, as the pedigree gives it, until the warning has been asked for that founder and answered yes. That includes undo, redo and "Cull the rest". The warning's words are only tested, and so is building the pedigree from the sheets.

**Suggested crosses stay under the kinship limit.** It's proved that each is a pair of different kept plants whose calculated kinship is under the limit. It's also proved that if any pair may be crossed, the list begins with a least related one. The order of the rest is only tested. So is the calculation of kinship, against textbook cases and a model that deals out genes in every possible way.

**A missing measurement is never treated as zero.** It's proved that a gap doesn't change an average of readings or the weighted average in a score, and that a lead is missing exactly when the plant or its standard has no reading. Reading gaps from a sheet, scaling the leads, ranking, sorting, drawing and downloading are only tested.

**A name in a keep list or a list of seedlings is read back as the same name.** This is only tested, on generated names made of whatever a spreadsheet treats specially. So is that crosses stay under the limit when the parentage came from a download.

The founders' shares, and all that the screens show, are only tested. The page tests read them back from a trial of four seedlings that was worked out by hand.

## Where the brief was silent

- A founding variety is an ancestor with no recorded parents. It survives while any seedling that descends from it is kept, waiting or set aside for a retaste.
- "Under the limit" is strict, so the default of 0.125 rules out half siblings.
- A seedling with an unknown parent would look unrelated to everything, so it's left out of the crosses unless you tick a box.
- Crosses are picked least related first, with a cap on how often a parent is used. That needn't give the lowest total.
- A seedling with a gap is scored on its other qualities, and its card says so. If a bench's standard has no reading of a quality, nothing there is adjusted for it.
- A yield of 0 is a real zero. A sweetness or a firmness of 0 is refused, since it must stand for a gap.
- A mother or father written as 0 is unknown, even if a plant has that name.
- A plant that's an ancestor of a seedling isn't queued, even if it was measured.

## The code

In site/src, `rules/` has the rules and their claims, `sheets/` reads and writes CSV, and `views/` draws. season.stet has what's saved, and judging.stet is the one way to change a verdict. The claim that the warning comes first is in app.stet.

The page uses Stet's look, data_table, zoomable, undo, uploads, icons, dialog, toasts, tabs and shortcuts. These parts were left:

- **tooltips**, since the hints are on hundreds of dots and squares, for which the browser's own titles will do.
- **combobox** for the standard variety, since it's usually guessed, and otherwise comes early in a plain select.
- **data_table** for the crosses, which are a numbered list whose order has to match the chart.
- **tree_view** for ancestry, since a tree repeats each shared ancestor, and the bars show the shares directly.
- **menus**, **panes** and **sortable**, since there are just two tools, one layout and nothing to put in order by hand.
