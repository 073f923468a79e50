# Reviews

## 2027-01-08, at 034b9ac

One bug was found, and it needs two tabs. None was found in "Cull the weak", or in the spec's four rules. "The seven" below is the trial in TICKET.md, with 3 places.

### The bug: Settings undoes another tab's places and weights, without a word

**Input.** Load the seven, and open the page in two tabs. Open Settings in the first. In the second, set the places to 6 and the weight of sweetness to 5, and save. Then press Save in the first, with or without changing another weight.

**The right answer.** The 6 places and the weight of 5 stay, or the first tab says that another got there first and does nothing. README.md says "A tab never changes a selection or a plan that it hasn't shown", and counts other weights as a change to the plan.

**What it did.** Both tabs went back to 3 places and a weight of 1, and the scores changed with them. Neither showed a notice, and Undo doesn't cover settings.

The weights are also lost if Settings is opened afterward, in a tab that missed the change. That was seen in the simulated browser, with `is_heard: false`: the other tab set sweetness to 5, this one saved just 8 places, and the weight was 1 again, with no notice.

### For the owner to decide

Each was seen, and each is a gap that README.md or a claim leaves open. The likeliest to hurt comes first.

1. **Yields in kilograms pass if all are 0.5 or more.** Under a plain `yield` title, 1.40, 0.55 and a standard's 0.90 are each read as 1 g. Both seedlings then lead by ±0 g, and score the same. Should a yield that small be refused too?
2. **A ditto mark is a founding variety.** With A1 as Aka × Beni and A2 as 〃 × 〃, the plan suggests A1 × A2 at 0.0000, though they're full siblings at 0.25. The only sign is a 〃 among the founders that the dialog names. Excel's `#REF!` becomes a founder too.
3. **The plan can be short when a full one exists.** Keep C1 (Cho × Dai) and G1 (Eve × Fuji), with the best scores, and the siblings A1 and A2. With 2 crosses wanted and 1 per parent, it gives just C1 × G1, and "1 of the 2 crosses wanted". Strike that out, and it gives two, both at 0.0000. Should it look for a full plan?
4. **A change in another tab ends Undo, even if it changes no verdict.** Cull the weak, then pin a cross or reorder the queue in a second tab. Undo is disabled, so the seedlings can only be put back one by one. README.md says that Ctrl+Z works until a reload.
5. **A corrected sheet under another name is averaged with the old one.** With `a.csv` giving A1 12.0 °Bx, and `a (1).csv` the same but for 10.0, its card shows 11.0. Nothing says that the other rows all came twice.
6. **A lead is taken between averages that are already rounded.** Readings of 10.0 and 10.1, against a standard's 10.1, 10.1 and 10.2, show ±0.0 °Bx for a true −0.08. "Cull the weak" goes by the card, as the ticket asks.
7. **A save that can't be read is announced only until the next verdict.** One press of K on the sample takes the notice away. The damaged text is kept in the browser's storage, but the page doesn't offer it.

Correcting every parent of a founder's line still ends it with no warning, as the owner has already decided.

### What was tried

The built site was driven in Chromium, by mouse, keyboard and emulated touch. No real phone was used.

- **The proved rules,** against a separate model in exact fractions: 270 random steps of verdicts, undo, redo and "Cull the weak", on three shuffled trials with gaps, selfing and inbreeding. The weak lists, the places, 14 founder warnings and the downloaded kinships all agreed.
- **Typing:** 30 leasts, and odd places and caps.
- **Doing it twice:** a held Enter, and double clicks and taps, even where "Cull anyway" comes up under the finger.
- **Sheets:** 29 odd ones, including Shift JIS, other line ends, stray quotes, a file cut short, a file pasted twice and a plant that's its own ancestor.
- **Saved work:** reloading, carrying over, next season's parentage, two tabs, a full storage and a damaged save.
- **Size:** with 10,000 seedlings and 1,200 ancestors, a verdict took 0.4 s, culling 4,723 took 2 s, and loading again to carry over took 6 s. A keep list of 60 was looked at in its layout for print.
