# Notes

## What must always hold
1. My payable weight plus all deductions equals my net load, to the kilogram.
2. I'm never docked twice for the water in the contaminants.
3. My load is rejected only when its whole range of possible results fails the contract.
4. Without a tolerance, a ticket is issued only when no scale's step could have changed my load's grade. With one, my ticket is never further than that from what perfect scales would have paid me. A load that might fail the contract never gets a ticket.
5. What perfect scales would have paid me is within the payable range that I'm shown, with sliding bands too.
6. A new sample of the size that I'm told narrows the range as far as I'm promised.
7. Without a tolerance, my load is left in doubt only when the scales' steps could have changed its grade, or whether it fails the contract. With one, it's left in doubt only when they could put my ticket further out than that, or my load might fail the contract. My payable range is no wider than they make it.
8. The weighing that I'm told to blame is the one whose step adds most to its range, which is a measure's or the net load's.
9. A wetter or dirtier load of the same weight never pays more. Between two tickets, that goes by their shares as read.
10. I never get a ticket for a load that's under the minimum. Such a load fails the contract.
11. A minimum never changes the deductions or the payable weight on a ticket that I get.
12. When my weight is in doubt, I'm told of every doubt that would withhold my ticket by itself. If none would, I'm told of the one that moves my payable weight most.
13. Leaving out a sample never gets me a ticket, or a rejection that a good sample would have avoided. That's of all a measure's lines, since nothing shows that one sample of several is missing.

## Other rules
The owner has decided these:
- The samples' own weight doesn't raise the least payable weight, which comes from the truck's two weighings. That's the one exception to rule 7, and takes a load that's within the truck scales' steps of its samples' weight.
- Contaminants are picked out of the moisture samples, and are weighed wet, as found. No reading shows whether that was done.
- Fractions of a kilogram go to the supplier: each deduction is rounded down.
- A measure's blame goes to the weighing that adds most to its range's width, wherever the band's limit lies. With a reading of zero, or a range that's cut off at 0% or 100%, a finer scale for another weighing may do more to decide the grade.
- A doubt between two grades is a doubt even if both have the same rate. Without a tolerance, it withholds the ticket.
- A file needs no closing line. One that's cut off between two entries, or inside a name, is settled on what's left.
- A net load whose range spans the minimum stays in doubt, even if it reads exactly the minimum. Its advice is on the truck and on any grade in doubt, whatever a tolerance would then make of the load.
- A load that might fail a measure is advised on each grade in doubt, even one that needn't be decided to get the ticket.
- A repeated `sorted` or `contaminant` line counts twice, even with the same name.
- A contract with sliding bands needs no tolerance. Without one, a sure grade gets a ticket however unsure its rate is.
- A band up to 0% is allowed, though no reading is surely within it.
- If no doubt in a weight would withhold the ticket by itself, and all three are 0 kg, the truck is blamed.
- A `dry` weighing isn't compared with the net load.

And these are mine:
- A range that crosses a sliding band's limit leaves the grade in doubt, even if the band on the other side has the same name.
- A line with a control character other than a tab inside it is refused, even a comment, but for the marks of direction that README.md allows. Names are printed on the ticket, and a lone CR could hide the entry after it.
- In looking for a weighing inside a name, any number counts, even one such as `13,080` that a weighing can't have. Marks of direction are ignored in looking for any entry.
- In the table of weighings, a weighing's or a scale's name is shortened after 200 bytes.
- Readings that can't be true are refused: a truck that isn't heavier loaded than empty, a `sorted`, `wet` or `dry` reading of zero, a sample that surely gained weight in drying, contaminants that surely outweigh what was sorted, or `sorted` or `wet` samples that surely outweigh the net load. "Surely" means by more than the scales' steps can explain.
- If a load leaves out one measure and has a mistake in the other's lines, it's refused for that mistake. Until that's mended, nothing shows whether the missing measure is needed.
- Whether a load might be under the minimum also goes by the truck's two weighings alone. Each end of the net load's range is taken to the nearest kilogram.
- A load that's rejected for a measure has the minimum as a reason too if its net load reads under it, even by less than the scales' steps.
- "As read" is the share that the totals read. If a sample reads more dry than wet, that can be below the range, and the range's lowest is shown and advised on instead.
- Weights go down to 0.01 mg and percentages to four decimals. No weight, or total of one kind of weighing, may pass a million tonnes, which keeps the arithmetic exact.
- Of several weighings that add most to a range, the first in the file is blamed, and the others are counted. What each adds is measured before the range is cut off at 0% or 100%, but leaves out any weight that a moisture sample's other weighing rules out.
- An `empty` reading of zero adds only half its step to the net load's range, since the truck can't weigh less than nothing.
- A new sample's weight is rounded up to two digits. If that's more than the net load, the advice is to use finer scales.
- A share within 0.0001 points of a band's limit counts as on it, for advice only.
