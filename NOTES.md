# Notes

## Open questions about the spec
1. **Does a band deduct a flat rate?** I took it so: each band is a grade with one rate. A contract that deducts "1% for each 1% above 10%" can only be approximated, by narrow bands.
2. **Are contaminants picked out of the moisture samples?** I took it that they are, and that contaminants are weighed wet, as found. If wet rubbish is left in a moisture sample, its water raises the paper's moisture grade too, and no reading shows that.
3. **Who decides a load that lies on a band's limit?** No sample can. The command keeps reporting the doubt, with the payable range, and leaves it to the buyer and the supplier.
4. **Who gets the fractions of a kilogram?** I gave them to the supplier: each deduction is rounded down.
5. **Which weighing "leaves the grade in doubt"?** I blame the one that adds most to the range's width, wherever the band's limit lies. A reading of zero widens only the top of a range, and a range that's cut off at 0% or 100% has only one end that can move. In those cases, a finer scale for another weighing may sometimes do more to decide the grade. Take 50 kg sorted, with glass of 0 g on a 100 g scale and film of 510 g on a 30 g scale, against a limit of 1%. The glass is blamed, but if both are truly as read, only a finer scale for the film decides the grade. The alternative is to blame the weighing that adds most on the limit's side of the reading.
6. **Does a doubt matter if both grades have the same rate?** I took it that it does, since the ticket names the grade. The alternative is a ticket with both names, as the payable weight is the same.
7. **Should a file have to end with a closing line?** It needn't now, so one that's cut off between two samples or two bands reads as complete, and is settled on what's left.

## What must always hold
1. My payable weight plus all deductions equals my net load, to the kilogram.
2. I'm never docked twice for the water in the contaminants.
3. My load is rejected only when its whole range of possible results fails the contract.
4. A ticket is issued only when no scale's step could have changed my load's grade.
5. What perfect scales would have paid me is within the payable range that I'm shown.
6. A new sample of the size that I'm told narrows the range as far as I'm promised.
7. My load is left in doubt only when the scales' steps could have changed its grade, and my payable range is no wider than they make it.
8. The weighing that I'm told to blame is the one whose step adds most to the range.

## Other rules
- A line with a control character other than a tab inside it is refused, even a comment. Names are printed on the ticket, and a lone CR could hide the entry after it.
- In the table of weighings, a weighing's or a scale's name is shortened after 200 bytes.
- Readings that can't be true are refused: a truck that isn't heavier loaded than empty, a sample of zero, a sample that surely gained weight in drying, contaminants that surely outweigh what was sorted, or `sorted` or `wet` samples that surely outweigh the net load. "Surely" means by more than the scales' steps can explain.
- The least payable weight comes from the truck's two weighings, even if the samples show that the load weighed more. That's the one exception to rule 7, and takes a load that's within the truck scales' steps of its samples' weight.
- "As read" is the share that the totals read. If a sample reads more dry than wet, that can be below the range, and the range's lowest is shown and advised on instead.
- Weights go down to 0.01 mg and percentages to four decimals. No weight, or total of one kind of weighing, may pass a million tonnes, which keeps the arithmetic exact.
- Of several weighings that add most to a range, the first in the file is blamed, and the others are counted. What each adds is measured before the range is cut off at 0% or 100%, but leaves out any weight that a moisture sample's other weighing rules out.
- A new sample's weight is rounded up to two digits. If that's more than the net load, the advice is to use finer scales.
- A share within 0.0001 points of a band's limit counts as on it, for advice only.
