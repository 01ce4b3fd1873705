# Notes

## What must always hold
1. My payable weight plus all deductions equals my net load, to the kilogram.
2. I'm never docked twice for the water in the contaminants.
3. My load is rejected only when its whole range of possible results fails the contract, whatever a sample that I left out would have shown.
4. I never get a ticket for a load that might fail the contract, by a measure or by being under the minimum, or for one that leaves out a measure. That means all of a measure's lines, since nothing shows that one sample of several is missing.
5. Any other load gets a ticket just when the scales' steps can't matter. Without a tolerance, that's when they couldn't have changed its grade. With one, it's when they couldn't put my ticket further than that from what perfect scales would have paid me.
6. What perfect scales would have paid me is within the payable range that I'm shown, and that range is no wider than the scales' steps make it.
7. A new sample of the size that I'm told narrows the range as far as I'm promised.
8. The weighing that I'm told to blame is the one whose step adds most to its range, which is a measure's or the net load's. When my weight is in doubt, I'm told of every doubt that would withhold my ticket by itself, or else of the one that moves my payable weight most.
9. A wetter or dirtier load of the same weight never pays more. Between two tickets, that goes by their shares as read.
10. A minimum never changes the deductions or the payable weight on a ticket that I get.

## Other rules
### Reading the files
- A file that's cut off between two entries, or inside a name, is settled on what's left.
- A line with a control character other than a tab inside it is refused, even a comment, but for the marks of direction that README.md allows.
- A name in a contract is refused if it has `minimum`, `tolerance` or `deduct`, even ending a longer word, and then a word that starts with a digit.
- A name in a load is refused if it has a number, a unit and `on` as three words in a row. Any number counts, even `13,080`. Marks of direction hide no entry in either file's names.
- A contract may have one tolerance and one minimum, anywhere in it. A minimum is at least 1 kg.
- A sliding band's second rate has to be above its first, and its limit above 0%. It never counts as one with a neighbor, so a range that crosses its limit leaves the grade in doubt, even if both have the same name.
- Weights go down to 0.01 mg and percentages to four decimals. No weight, or total of one kind of weighing, may pass a million tonnes, which keeps the arithmetic exact.
- Readings that can't be true are refused: a truck that isn't heavier loaded than empty, a `sorted` reading of zero, a sample that surely gained weight in drying, or contaminants that surely outweigh what was sorted. "Surely" means by more than the scales' steps can explain.
- If a load leaves out one measure and has a mistake in the other's lines, it's refused for that mistake.

### The verdict
- The net load's range comes from the truck's two weighings alone, with each end taken to the nearest kilogram. The samples' own weight doesn't raise it, which is the one exception to rules 5 and 6.
- A doubt between two grades is a doubt even if both have the same rate.
- If a sample reads more dry than wet, the share that the totals read can be below the range. The range's lowest is then taken as read.
- A load that's rejected for a measure has the minimum as a reason too if its net load reads under it, even by less than the scales' steps. The minimum comes ahead of any other reason.
- A rejection has no row for a measure that was left out.
- In the table of weighings, a weighing's or a scale's name is shortened after 200 bytes.

### Blame and advice
- Blame goes by a range's width, wherever the band's limit lies. With a reading of zero, or a range that's cut off at 0% or 100%, a finer scale for another weighing may do more to decide the grade.
- An `empty` reading of zero adds only half its step to the net load's range, since the truck can't weigh less than nothing.
- Doubts are advised on in the order truck, contaminants, moisture. A tie for the largest goes to the first of those, even if all three are 0 kg. The advice on the truck is always a finer scale.
- A load that might fail a measure or the minimum is advised on each grade in doubt, even one that needn't be decided to get the ticket.
- A new sample's weight is rounded up to two digits. If that's more than the net load, the advice is to use finer scales.
- A share within 0.0001 points of a band's limit counts as on it, for advice only.
