# Reviews

The owner has decided all fourteen questions below. Cases 3, 9, 11, 13 and 14 were mended, and the others stay as they are. NOTES.md and README.md have today's rules.

## 2027-01-07, after the contract's minimum (b5bbcc5)
**No bug found.**

### What was tried
- 24,000 random contracts and loads, against a separate model in exact fractions. They had flat and sliding bands, tolerances, minimums near the net load, and shares on a band's limit. The exit codes, shares, payable weights, payable ranges and the minimum as a reason all agreed. Each of about 40,000 advised samples halved the range or decided the grade, as promised.
- The 16 given cases, and each edge of a minimum on scales of 20 kg, 1 kg and 500 g.
- Odd numbers and text: commas, signs, exponents, millions of digits, a byte order mark, CR LF, UTF-16, and control and invisible characters.
- Files that were swapped, doubled, empty, cut at every byte, or reached through a link or a pipe. The program's output as its input, and a full or closed output.
- Two million bands (2.6 s), 400,000 weighings (0.7 s) and a name of 10 MB (0.4 s).

### For the owner to decide
Each of these was seen, and could hurt a user. The most likely comes first. The contract is examples/contract.txt unless another is named.

1. **Should a load of exactly the minimum get its ticket?** The ticket on minimums says that it's enough, and that anything less is rejected. With `minimum 5 t` and a 20 kg scale, net loads of 5,000 kg and 4,980 kg both get "NET LOAD IN DOUBT" and exit 3. On a 1 kg scale, so do 5,000 kg and 4,999 kg. Exactly 5,000 kg got its ticket only with a step of 500 g. The advice is to weigh the truck on a finer scale, but by then it has been unloaded, and there's no other way to settle the load. This follows the spec's rule on rejections, and is question 1 in NOTES.md.
2. **Should a net load in doubt also say what else would withhold the ticket?** Take examples/sliding-contract.txt with `minimum 5 t`, a net load of 5,000 kg on a 20 kg scale, and 40 g of paper dried to 34 g on a 1 g scale. The only advice is a finer truck scale. With one, there's still no ticket, as moisture makes 230 kg of doubt. It goes the other way too: 500 g dried to 450 g is told to take a new sample, though a finer truck scale alone gets the ticket.
3. **Should an entry that's run into a name be refused?** A name takes the rest of its line. If `minimum 5 t` is appended to a contract with no final newline, it becomes part of the last grade's name, and a 4,300 kg load gets a ticket for 4,130 kg. Nothing on that ticket shows it.
4. **Should a line that's entered twice be refused?** With the `sorted` line of examples/settled.txt repeated, the contaminants' share halves, and the ticket pays 17,797 kg in place of 17,442 kg. Both lines are in its table, but there's no warning. A repeated `contaminant` line counts again too, even with the same name. A repeated `wet` or `dry` line is refused.
5. **Should a file that's cut off inside a name be settled?** You've decided that one cut off between two entries is. So is a contract that ends at `deduct 2%  grade d`, and it rejects a load with 15.5% moisture that the whole contract pays 16,374 kg for.
6. **Should a contract with sliding bands need a tolerance?** Without one, a sure grade gets a ticket however unsure its rate is. With examples/sliding-contract.txt less its tolerance, 18,160 kg and 40 g dried to 34 g get a ticket for 17,104 kg. Its range, which is printed, is 16,675 kg to 17,546 kg.
7. **Should the truck be blamed when it makes no doubt?** If all three doubts in a weight are 0 kg, the tie goes to the truck, as you specified. Take a tolerance of 1%, and bands that deduct 100% above 5% contaminants and above 18% moisture. A load that reads 5.004% and 18.04% has a range of 0 kg to 18,180 kg, because of its samples, but is told only to use a finer truck scale. On a 1 g truck scale it's still in doubt. Rounding gave the same tie once in the random loads, with a tolerance of 0 kg.
8. **Should a `dry` weighing be compared with the net load?** Only `wet` and `sorted` are. A net load of 600 kg and `wet 620 kg`, all on a 20 kg scale, with `dry 625 kg` on a 100 g scale, gets a ticket for 588 kg. Each pair of readings could be true, but not all of them, as the load is at most 620 kg. It takes a sample about as heavy as the load, or a scale that's far too coarse for it.

## 2027-01-07, a second look at the same program (7fccf3d)
**No bug found.**

### What was tried
- 20,000 random loads, with every line of the report but the advised weights compared with a new model in exact fractions. That took in 14,000 paragraphs of blame with their ties and percentages, the three doubts in a weight, and the grades taken as read. The loads had shuffled lines, mixed units, zero readings, steps down to 0.01 mg and weights of up to 900,000 t. All agreed, and `stet release` printed the same as `stet build`.
- Advice on and beside a limit, for a reading of zero, for a band up to 0%, and when two doubts meet.
- Names in Japanese, Persian and Hebrew, accents written in two ways, no-break spaces, seven odd line separators at each place in a line, comments after an entry, and a grade named `rejected`. Names of a million flags, accents or words took 0.2 s at most, and 100,000 samples with nearly the same long name took 1.6 s.
- Wrong arguments, a folder, and odd file names. A load that was replaced over and over during 1,000 runs, or came slowly through a pipe. Output to a pipe that doesn't block, and to a file that reached its size limit (exit 4).

### For the owner to decide
Each of these was seen, and is in addition to the eight above. The most likely comes first. The contract is examples/contract.txt unless another is named.

9. **Should the truck be blamed when only a new sample can get the ticket?** Add `tolerance 1.5%`, and take a net load of 1,800 kg on a 20 kg scale, 1.86% contaminants, and 125 g dried to 112 g on a 1 g scale. The truck makes 38 kg of doubt and moisture 35 kg, so the only advice is a finer truck scale. But the truck's doubt is split between the two sides, and moisture's is all on one, past the tolerance of 27 kg. A 1 g truck scale still gets no ticket, while 500 g dried to 448 g gets one on the old truck scale. This follows rule 8 in NOTES.md. Unlike question 7, it takes no tie or odd contract, only a light load.
10. **Should a load that might fail be told which doubt matters?** With examples/sliding-contract.txt, take 18,160 kg, 500 g of contaminants in 50 kg, and 225 g dried to 185 g. The first advice is to sort 110 kg, and that no sample is sure to decide that grade. Sorting isn't needed: 1,000 g dried to 822 g gets the ticket by itself.
11. **Should a load that surely fails need all its samples?** With `minimum 5 t`, a 4,300 kg load with no samples gets "there's no 'sorted' line" and exit 2. One with 10% contaminants and no moisture sample gets "there's no 'wet' line". So the buyer has to sort and dry, or make up readings, to print a rejection that those samples can't change.
12. **Should a band up to 0% be refused?** No reading is surely within it. With `contaminants up to 0% deduct 0% grade spotless` as the first band, a load with 0 g of contaminants gets no ticket, and one with 1 g does. If it's the only band for contaminants, a load with 0 g gets none even with `tolerance 100%`, and nothing says that the contract is the cause.
13. **Should a point between thousands be caught?** `minimum 5.000 kg`, as much of Europe writes five tonnes, is read as 5 kg. A 4,300 kg load then gets a ticket for 4,130 kg, which doesn't show the minimum. The same slip in `loaded 31.240 kg` is caught by the scale's step.
14. **Should a name be allowed a mark of direction?** A Hebrew supplier's name with the invisible mark U+200F, which pasted text often has, gets "the line has a control character" and exit 2. The message gives the line, but not the character or where it is.
