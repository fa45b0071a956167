# Reviews

## 2027-01-09, after printing in groups
**No bug was found.**

### What was tried
- About 195,000 pairs of numbers, of up to about 20 million digits each, against `big`. Each was multiplied, squared, divided six ways, printed, grouped and read four ways, in exactly its memory figure. Each job ran both whole and in random slices, in which it was now and then swapped for a copy. The answers and the counts of operations all agreed.
- Those numbers were powers of two and ten and their neighbors, runs of extreme words, near-squares and noise, often at the sizes where the method changes. The dividends included exact ones and those with the largest remainder. Some ran without AVX-512, and a few hundred shorter pairs ran in Wasm and JavaScript.
- All 960,800 texts of up to seven characters from `0`, `1`, `,`, `-`, `+`, a space and `é`, against a separate model of README.md's rules.
- Group sizes of 1, around the number's length, and at both ends of Int.
- Times for 142 jobs at a million digits, and again at over eleven million. No kind of number made a job slow out of proportion, and a million operations took at most 8.1 ms.
- The memory figures against the heap, up to eight million digits, changing an operand during a job, the demo, and a caller that adds the package.

### For the owner to decide
README.md or NOTES.md gives each of these, so none is a bug.
1. **Two numbers can read as one.** `12`, a line break and `34` read as 1234, and so does `1, 234`, with no mistake reported. Someone who pastes a column or a list gets a number that they didn't mean. The rule that blanks are skipped anywhere asks for this.
2. **Commas are refused at any size but three.** 123456789 in fours with commas fails with `UnusableGrouping`, and so does 7 in fives. The ticket allows any size from 1 up, which would give `1,2345,6789` and `7`. It's the open question in NOTES.md.
3. **Copying a huge job freezes the thread,** since it takes no budget. A copy of a printing job took under 1 ms at a million digits, 48 to 234 ms at a hundred million, and 0.5 to 2.3 s at a billion. README.md's "up to 100 ms at a hundred million" was measured on another machine, and two runs of three here were over it. Starting that job took 24 ms at a billion digits.

### What README.md called proved
Four slips were put into a scratch copy, and `stet prove` still passed. README.md read as if each were ruled out, so its wording is corrected. None of them is in the real code.
- A step of planning rewrote a whole number for one operation, through `Banks.place`. The claim of three words counts only reads by `Banks.word`.
- A division's block worked on top of a transform that later blocks need. The claims place those transforms above a figure for a block's lines, but only hold the block itself to the job's whole memory.
- A carry was dropped in the words above the shorter number of a sum.
- The pass that writes decimal digits gave wrong ones. Neither of these last two is among the loops that are proved exact.
