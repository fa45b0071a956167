# Reviews

## 2027-01-09, after printing in groups
**No bug was found.**

### What was tried
- About 195,000 pairs of numbers, of up to about 20 million digits each, against `big`. Each was multiplied, squared, divided six ways, printed, grouped and read four ways, in exactly its memory figure. Each job ran both whole and in random slices, in which it was now and then swapped for a copy. The answers and the counts of operations all agreed.
- Those numbers were powers of two and ten and their neighbors, runs of extreme words, near-squares and noise, often at the sizes where the method changes. The dividends included exact ones and those with the largest remainder. Some ran without AVX-512, and a few hundred shorter pairs ran in Wasm and JavaScript.
- All 960,800 texts of up to seven characters from `0`, `1`, `,`, `-`, `+`, a space and `é`, against a separate model of README.md's rules.
- Group sizes of 1, around the number's length, and at both ends of Int.
- Times for 142 jobs at a million digits, and again at over eleven million. No kind of number made a job slow out of proportion, and a million operations took at most 8.1 ms.
- The memory figures against the heap, up to eight million digits, changing an operand during a job, the demo, and a caller that adds the package.

### For the owner to decide
README.md or NOTES.md gives each of these, so none is a bug.
1. **Two numbers can read as one.** `12`, a line break and `34` read as 1234, and so does `1, 234`, with no mistake reported. Someone who pastes a column or a list gets a number that they didn't mean. The rule that blanks are skipped anywhere asks for this.
2. **Commas are refused at any size but three.** 123456789 in fours with commas fails with `UnusableGrouping`, and so does 7 in fives. The ticket allows any size from 1 up, which would give `1,2345,6789` and `7`. It's the open question in NOTES.md.
3. **Copying a huge job freezes the thread,** since it takes no budget. A copy of a printing job took under 1 ms at a million digits, 48 to 234 ms at a hundred million, and 0.5 to 2.3 s at a billion. README.md's "up to 100 ms at a hundred million" was measured on another machine, and two runs of three here were over it. Starting that job took 24 ms at a billion digits.

### What README.md called proved
Four slips were put into a scratch copy, and `stet prove` still passed. README.md read as if each were ruled out, so its wording is corrected. None of them is in the real code.
- A step of planning rewrote a whole number for one operation, through `Banks.place`. The claim of three words counts only reads by `Banks.word`.
- A division's block worked on top of a transform that later blocks need. The claims place those transforms above a figure for a block's lines, but only hold the block itself to the job's whole memory.
- A carry was dropped in the words above the shorter number of a sum.
- The pass that writes decimal digits gave wrong ones. Neither of these last two is among the loops that are proved exact.

## 2027-01-09, a second review
**Three bugs were found, and the first stops a caller from shipping.** No product, quotient, text or number was wrong.

### Bugs, worst first
1. **A program that adds the package can't be released.**
   - Input: run `stet new . tool` in an empty folder, and `stet add DIR local/pausable`. Delete test/ and what's in src/, save README.md's first example as src/main.stet, and run `stet release`.
   - Right answer: a release. SPEC.md asks for a package that other programs import, and this is README.md's own example. The same project is released if its main doesn't import the package.
   - What happened: after about 90 s, `release: FAILED: 3 claims aren't proved`, at engine/machine.stet:129 and 132 and engine/multiplication.stet:174 of the added copy. Each search reached its limit. A second run and `--thorough` fail in the same way.
   - README.md's examples of groups and of reading each fail on the two claims in machine.stet, and so does `stet prove` of the one for groups. A library that wraps the package fails `stet release --lib js` on all three.
   - These all pass, so they don't show it: the caller's `stet build`, `stet run` and `stet prove deps`, and in the package's own folder, `stet release` and `stet release demo/main.stet`.
2. **In JavaScript, a job takes up to four times its allowance.**
   - Input: in a library that's released with `--lib js`, start a product of two different numbers of 5,190 words (100,000 digits), with its memory figure of 608,560 bytes as the allowance. Measure node 22's heap and array buffers before and after, with the garbage collected.
   - Right answer: at most 608,560 bytes, or a refusal. That's SPEC.md's last rule, and rule 5 in NOTES.md. README.md offers JavaScript, and only warns that it's slower.
   - What happened: the job started, and held 2.45 MB. A hundred of them, which are allowed 61 MB in all, ended node with "heap out of memory" at `--max-old-space-size=128`.
   - Products, divisions, printing and reading took 2.9 to 4.1 times their figures at 10,000 and 100,000 digits, 2.4 to 3.1 times at a million, and 1.1 to 1.2 times at ten million.
3. **A square of 32 to 34 words has about a quarter of the right estimate.** It's slight, since such a job is very short.
   - Input: multiply 2^2048 − 12345 by itself, at a budget of 100.
   - Right answer: an estimate a little over the operations that it takes. NOTES.md says "A square's estimate is a little high", with no limit on its size.
   - What happened: the estimate was 1,817 and it took 7,841, so the bar stood at 0.99 after 61 of the 78 calls that left it running. No other size up to 34,000 words had a low estimate.

### For the owner to decide
**Without AVX-512, reading ten million digits is no faster than `big`'s blocking read.** NOTES.md says that it takes less time, and README.md says that this is only measured. With `--no-avx512`, the job's median was within 2% of `big`'s in one call, 3% over it at a budget of 200,000, and 20% over it at 10,000 (510 ms against 425). With AVX-512, or at a million digits, the rule held easily.

### What else was tried
- About 36,000 pairs of numbers against `big`, multiplied, squared, divided, printed and read in random slices. They were made of the largest 16-bit digits, in waves that strain a transform's rounding. Others had products next to a power of two, or chunks that are all nines. Some ran in `--min`, `--dev` and `--no-avx512` builds.
- A product, a division, printing in threes and reading back at a hundred million digits, and a product and a division of about 580 million digits by 4 million. They were checked by residues or known answers. No call of a million operations took over 15 ms. A number after 4.4 billion blanks was read correctly.
- The estimates of about 400,000 jobs of up to ten million digits. Each long job's was within a fifth, apart from README.md's exceptions, and no text with blanks overran its estimate.
- The time of every call at a million digits in JavaScript and Wasm, where the answers matched node's BigInt, and twenty reading jobs taking turns in JavaScript. A call's time didn't grow with the operands.
- Copies of one paused job on several cores, in tasks that take turns, and passed in and out of isolated tasks. Also negative allowances.
