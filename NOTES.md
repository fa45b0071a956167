# Notes

## Rules that must always hold
1. No call does more word operations than the budget that I gave it, whatever is in my numbers or my text.
2. The answer is right, and is the same however I slice the work. From reading, I get exactly the number that my text spells, or else its first mistake.
3. A job gets done even if I only ever grant one operation at a time.
4. My operands are never changed, whether the job runs, finishes or is canceled. A text is an operand too, and is never copied.
5. A job that needs more memory than I allow is refused before it takes any, and one that starts never needs more than it reserved, whatever is in my text. What it needs is its memory figure, which is the same in every build. In JavaScript, it holds at most five times that, plus 10,000 bytes.
6. A copy of a job goes its own way: running or canceling one doesn't affect the other.
7. Whatever the package prints reads back as the same number.
8. Taking the separators out of a grouped number leaves exactly what printing without groups gives.
9. Every group but the first has exactly the size that I asked for, however I slice the work.
10. A program that adds the package can be released, whichever of its jobs it uses.
11. A square of any size takes no more operations than its estimate, which is at most a fifth over.

## Other rules
- Karatsuba's method splits a product only if both factors have over 8,191 words. Shorter ones go to a transform, or to schoolbook multiplication.
- An estimate is made from sizes and never changes during a job, even where a short division then overruns it.
- Starting and copying a job take no budget.
- A budget of 0 does nothing, and a negative one is the caller's bug, and panics.
- Dividing by zero fails with `DivisionByZero`, even if the allowance is too small as well.
- Groups are counted from the last digit, and the first has from one digit up to the size. One comma or space goes between each group and the next, and none at either end or after the sign, which isn't a digit.
- A grouping is refused if its size is under 1, or if it has commas and its size isn't 3, even for a number that's too short to get a comma. That fails with `UnusableGrouping`, even if the allowance is too small as well, and so does asking for its memory figure. A size has no upper limit.
- Advancing a job that has finished or been canceled does nothing.
- Canceling a finished job discards its answer, unless that was already taken. Its status becomes `canceled`, but `has_finished` stays true and its fraction stays 1.
- A job with nothing to do, such as a product with zero, has finished as soon as it starts.
- A square of 35 words or more has a high estimate, because the job only finds out that its factors are equal as it runs. Factors that only look equal at their ends get the same estimate, which is within a fifth for them too.
- A division's estimate allows for its being exact, so one with a short quotient usually finishes a little early, from as low as 0.83.
- A job takes the same number of operations however it's sliced.
- The progress fraction never goes back, and is only 1 when the job has finished.
- Starting to read looks only at the text's length, and the estimate and the memory figure depend on nothing else. So too small an allowance is refused even if the text has a mistake.
- Looking at a text is work, whether it's checked, skipped or converted, and one operation covers at most eight bytes.
- Finding a mistake takes at most two operations for each byte before it, plus 100. The job then finishes with a full bar.
- The estimate for a long text of plain digits with no leading zeros is within a fifth of the truth. Other texts may finish early.
- At a million plain digits and at ten million, reading takes at most twice the operations and the memory that printing does. It takes less time than `big`'s blocking read at a million digits, and at ten million on a machine with AVX-512.
