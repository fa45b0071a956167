# Notes

## Rules that must always hold
1. No call does more word operations than the budget that I gave it, whatever is in my numbers or my text.
2. The answer is right, and is the same however I slice the work. From reading, I get exactly the number that my text spells, or else its first mistake.
3. A job gets done even if I only ever grant one operation at a time.
4. My operands are never changed, whether the job runs, finishes or is canceled. A text is an operand too, and is never copied.
5. A job that needs more memory than I allow is refused before it takes any, and one that starts never needs more than it reserved, whatever is in my text. What it needs is its memory figure, which is the same in every build. In JavaScript, it holds at most five times that, plus 10,000 bytes.
6. A copy of a job goes its own way: running or canceling one doesn't affect the other.
7. Whatever the package prints reads back as the same number.
8. A grouped number is exactly what printing without groups gives, with separators added. Every group but the first has exactly the size that I asked for.
9. A program that adds the package can be released, whichever of its jobs it uses.
10. A square of any size takes no more operations than its estimate, which is at most a fifth over.

## Other rules
- An estimate is made before the job has looked through its numbers, so it allows for what they may turn out to be. A square of 35 words or more has a high one, and factors that only look equal at their ends get the same, which is within a fifth for them too. A division's allows for its being exact, so one with a short quotient usually finishes a little early, from a fraction as low as 0.83.
- A job takes the same number of operations however it's sliced.
- A job with nothing to do, such as a product with zero, has finished as soon as it starts.
- `advance` does nothing if its budget is 0 or the job has finished. A negative budget is the caller's bug, and panics.
- Canceling a finished job discards its answer, unless that was already taken. Its status becomes `canceled`, but `has_finished` stays true.
- If the allowance is too small, dividing by zero still fails with `DivisionByZero`, but a text that has a mistake is refused with `OverAllowance`.
