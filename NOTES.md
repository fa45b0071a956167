# Notes

## Open questions
- **How far down does Karatsuba's method have to go?** SPEC.md calls for it, so it splits every product whose factors both have over 8,191 words (about 158,000 digits), and a million-digit product goes through three levels of it. Below that size, the smaller products are worked out by Fourier transforms or by schoolbook multiplication, which SPEC.md doesn't mention. Using Karatsuba's method there too would make a million-digit product many times slower.
- **How close does an estimate have to be?** SPEC.md doesn't say. Numbers can be built for which long division, which is used for a divisor or quotient of up to about six words, corrects its guesses and does up to twice the work. The estimate is made from the sizes and never changes, so the bar waits at 0.99 for those numbers, for about 3 ms at a million digits. The alternative is to add each correction to the estimate as it's done, which would keep the bar moving, but `estimate` would then change during a job.
- **Do starting and copying a job count against a budget?** They take none here. Starting a job works out what it needs and has the allocator reserve zeroed memory, and copying one copies that memory. Neither does arithmetic on the operands, but a copy can miss a frame at about a hundred million digits, and a start or a refusal at about a billion. The alternative is to give them budgets too, so that each could take several calls.
- **Should reading decimal text be a job too?** SPEC.md names only printing, so it isn't. An app that parses a pasted number with `big` still blocks while it does, for about 30 ms at a million digits and half a second at ten million.

## Rules that must always hold
1. No call does more word operations than the budget that I gave it.
2. The answer is right, and is the same however I slice the work.
3. A job gets done even if I only ever grant one operation at a time.
4. My operands are never changed, whether the job runs, finishes or is canceled.
5. A job that needs more memory than I allow is refused before it takes any, and one that starts never asks for more.
6. A copy of a job goes its own way: running or canceling one doesn't affect the other.

## Other rules
- A budget of 0 does nothing, and a negative one is the caller's bug, and panics.
- Dividing by zero fails with `DivisionByZero`, even if the allowance is too small as well.
- Advancing a job that has finished or been canceled does nothing.
- Canceling a finished job discards its answer, unless that was already taken. Its status becomes `canceled`, but `has_finished` stays true and its fraction stays 1.
- A job with nothing to do, such as a product with zero, has finished as soon as it starts.
- A square's estimate is a little high, because the job only finds out that its factors are equal as it runs.
- A division's estimate allows for its being exact, so one with a short quotient usually finishes a little early, from as low as 0.83.
- A job takes the same number of operations however it's sliced.
- The progress fraction never goes back, and is only 1 when the job has finished.
