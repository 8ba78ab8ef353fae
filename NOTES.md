# Notes

## Open questions about the spec

- **What is a "ratio of polynomials"?** It could be the term itself, a(n) = P(n)/Q(n), or the step
  from one term to the next, a(n)/a(n-1) = P(n)/Q(n). The server tries both. A generating function
  that is such a ratio is the same thing as a linear recurrence.
- **What is "simplest"?** Here it is the formula with the fewest fitted numbers, however many digits
  they have.
- **What is a "call"?** Here it is one TCP connection.
- **Should the server ask for terms when it has no guess?** It doesn't, since terms are costly and
  the spec asks for them only to test survivors. The call ends with no answer.

## Rules that must always hold

1. Every standing guess reproduces every term that I supplied, exactly.
2. A formula is called tested only after it predicted a term that wasn't used to fit it.
3. A guess is retracted when it gets a term wrong, and only then.
4. The answer is the simplest guess still standing, and its predictions follow from its formula.
5. Waiting for one sequence's next term never delays another sequence, and I may take as long as I
   need.
6. The formula that I read is the formula that was checked.

## Other rules that a user would notice

- Guesses arrive, and get their ids, in the order that the methods finish, which can vary between
  runs. The answer's formula doesn't vary.
- Two methods may each guess the same sequence, in different forms.
- The server only asks for a term once every method in the race has finished.
- Terms that are sent before they're needed are read in order, as each is asked for.
- A malformed line, or a term with an index that wasn't asked for, ends the call with an error.
- The opening line, and the rest of any line that has begun, may not stall for more than 60 seconds.
- A shutdown doesn't wait for a term, and only waits a few seconds for a search. The call ends with an
  error, and can be opened again later with all its terms.
- Only a recurrence allows for irregular first terms, apart from zeros before a term ratio. For the
  other methods, leave those terms out and use `from`.
- Of a method's formulas with the same size, the simplest has the fewest strands, or the denominator of
  lowest degree. Each strand's formula is chosen as an answer would be.
- A constant ratio is left to the recurrence, even after zeros, each of which adds 2 to its size. So
  `0 0 1 2 4 8` has no guess until it has a seventh term.
- A term ratio that reaches 0 needs its term to spare by then, as later zeros would fit any ratio.
- An interleaving skips a split whose formula is too large, and only gives up if no other split works.
  A ratio only gives up if the formula that's too large is its simplest.
