# Notes

## Open questions about the spec

- **What is a "ratio of polynomials"?** It could be the term itself, a(n) = P(n)/Q(n), or the step
  from one term to the next, a(n)/a(n-1) = P(n)/Q(n). The server tries both. A generating function
  that is such a ratio is the same thing as a linear recurrence.
- **What is "simplest"?** Here it is the formula with the fewest fitted numbers, however many digits
  they have.
- **What is a "call"?** Here it is one TCP connection.
- **Should the server ask for terms when it has no guess?** It doesn't, since terms are costly and
  the spec asks for them only to test survivors. The call ends with no answer.
- **Is a term "supplied" before the server has asked for it?** Here it isn't. If `1 2 3` is followed
  at once by a(3) = 4 and a(4) = 99, the answer is `n + 1`, tested, and the 99 is never read. The
  server could instead read the terms that have arrived before it answers.
- **Should `1,000` be refused?** Commas separate terms, so it's read as 1 and 0, with no warning.
  Refusing leading zeros would catch that one, but not `1,234`.
- **Should a fresh term have more room than an opening one?** Both have 1,000 digits. So the server
  may ask for a longer term, and then end the call with an error when it gets the right one.
- **Should waiting calls be able to fill the server?** They can, since none is ever dropped. With a
  limit of 1,024 open files, 704 of them get every new call refused. The alternative is to drop the
  one that has waited longest, which breaks rule 5.
- **Should the server ask for terms that can't finish a test?** It does. Three strands with `tests=20`
  need 60 terms, so it asks for its limit of 50 and answers `untested`. It could say so at the start.
- **Should a method race again while its guess stands?** It doesn't, so it can miss a smaller
  interleaving that a fresh term allows. `0 0 1 1` and seven zeros gets a formula of size 8 after one
  more zero, but opening with all twelve terms gets one of size 6.
- **Should a constant ratio after zeros be a term ratio?** It's left to the recurrence, where each zero
  adds 2 to its size. So `0 0 1 2 4 8` has no guess, and it takes a seventh term to get one.
- **Should an interleaving say that it skipped a formula that was too large?** It doesn't, if another
  split works, even when the skipped one had fewer numbers.

## Rules that must always hold

1. Every standing guess reproduces every term that I supplied, exactly.
2. A formula is called tested only after it predicted a term that wasn't used to fit it.
3. A guess is retracted when it gets a term wrong, and only then.
4. The answer is the simplest guess still standing, and its predictions follow from its formula.
5. Waiting for one sequence's next term never delays another sequence, and I may take as long as I
   need.
6. The formula that I read is the formula that was checked.

## Other rules that a user would notice

- Guesses arrive, and get their ids, in the order that the methods finish, which can vary between
  runs. The answer's formula doesn't vary.
- Two methods may each guess the same sequence, in different forms.
- The server only asks for a term once every method in the race has finished.
- Terms that are sent before they're needed are read in order, as each is asked for.
- A line only counts once its newline has arrived. If the notebook closes its sending side first, an
  opening gets no reply, and a term is taken as `stop`.
- A malformed line, or a term with an index that wasn't asked for, ends the call with an error.
- The opening line, and the rest of any line that has begun, may not stall for more than 60 seconds.
- A shutdown doesn't wait for a term, and waits at most a few seconds for a search. The call ends with
  an error, and can be opened again later with up to 100 of its terms.
- Only a recurrence allows for irregular first terms, apart from zeros before a term ratio. For the
  other methods, leave those terms out and use `from`.
- Of a method's formulas with the same size, the simplest has the fewest strands, or the denominator of
  lowest degree. Each strand's formula is chosen as an answer would be.
- A term ratio that reaches 0 needs its term to spare by then, as later zeros would fit any ratio.
- A method only gives up if it has a formula. An interleaving skips a split whose formula is too large,
  and only gives up if no other split works. A ratio only gives up if the formula that's too large is
  its simplest.
