# Notes

## Open question

- Is it right that terms which go on after reaching 0 never get `gave_up term_ratio`? They have no term
  ratio, and a method only gives up if it has a formula. But a few contrived calls did get that line, so
  this is an exception to the ticket's "same lines as today". Keeping it would take the slow search.

## Rules that must always hold

1. Every standing guess reproduces every term that I supplied, exactly.
2. A formula is called tested only after it predicted a term that wasn't used to fit it. So my opening's
   last terms only test a guess if its method makes that same guess without them.
3. A guess is retracted when it gets a term wrong, and only then.
4. The answer is the simplest guess still standing, and its predictions follow from its formula.
5. Waiting for one sequence's next term never delays another sequence, and I may take as long as I
   need.
6. The formula that I read is the formula that was checked.
7. My opening line is either refused, or read as one term for each number that spaces, tabs or commas
   set apart. Digits are never joined across a comma.
8. If the simplest standing guess is right about a term that I'm asked for, the server accepts that term.
9. The server never asks for more than M terms while it has no guess, where M is my `explore` option.
10. A holonomic formula, alone or as a strand, is only guessed if my terms determine it with two to
    spare. Every rule above holds for it too.
11. The `reuse` option never changes which guesses an opening gets.
12. I'm never asked for more terms with `reuse` than I would be without it.
13. A reply that the server reads is accepted, or I'm told that it wasn't, unless it's blank.
14. A refused or skipped line changes no term, guess or test.

## Other rules that a user would notice

- Guesses arrive, and get their ids, in the order that the methods finish, which can vary between
  runs. The answer's formula doesn't vary.
- Two methods may each guess the same sequence, in different forms or in the same words.
- A method whose guess stands doesn't race again, even if a fresh term would allow it a smaller formula.
- The server only asks for a term once every method in the race has finished.
- The `tested` lines that come from reused terms follow all of the opening's guesses, in order of id.
- A method that gives up on a shortened opening sends no `gave_up`. It just hasn't made the guess from
  those terms.
- A method that gave up has no guess, so the server still explores, and the method may give up again
  after each term.
- With no guess, the server can't tell how long the next term is. If it has over 1,000 digits, sending
  it ends the call with an error.
- Terms that are sent before they're needed are read in order, as each is asked for.
- White space in a blank line may be any of Unicode's. A comma isn't white space.
- Leading zeros count towards a term's 1,000 digits, so a reply that's padded past them ends the call.
- The opening line, and the rest of any line that has begun, may not stall for more than 60 seconds.
- A waiting call is never dropped to make room. If waiting calls fill the server, new calls are refused.
- A shutdown doesn't wait for a term, and waits at most a few seconds for a search. The call ends with
  an error, and can be opened again later with up to 100 of its terms.
- A recurrence allows for any number of irregular first terms, a holonomic formula for up to three, and
  a term ratio only for zeros. Otherwise, leave those terms out and use `from`.
- A constant ratio after zeros isn't a term ratio. It's a recurrence, where each zero adds 2 to the size,
  and with up to three zeros it's also a holonomic formula, where each adds 1.
- A holonomic formula gives no term where Q is 0, even if its equation holds there. So its predictions
  end at such a term, and a fresh term there retracts it.
- Of a method's formulas with the same size, the simplest has the fewest strands, or the denominator of
  lowest degree. Each strand's formula is chosen as an answer would be.
- A term ratio that reaches 0 needs its term to spare by then, as later zeros would fit any ratio.
- A method only gives up if it has a formula. An interleaving silently skips a split whose formula is
  too large, even if it has the fewest numbers, and only gives up if no other split works. A ratio, or
  the holonomic method, only gives up if the formula that's too large is the one that it would guess.
