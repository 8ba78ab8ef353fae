# Notes

## Rules that must always hold

1. Every standing guess reproduces every term that I supplied, exactly. It's retracted when it gets a
   term wrong, and only then.
2. A formula is called tested only after it predicted a term that wasn't used to fit it.
3. The answer is the simplest guess still standing, and its predictions follow from its formula.
4. The formula that I read is the formula that was checked.
5. A holonomic formula, alone or as a strand, is only guessed if my terms determine it with two to spare.
6. Waiting for one sequence's next term never delays another sequence, and I may take as long as I need.
7. My opening line either gets an error, or is read as one term for each number that spaces, tabs or
   commas set apart. Digits are never joined across a comma.
8. A reply that the server reads is accepted, or I'm told that it wasn't, unless it's blank. A refused
   or blank line changes no term, guess or test.
9. If the simplest standing guess is right about a term that I'm asked for, the server accepts that term.
10. The server never asks for more than M terms while it has no guess, where M is my `explore` option.
11. With `reuse`, my opening's last terms only test a guess if its method makes that same guess without
    them. The option never changes which guesses my opening gets, and I'm never asked for more terms
    than I would be without it.

## Other rules that a user would notice

Calls:

- Guesses arrive, and get their ids, in the order that the methods finish, which can vary between
  runs. The answer's formula doesn't vary. The `tested` lines for reused terms come in order of id.
- Two methods may each guess the same sequence, in different forms or in the same words.
- A method whose guess stands doesn't race again, even if a fresh term would allow it a smaller formula.
- The server only asks for a term once every method in the race has finished.
- Terms that are sent before they're needed are read in order, as each is asked for.
- White space in a blank line may be any of Unicode's. A comma isn't white space.
- Leading zeros count towards a term's 1,000 digits. With no guess, the server can't tell how long the
  next term is, so it may ask for one that's too long to send.
- A waiting call is never dropped to make room. If waiting calls fill the server, new calls get an error.
- A shutdown doesn't wait for a term, and waits at most a few seconds for a search. The call ends with
  an error, and can be opened again later with up to 100 of its terms.

Formulas:

- Of a method's formulas with the same size, the simplest has the fewest strands, or the denominator of
  lowest degree. Each strand's formula is chosen as an answer would be.
- A recurrence allows for any number of irregular first terms, and a term ratio only for zeros. So a
  constant ratio after zeros is a recurrence, where each zero adds 2 to the size, and not a term ratio.
  With up to three zeros it's also a holonomic formula, where each adds 1. For a start that no method
  allows, leave those terms out and use `from`.
- A term ratio that reaches 0 needs its term to spare by then, as later zeros would fit any ratio.
- A holonomic formula gives no term where Q is 0, even if its equation holds there. So its predictions
  end at such a term, and a fresh term there retracts it.
- A method only gives up if it has a formula, so terms that go on after reaching 0 never get
  `gave_up term_ratio`. A ratio, or the holonomic method, only gives up on the formula that it would
  guess. An interleaving skips a split whose formula is too large, even the smallest, and only gives up
  if no other split works. Giving up is having no guess: the server still explores, and the method may
  give up again after each term. No `gave_up` is sent for an opening that `reuse` has shortened.
