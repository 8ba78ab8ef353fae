# Guess the Sequence

You've counted the first dozen cases of something, and you suspect that there's a formula. This server
looks for one. You send it the terms, and it tries several kinds of formula at once, in exact arithmetic.

A formula can fit by coincidence, so the server then asks you to compute another term, and drops each guess
that got it wrong. You may take as long as you need. It ends with the simplest formula that's left, and
what that predicts for the next ten terms.

## Asking a question

Build the server and start it:

    stet build
    tmp/main --listen 127.0.0.1:9000

It saves nothing, and has no sign-in or encryption, so listen on an address that you trust.

Do the Catalan numbers 1, 1, 2, 5, 14, ... obey a simple rule? To ask, paste this into another terminal,
in this folder. It gives the Python client a function that computes a term, and has it send the first 12.

```sh
PYTHONPATH=client python3 - <<'END'
from math import comb
from notebook import investigate

for line in investigate(lambda n: comb(2 * n, n) // (n + 1), 12):
    print(line)
END
```

It prints:

```text
guess 1 term_ratio a(0) = 1, a(n) = (4*n - 2)*a(n-1)/(n + 1)
need 12
tested 1
answer 1 tested term_ratio a(0) = 1, a(n) = (4*n - 2)*a(n-1)/(n + 1)
predict 13 742900
predict 14 2674440
predict 15 9694845
predict 16 35357670
predict 17 129644790
predict 18 477638700
predict 19 1767263190
predict 20 6564120420
predict 21 24466267020
predict 22 91482563640
done
```

The server guessed a formula and asked for a(12). The client computed it, and the formula had it right.

That's all that `tested` promises: the formula gives every term that you supplied, including at least one
that wasn't used to fit it. It isn't a proof, and the very next term could refute it. An `untested` answer
gives your terms too, but hasn't passed all its tests. If no formula fits, there's no `answer` line.

`investigate` also takes the options below, as `first`, `tests`, `explore` and `reuse`. With `tests=3`, a
formula has to predict three terms. With `explore=5`, the client computes up to five more terms if nothing
fits. With `reuse=1`, the twelfth Catalan number is the test, and it computes no more.

If the server refuses a term, such as `4.0`, the client doesn't compute it again. It stops the call, yields
the remaining lines with any answer, and then raises the reason as a `RuntimeError`.

In a notebook, run `import sys; sys.path.append("client")` first, with the path to that folder. To see a
guess refuted, run `python3 client/notebook.py`, whose sequence starts 1, 2, 4, 8, 16 and goes on with 31.

## The protocol

Each connection is a *call* about one sequence, in lines of text over TCP. Spaces, tabs or commas separate
words. The notebook's first line is its *opening*, and a line that answers a `need` is a *reply*. A guess
*stands* until it's retracted.

| The notebook sends | Meaning |
|-|-|
| `sequence [from=N] [tests=K] [explore=M] [reuse=R] TERM ...` | Opens the call. The first term is a(N), a formula has to predict K terms, the server may ask for M terms while it has no guess, and up to R of the last terms may count as tests. By default K is 1, and the others are 0. |
| `term N VALUE` | Answers `need N`. There's no time limit. |
| `stop` | Answers `need N` by asking for the best guess so far. So does closing the sending side. |

| The server sends | Meaning |
|-|-|
| `guess ID METHOD FORMULA` | A formula that reproduces every term so far. |
| `need N` | Please compute a(N). |
| `refused REASON` | That reply wasn't accepted. The same `need N` follows. |
| `retract ID N VALUE` | The guess predicted VALUE for a(N), which was wrong. |
| `tested ID` | The guess has predicted enough terms, fresh or reused. A later term can still refute it. |
| `gave_up METHOD` | The method's formula would have coefficients of more than 2,000 digits. |
| `answer ID STATUS METHOD FORMULA` | The simplest standing guess, which is `tested` or `untested`. It's left out if no guess stands. |
| `predict N VALUE` | One of the answer's next ten terms. |
| `done` | The call is over. |
| `error REASON` | The call is over, with no answer. |

A call opens with 1 to 100 terms, and each term has up to 1,000 digits, not counting its sign. `from` is 0
to 1,000,000, `tests` is 1 to 20, and `explore` and `reuse` are each 0 to 50.

### When the server asks

After each fresh term, the methods that have no standing guess race again. The server asks for terms
until the simplest standing guess is tested, no guess stands, or it has asked for 50. The limit of 50 holds
even when the tests need more, as an interleaving of three strands does with `tests=20`.
The answer is then `untested`.

The asking also ends, as if by `stop`, when the simplest standing guess predicts more than 1,000 digits for
the next term, since that term would get an `error`. If it predicts no integer, the server still asks.

A term counts as supplied only if it's in the opening line or answers a `need`. One that's sent early
and never asked for is ignored, even if it contradicts the answer.

A predicted VALUE is `none` where the formula gives no integer, and the predictions end there. Even a tested
formula may predict `none` where the sequence goes on. The first 12 terms of (n - 12)·n! test a term ratio
that's 0/0 at a(13), although that term is 13!.

### Exploring and reusing

With `explore=M`, a call that has no standing guess goes on, whether at its opening or after a
retraction. The server asks for the next term, and every method races again. It does that at most M
times in the whole call. A term that's asked for while a guess stands doesn't count towards M, but both
kinds count towards the 50. A guess that follows such a term was fitted to it, and still needs all its
own tests. If no guess stands when M is used up, or at a `stop`, the call ends with just `done`.

With `reuse=R`, up to R of the opening's last terms count as tests for the guesses that the opening gets.
A term that was used to fit a formula can't test it. So for each guess, the server leaves out as many of
the last R terms as it can while the same method still makes the same guess, and those terms are its
tests. The terms that remain have to include the guess's terms to spare. So `sequence reuse=2 1 2 3 4`
reuses one term, and `sequence reuse=2 1 2 3` reuses none. R may be more than the number of terms.

- A reused term is one test of its own strand, and fresh terms add to a guess's reused ones.
- A guess that has all its tests gets its `tested` line after the opening's guesses, and before any
  `need`. If it's the simplest, the call ends with its answer.
- The opening gets the same guesses as without the option, and the server never asks for more terms.
  Requests and predictions still begin after the opening's last term.
- A reused term counts towards neither the 50 nor M, and a guess that's made later in the call reuses none.

### Mistakes

While the server waits for a term, it skips a line that's only white space. Any other reply that isn't that
term or `stop` is a *slip*. It's refused, and the server asks again, which counts towards neither the 50
nor M. The third slip for one term gets an `error` instead. These get one at once: a bad opening, a line
that's too long, and the requested term if it's an integer of over 1,000 digits.

If the opening, or any line that has begun, stalls for more than 60 seconds, the call gets an `error`. TCP
keepalive can also drop a notebook that goes off the network while it computes.

Every line ends with a newline. If the notebook closes its sending side partway through a line that the
server is waiting for, that line may have been cut short, so the call ends with
`error the last line has no newline`. A part that's only white space, or is `stop` after a `need`, is
taken as just the close.

A call that opens like a browser's request, as with `GET / HTTP/1.1`, is closed, and the server sends it
nothing. So is a call that closes with no opening.

Write numbers without thousands separators. A comma is *doubtful* if it has a digit just before it, and
exactly three digits just after it, with no further digit. An opening line gets just
`error write numbers without thousands separators` if either of these holds:

- It has a doubtful comma, and also a space or tab between its first term and its last, as in
  `1,500 2,500`.
- It has a doubtful comma that's followed by 0, as in `1,10,100,1,000`.

So `100,200,300` is three terms. The rule can't catch everything: `1,234` alone is still two terms, and
so is `1 000`.

## The methods

| Method | Example | Size |
|-|-|-|
| `polynomial` | `a(n) = (n^2 + n)/2` | 3 |
| `recurrence` | `a(0) = 0, a(1) = 1, a(n) = a(n-1) + a(n-2)` | 4 |
| `term_ratio` | `a(0) = 1, a(n) = (4*n - 2)*a(n-1)/(n + 1)` | 4 |
| `rational_function` | `a(n) = 60*n/(n + 1)` | 3 |
| `interleaving` | `a(2*n) = n; a(1) = 1, a(2*n+1) = 2*a(2*n-1)` | 4 |
| `holonomic` | `a(0) = 1, a(1) = 0, a(n) = (n - 1)*a(n-1) + (n - 1)*a(n-2)` | 7 |

A formula's size is how many numbers were fitted: its starting terms and its coefficients, including
zeros, less one for each equation's scale. The simplest formula is the smallest, and a tie goes to the
method that's higher in the table. A method only guesses a formula that's smaller than the number of
terms, since anything can be fitted without a term to spare.

An interleaving is several sequences that take turns, called its *strands*. Each is explained by one of the
other methods. It needs its own term to spare, or two if it's holonomic, and has to predict its own K terms.

A holonomic formula is a recurrence whose coefficients are polynomials in n:

    Q(n)*a(n) = P1(n)*a(n-1) + ... + Pk(n)*a(n-k)

- Its order k is 1 to 10, and Pk isn't the zero polynomial. Its degree d is the highest among the
  polynomials, from 0 to 10.
- It has s starting terms, from k to k + 3, which allows for an irregular start. At every later term the
  equation holds, and Q isn't 0.
- Its size is s + (k + 1)*(d + 1) - 1, so every polynomial counts as having degree d.
- It needs two terms to spare, and zeros after the starting terms don't count. So size + 2 is at most s
  plus the number of later terms that aren't 0. The example above needs nine terms.
- The terms have to determine the equation. Apart from its constant multiples, no other with at most
  that order and degree holds at all the later terms.

Of the formulas that meet these rules, the method takes the smallest, then the lowest order, then the
lowest degree. If that one has s = k, and also k = 1 or d = 0, it makes no guess, since that's a term
ratio or a recurrence. The formula is written solved for a(n), with whole coefficients that have no
common factor, and with Q's leading coefficient positive.

The holonomic method rules formulas out modulo three primes, which it draws by a hash of the terms. If all
three were unlucky it could miss a formula, or take a larger one, but never one that breaks its rules.

A search takes a few milliseconds for a dozen terms, and up to a few seconds at the limits. Searches share
the processors, so dozens of the largest at once can hold up a small one for a few seconds. With `reuse`,
each guess's method runs again on fewer terms, usually once or twice, and at most R times.

## What's proved, and what's only tested

`stet prove` proves these, for the terms and options as the server read them:

- Every standing guess gives all the supplied terms exactly. Each formula is checked on every call before
  it may stand, and that check is proved. A fresh term retracts just the guesses that missed it.
- A guess is called tested just when each of its strands has predicted K terms after those that it was
  fitted to.
- No standing guess is smaller than the answer, and a tie goes by method and not by who finished first.
  The predictions follow from the answer's formula.
- A holonomic formula has two terms to spare among those that its method was given.
- At most the opening's last R terms are reused, and only after a check, on every call, that the method
  makes the same guess without them.
- Each whole reply that's read is recorded once, is refused or ends the call, unless it's blank.
- The server never asks for more than M terms while it has no guess, or for a term that the simplest
  standing guess predicts to have over 1,000 digits.
- The server sets no time limit on the wait for a term, and calls share no terms or guesses.

The proofs assume that a call keeps just one record of its terms and guesses, and they rely on the claims of
Stet's libraries. They don't rule out a panic, which ends only its call.

These are only tested, by `stet test --scripts`:

- Your lines are read as this page says, and each mistake gets its `refused` or its `error`.
- The formula that's printed is the one that was checked, and its size and its rank in a tie are as in the
  table. A separate program audits every line of thousands of calls.
- Each method finds its smallest formula by the rules above, and only gives up if it has one. That includes
  giving each strand its own terms, and that the terms determine a holonomic formula. The methods are
  compared with a slow, plain search on up to 28 terms, and longer searches only have examples.
- The server asks for a term whenever it should, stops at 50, and accepts any of up to 1,000 digits.
- The check behind `reuse` is right, as many terms are reused as can be, and the server asks for no more
  terms than it would without it.
- Waiting for a term delays no other call, ruling formulas out doesn't make a search far longer, and a
  shutdown ends each call with an `error`.

## The code

Start at src/call.stet, which runs a call. request.stet reads the notebook's lines, and output.stet writes
the server's. inquiry.stet holds a call's terms and guesses, and evidence.stet records each test of them.
race.stet runs the methods that method.stet lists, and refit.stet runs one again to find the terms that can
be reused. relation.stet is the linear algebra behind the recurrences, the ratios and the holonomic formulas.

A module's tests are beside it, and src/rules/ has a file of tests for each part of the protocol. The
scripts in test/ run the built server. The spec functions, src/plain_search.tests and test/audit.py have to
stay independent of the code that they check, even where they look like copies of it.
