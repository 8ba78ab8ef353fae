# Guess the Sequence

A TCP server that races exact methods to explain an integer sequence, and calls back for fresh terms
to test the survivors.

## Running it

    stet build
    tmp/main --listen 127.0.0.1:9000

Then, in another terminal, `python3 client/notebook.py` makes this call about the regions in Moser's
circle problem. The notebook sends the lines marked `>`.

    > sequence from=1 tests=1 1 2 4 8 16
      guess 1 recurrence a(1) = 1, a(n) = 2*a(n-1)
      need 6
    > term 6 31
      retract 1 6 32
      guess 2 polynomial a(n) = (n^4 - 6*n^3 + 23*n^2 - 18*n + 24)/24
      need 7
    > term 7 57
      tested 2
      answer 2 tested polynomial a(n) = (n^4 - 6*n^3 + 23*n^2 - 18*n + 24)/24
      predict 8 99
      ...
      predict 17 2517
      done

In a notebook that has client/ on its path, pass `investigate` the function that computes a term:

    from math import comb
    from notebook import investigate

    for line in investigate(lambda n: comb(2 * n, n) // (n + 1), 12):
        print(line)

It also takes the options below, as `first`, `tests`, `explore` and `reuse`. With `explore=5`, it computes
up to five more terms if nothing fits. With `reuse=1`, the twelfth Catalan number is the test, and it
computes no more.

If the server refuses a term, such as `4.0`, the client doesn't compute it again. It stops the call, yields
the remaining lines with any answer, and then raises the reason as a `RuntimeError`.

The server saves nothing, and has no sign-in or encryption, so listen on an address that you trust.

## The protocol

Each connection is a call about one sequence, in lines of text. Spaces or commas separate words.

| The notebook sends | Meaning |
|-|-|
| `sequence [from=N] [tests=K] [explore=M] [reuse=R] TERM ...` | Opens the call. The first term is a(N), a formula has to predict K terms, the server may ask for M terms while it has no guess, and up to R of the last terms may count as tests. By default K is 1, and the others are 0. |
| `term N VALUE` | Answers `need N`. There's no time limit. |
| `stop` | Answers `need N` by asking for the best guess so far. So does closing the sending side. |

| The server sends | Meaning |
|-|-|
| `guess ID METHOD FORMULA` | A formula that reproduces every term so far. |
| `need N` | Please compute a(N). |
| `refused REASON` | That reply wasn't accepted. The same `need N` follows. |
| `retract ID N VALUE` | The guess predicted VALUE for a(N), which was wrong. |
| `tested ID` | The guess has predicted enough terms, fresh or reused. A later term can still refute it. |
| `gave_up METHOD` | The method's formula would have coefficients of more than 2,000 digits. |
| `answer ID STATUS METHOD FORMULA` | The simplest survivor, which is `tested` or `untested`. It's left out if no guess stands. |
| `predict N VALUE` | One of the answer's next ten terms. |
| `done` | The call is over. |
| `error REASON` | The call is over, with no answer. |

While the server waits for a term, it skips a line that's only white space. Any other line that isn't that
term or `stop` is refused, and the server asks again, which counts towards none of the limits below. The
third such line for one term gets an `error` instead. These get one at once: a bad opening, a line that's
too long or stalls, and the requested term if it's an integer of over 1,000 digits.

Every line ends with a newline. If the notebook closes its sending side partway through a line that the
server is waiting for, that line may have been cut short, so the call ends with
`error the last line has no newline`. A part that's only white space, or is `stop` after a `need`, is
taken as just the close. A call that closes with no opening is sent nothing.

A predicted VALUE is `none` where the formula gives no integer, and the predictions end there. Even a tested
formula may predict `none` where the sequence goes on. The first 12 terms of (n - 12)·n! test a term ratio
that's 0/0 at a(13), although that term is 13!.

After each fresh term, the methods that have no standing guess race again. The server asks for terms
until the simplest survivor is tested, no guess stands, or it has asked for 50. The limit of 50 holds
even when the tests need more, as three strands with `tests=20` do. The answer is then `untested`.

With `explore=M`, a call that has no standing guess goes on, whether at its opening or after a
retraction. The server asks for the next term, and every method races again. It does that at most M
times in the whole call. A term that's asked for while a guess stands doesn't count towards M, but both
kinds count towards the 50. A guess that follows such a term was fitted to it, and still needs all its
own tests. If no guess stands when M is used up, or at a `stop`, the call ends with just `done`.

With `reuse=R`, up to R of the opening's last terms count as tests for the guesses that the opening gets.
A term that was used to fit a formula can't test it. So for each guess, the server leaves out as many of
the last R terms as it can while the same method still makes the same guess, and those terms are its
tests. The terms that remain have to include the guess's terms to spare. So `sequence reuse=2 1 2 3 4`
reuses one term, and `sequence reuse=2 1 2 3` reuses none. R may be more than the number of terms.

- A reused term is one test of its own strand, and fresh terms add to a guess's reused ones.
- A guess that has all its tests gets its `tested` line after the opening's guesses, and before any
  `need`. If it's the simplest, the call ends with its answer.
- The opening gets the same guesses as without the option, and the server never asks for more terms.
  Requests and predictions still begin after the opening's last term.
- A reused term counts towards neither the 50 nor M, and a guess that's made later in the call reuses none.

The asking also ends, as if by `stop`, when the simplest survivor predicts more than 1,000 digits for
the next term, since that term would get an `error`. The sign isn't a digit. If it predicts no integer, the
server still asks.

A term counts as supplied only if it's in the opening line or answers a `need`. One that's sent early
and never asked for is ignored, even if it contradicts the answer.

A call opens with up to 100 terms, each term has up to 1,000 digits, `from` is 0 to 1,000,000,
`tests` is 1 to 20, and `explore` and `reuse` are each 0 to 50.

Write numbers without thousands separators. A comma is *doubtful* if it has a digit just before it, and
exactly three digits just after it, with no further digit. An opening line gets just
`error write numbers without thousands separators` if either of these holds:

- It has a doubtful comma, and also a space or tab between its first term and its last, as in
  `1,500 2,500`.
- It has a doubtful comma that's followed by 0, as in `1,10,100,1,000`.

So `100,200,300` is three terms. The rule can't catch everything: `1,234` alone is still two terms, and
so is `1 000`.

## The methods

| Method | Example | Size |
|-|-|-|
| `polynomial` | `a(n) = (n^2 + n)/2` | 3 |
| `recurrence` | `a(0) = 0, a(1) = 1, a(n) = a(n-1) + a(n-2)` | 4 |
| `term_ratio` | `a(0) = 1, a(n) = (4*n - 2)*a(n-1)/(n + 1)` | 4 |
| `rational_function` | `a(n) = 60*n/(n + 1)` | 3 |
| `interleaving` | `a(2*n) = n; a(1) = 1, a(2*n+1) = 2*a(2*n-1)` | 4 |
| `holonomic` | `a(0) = 1, a(1) = 0, a(n) = (n - 1)*a(n-1) + (n - 1)*a(n-2)` | 7 |

A formula's size is how many numbers were fitted: its starting terms and its coefficients, including
zeros, less one for each equation's scale. The simplest formula is the smallest, and a tie goes to the
method that's higher in the table. A method only guesses a formula that's smaller than the number of
terms, since anything can be fitted without a term to spare.

Each strand of an interleaving is explained by one of the other methods. It needs its own term to
spare, or two if it's holonomic, and has to predict its own K terms.

A holonomic formula is a recurrence whose coefficients are polynomials in n:

    Q(n)*a(n) = P1(n)*a(n-1) + ... + Pk(n)*a(n-k)

- Its order k is 1 to 10, and Pk isn't the zero polynomial. Its degree d is the highest among the
  polynomials, from 0 to 10.
- It has s starting terms, from k to k + 3, which allows for an irregular start. At every later term the
  equation holds, and Q isn't 0.
- Its size is s + (k + 1)*(d + 1) - 1, so every polynomial counts as having degree d.
- It needs two terms to spare, and zeros after the starting terms don't count. So size + 2 is at most s
  plus the number of later terms that aren't 0. The example above needs nine terms.
- The terms have to determine the equation. Apart from its constant multiples, no other with at most
  that order and degree holds at all the later terms.

Of the formulas that meet these rules, the method takes the smallest, then the lowest order, then the
lowest degree. If that one has s = k, and also k = 1 or d = 0, it makes no guess, since that's a term
ratio or a recurrence. The formula is written solved for a(n), with whole coefficients that have no
common factor, and with Q's leading coefficient positive.

## What's proved, and what's only tested

The proofs start from the terms and options as the server read them. They leave out how lines are read,
how a formula is written and how its size is counted, which are only tested. They also assume that a call
keeps just one record of its terms and guesses, and they rely on the claims of Stet's libraries. They
don't rule out a panic, which ends only its call.

Proved, in src/formula.stet and src/inquiry.stet:

- Every standing guess reproduces the opening terms and each term that was asked for, in exact
  arithmetic, with no rounding and no 0/0. The methods themselves aren't proved: each formula is checked
  on every call before it may stand, and the check is proved to accept just the formulas that reproduce
  the terms.
- A standing guess counts as tested exactly when each of its strands has predicted K terms that came
  after those that the guess was made from.
- A fresh term removes just the guesses that didn't predict it, and no two standing guesses share an id.
- No standing guess is smaller than the answer, and a tie goes by method, so the order in which the same
  guesses arrive doesn't change which method wins. That the methods rank as in the table is only tested.
- Predictions follow from the formula, and only stop early where it gives no integer, however large.

Proved, in src/holonomic.stet:

- A holonomic formula has two terms to spare among those that the method was given, without counting
  zeros after its starting terms. That a strand is given just its own terms is only tested.

Proved, in src/refit.stet, src/inquiry.stet and src/call.stet:

- Terms are only reused if the guess's method makes the same guess without them. That's checked on every
  call, by running the method again and comparing the written formulas. It's proved that no term is reused
  unless this check passes, but the check itself is only tested.
- Even without the reused terms, each strand has a term to spare.
- With `reuse=R`, at most the last R terms are reused, and only before the first `need`. That as many are
  reused as can be is only tested.
- Reusing leaves the terms, and each guess's id, method and formula, as they were. It never turns a
  tested answer into one that needs a term. That the whole call asks for no more terms is only tested.
- When terms are reused for a guess, a `tested` line is sent just if the guess is then tested.

Proved, in src/evidence.stet, src/output.stet and src/call.stet:

- A fresh term's lines are a `retract` for each guess that missed it, and a `tested` for each that has
  just become tested, and no others. The `answer` line names the simplest survivor with its true status,
  and the `predict` lines have its predictions.
- Each term that's read is recorded once, and its lines are sent before the next `need` or the answer. A
  guess is sent as soon as it stands, and not before.
- Each whole reply that's read is blank, a stop, a term that's recorded or a slip that gets its `refused`
  line, or else the call ends with no answer. Only a reply that's read as a term is recorded. The server
  asks again at most twice, and only for the same term. Which lines are slips, that two are allowed, and
  that the `error` arrives are only tested.
- The server never asks for a term that the simplest survivor predicts to have more than 1,000 digits.
  That it accepts every term of up to 1,000 is only tested.
- With `explore=M`, the server never asks for more than M terms while no guess stands. That it goes on
  asking until M is used up is only tested.
- The server sets no time limit on the wait for a term. But a line that has begun may not stall for more
  than 60 seconds, and TCP keepalive can drop a notebook that goes off the network.
- Calls share no terms or guesses. The compiler checks that a call uses only the network, the clock and
  tasks.
- A call is ready for a shutdown's `error` line whenever it starts to search or to wait for a term. That
  the error arrives is only tested.

Only tested:

- That each method finds its smallest formula. src/plain_search.tests tries every shape of formula in
  exact integers, and the methods have to agree with it on every sequence of up to seven terms from -1,
  0 and 1, and on drawn ones of up to 14. Drawn formulas of each kind are also hidden and expected
  back. The holonomic method is also compared on drawn formulas with irregular starts, of up to 28
  terms. Longer searches only have examples.
- That the terms determine a holonomic formula. The plain search requires it, and the audit below checks
  it for each such guess and strand. The method rules shapes out modulo three primes, which it draws by
  a hash of the terms. If all three were unlucky it could miss a formula, or take a larger one, but never
  one that breaks its rules.
- That a method only gives up if it has a formula. The same search has to find one, on every repeating
  pattern of up to four zeros and large terms. The two ratios never give up on those. They have examples,
  and the term ratio is held to the search on large terms that reach 0. The holonomic method is also held
  to it on a polynomial with large coefficients.
- That the notebook's lines are read correctly, that a printed formula is the one that was checked, and
  that terms are asked for when they should be. test/harness.py audits every line of over 4,400 calls.
  It evaluates the printed formulas with Python's fractions, counts their sizes from their text, and
  checks that the answer is the simplest one standing.
- That `reuse` works as a whole. For 1,000 of those calls, the audit works out each guess's reused terms
  from calls with shorter openings. It also compares the guesses, and the number of terms that are asked
  for, with a call that has no `reuse`.
- That a last line with no newline gets an error. src/main.tests cuts a call off at every byte.
- That refused and blank lines change nothing else. src/main.tests draws them into a call, and compares it
  with one that has none. test/refusals.py checks what the client does with a refusal.
- That thousands separators get an error. src/request.tests draws rows of grouped numbers, and checks the
  rule on lines of three words with each kind of gap.
- That waiting for a term delays no other call. test/load.py keeps 500 calls waiting while it runs the
  largest sequences. A waiting call does hold a connection, and keeps it when the server is full.
- That a shutdown ends each call with an error, even during a search before or after a fresh term
  (test/shutdown.py).
- That a search which rules out many large ratios takes about as long as one that finds a ratio, or less
  (test/search_time.py).

A search takes a few milliseconds for a dozen terms, and up to a few seconds at the limits. Searches share
the processors, so dozens of the largest at once can hold up a small one for a few seconds. With `reuse`, each
guess's method runs again on fewer terms, usually once or twice, and at most R times.

## The code

src/call.stet runs a call, with request.stet and output.stet for its lines. race.stet runs the methods
that method.stet lists, and refit.stet runs one again to find the terms that can be reused. relation.stet
is the linear algebra behind the recurrences, the ratios and the holonomic formulas.
