# Reviews

## 2027-01-08, of fde16ac (after `reuse`)

**No bug found.** All of this was tried on the built server.

- 3,000 drawn openings of 4 to 30 terms, with zeros, irregular starts, up to three strands and `from` up
  to 1,000,000. A separate search, written from README.md and NOTES.md, agreed on which methods guess and
  at what size. With drawn `tests`, `explore` and `reuse`, each call also passed test/harness.py's audit,
  and never asked for more terms than it did without `reuse`.
- 39 sequences of 100 terms, both well-known ones and awkward ones of up to 1,000 digits. An opening took
  at most 1.1 s with `reuse=50`. The slowest whole call explored 50 terms in 22 s. Memory peaked at 8 MB.
- About 50 odd lines: signs, CRLF, stray commas, Unicode, bad and repeated options, the longest allowed
  line, longer ones, HTTP, and 20,000 terms sent early.
- A full server, whose waiting calls all went on after more than a minute, while half-sent lines timed
  out. A small call among 48 large ones took 5 ms. Shutdowns during searches with `reuse=50` gave every
  call its error line.

### Gaps for the owner to decide

README.md or NOTES.md allows each of these, but they could hurt a user.

1. **Some thousands separators are read as more terms, with no warning.** `sequence 1,500,2,500,3,500`
   gets `a(2*n) = n + 1; a(2*n+1) = 500`. `sequence 1 000 2 000 3 000` gets the same with 0 for 500.
   The first is ambiguous, but a term such as `000` could be refused, as it is after a comma.
2. **A term that's sent early can contradict a `tested` answer, with no warning.** Send
   `sequence reuse=1 1 2 4 8 16` and `term 5 31` together. The answer is the doubling, `tested`, with
   `predict 5 32`. Without `reuse`, that term is read and retracts the guess. So `reuse` makes this gap
   easier to meet.
3. **With `reuse`, a formula that can't go on is called `tested`.** `sequence reuse=1 16 8 4 2 1` gets
   `a(n) = a(n-1)/2`, `tested`, and then `predict 5 none`. Any next term would refute it. The ticket does
   say to stop once the simplest guess is tested.
4. **Waiting calls can lock new ones out for good.** They're never dropped, and there's no sign-in. With
   256 file descriptors, 160 waiting calls made every new call get `error the server is full`.
5. **A notebook that goes off the network while it computes may lose its call,** as when a laptop sleeps.
   The server starts TCP keepalive probes after about 100 s of silence. I saw that timer on a waiting
   call, but couldn't try the drop here. Only a comment in src/call.stet mentioned it.

## 2027-01-08, of d3ec1c9 (a second look at the same code)

**No bug found.** This looked where the review above didn't, again on the built server.

- 817 calls that hid a large formula of each kind, with up to seven strands. Some needed over 100 terms,
  which `explore` supplied. Each passed the audit and predicted the true terms. On 795 of them, scaling the
  terms by -1 or by the search's own primes, and moving `from`, changed no guess's method or size.
- 81 symmetric, periodic or piecewise sequences, such as rows of triangles and lists of divisors. They
  opened with 100 terms and `tests=3 explore=50 reuse=50`, and all passed the audit, in at most 41 s.
- 3,000 audited calls, 300 at a time, and 2,000 calls that were closed or reset partway. No file
  descriptors were left over, and memory ended at 5 MB. Also a paused server, and a restart on the same port.
- The client, with terms that aren't integers, a function that raises, a shutdown while it computes, and
  a reader that pauses for 150 s in 360 KB of replies.
- That a standing guess's method doesn't race again. In 52,000 drawn calls, opening again with all the
  terms never changed the predictions. I also couldn't make a ratio give up when it had no formula.

### More gaps for the owner to decide

6. **A term ratio that meets 0/0 is a `tested` answer, and its predictions stop there.** Send the first 11
   terms of (n - 12)·n!, with `reuse=1` or a fresh term. The answer is
   `a(0) = -12, a(n) = (n^2 - 12*n)*a(n-1)/(n - 13)`, `tested`, with `predict 13 none`, though a(13) is 13!.
   Unlike in gap 3, the terms do go on. A holonomic formula gives them all, but it's only guessed once
   a(13) has retracted the ratio.
7. **The server asks for 50 terms that can't make its answer tested.**
   `sequence tests=20 0 2 4 3 16 25 6 128 64 9 1024 121` has three strands, so it needs 60. The notebook
   computes all 50 with no warning, and the answer is `untested`, though a larger recurrence was `tested`.
8. **A last line with no newline is dropped, with no warning.** After `sequence 1 2 4 8 16`, send
   `term 5 31` without one and close the sending side, as piping such a file does. The answer is the
   doubling, `untested`, with `predict 5 32`. An opening that's sent that way gets no reply at all.
9. **One bad reply ends a long call with no answer.** `term 3 4.0`, a blank line and a repeated term each
   do. So does sending `term 3 ` and then computing for 60 s, or exploring 2^(2^n) up to a(12), which is
   too long. The client keeps none of the terms that it computed, and a new call only takes 100.
10. **One search can take 51 s, where README.md says a few seconds.** I don't count it as a bug, since I
    had to build the input, and no natural sequence came near. Let h be 2 and then 3 + (i² mod 7) for i
    from 0 to 71. Start at 1, and multiply in turn by each of h, by 1, and by 2 - x for each x of h in
    reverse, which ends at 0. Add a last term of 1. Open with the first 100 and `from=1000000 explore=50`.
    The search after the last term is the slow one. With i up to 46, it's 4 s after every term that's
    explored. A small call still took under 10 ms beside 24 of the shorter kind.
