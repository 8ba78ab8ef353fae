# Reviews

## 2027-01-08, of fde16ac (after `reuse`)

**No bug found.** All of this was tried on the built server.

- 3,000 drawn openings of 4 to 30 terms, with zeros, irregular starts, up to three strands and `from` up
  to 1,000,000. A separate search, written from README.md and NOTES.md, agreed on which methods guess and
  at what size. With drawn `tests`, `explore` and `reuse`, each call also passed test/harness.py's audit,
  and never asked for more terms than it did without `reuse`.
- 39 sequences of 100 terms, both well-known ones and awkward ones of up to 1,000 digits. An opening took
  at most 1.1 s with `reuse=50`. The slowest whole call explored 50 terms in 22 s. Memory peaked at 8 MB.
- About 50 odd lines: signs, CRLF, stray commas, Unicode, bad and repeated options, the longest allowed
  line, longer ones, HTTP, and 20,000 terms sent early.
- A full server, whose waiting calls all went on after more than a minute, while half-sent lines timed
  out. A small call among 48 large ones took 5 ms. Shutdowns during searches with `reuse=50` gave every
  call its error line.

### Gaps for the owner to decide

README.md or NOTES.md allows each of these, but they could hurt a user.

1. **Some thousands separators are read as more terms, with no warning.** `sequence 1,500,2,500,3,500`
   gets `a(2*n) = n + 1; a(2*n+1) = 500`. `sequence 1 000 2 000 3 000` gets the same with 0 for 500.
   The first is ambiguous, but a term such as `000` could be refused, as it is after a comma.
2. **A term that's sent early can contradict a `tested` answer, with no warning.** Send
   `sequence reuse=1 1 2 4 8 16` and `term 5 31` together. The answer is the doubling, `tested`, with
   `predict 5 32`. Without `reuse`, that term is read and retracts the guess. So `reuse` makes this gap
   easier to meet.
3. **With `reuse`, a formula that can't go on is called `tested`.** `sequence reuse=1 16 8 4 2 1` gets
   `a(n) = a(n-1)/2`, `tested`, and then `predict 5 none`. Any next term would refute it. The ticket does
   say to stop once the simplest guess is tested.
4. **Waiting calls can lock new ones out for good.** They're never dropped, and there's no sign-in. With
   256 file descriptors, 160 waiting calls made every new call get `error the server is full`.
5. **A notebook that goes off the network while it computes may lose its call,** as when a laptop sleeps.
   The server starts TCP keepalive probes after about 100 s of silence. I saw that timer on a waiting
   call, but couldn't try the drop here. Only a comment in src/call.stet mentioned it.
