# Guess the Sequence

A TCP server that looks for a formula behind an integer sequence. SPEC.md describes it.
