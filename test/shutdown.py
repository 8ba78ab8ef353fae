#!/usr/bin/env python3
"""Shuts the built server down while it has more searches under way than it has time to finish."""
import random
import socket

from harness import ADDRESS, server

# A polynomial fits these at once, as they read the same backwards. The ratios take far longer.
rng = random.Random(1)
half = [rng.randrange(10**999, 10**1000) for _ in range(50)]

# Its next term may be 2^100 times as large. That has to be short enough to ask for, or a call whose
# search finished would end before the shutdown.
opening = "sequence from=1000000 " + " ".join(str(term // 2**100) for term in half + half[::-1])

# The next turn of this cycle refutes the polynomial, and leaves an interleaving to be tested.
cycle = half[:10] + half[9::-1]
cycle_opening = "sequence from=1000000 " + " ".join(map(str, cycle * 5))


def start_call(text):
    call = socket.create_connection(ADDRESS, timeout=60)
    call.sendall(text.encode())
    return call, call.makefile()


with server() as process:
    asked = [start_call(cycle_opening + "\n") for _ in range(4)]
    for _, lines in asked:
        assert "need 1000100\n" in lines

    calls = [start_call(opening) for _ in range(64)]

    # Once this is answered, the calls before it have been accepted. Only then do they end their lines.
    assert start_call("sequence\n")[1].readline().startswith("error a sequence opens")
    for call, _ in calls:
        call.sendall(b"\n")

    # These race again behind all the others, so the retraction may be their last line before the error.
    for call, lines in asked:
        call.sendall(f"term 1000100 {cycle[0]}\n".encode())
        assert lines.readline().startswith("retract")
    process.terminate()

    for call, lines in calls + asked:
        with call, lines:
            assert lines.readlines()[-1] == "error the server is shutting down\n"
    process.wait(10)
