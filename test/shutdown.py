#!/usr/bin/env python3
"""Shuts the built server down while it has more searches under way than it has time to finish."""
import random
import socket

from harness import ADDRESS, server

# A polynomial fits these at once, as they read the same backwards. The ratios take far longer.
rng = random.Random(1)
half = [rng.randrange(10**999, 10**1000) for _ in range(50)]
opening = "sequence from=1000000 " + " ".join(map(str, half + half[::-1]))


def start_call(text):
    call = socket.create_connection(ADDRESS, timeout=60)
    call.sendall(text.encode())
    return call, call.makefile()


with server() as process:
    calls = [start_call(opening) for _ in range(64)]

    # Once this is answered, the calls before it have been accepted. Only then do they end their lines.
    assert start_call("sequence\n")[1].readline().startswith("error a sequence opens")
    for call, _ in calls:
        call.sendall(b"\n")
    process.terminate()

    for call, lines in calls:
        with call, lines:
            assert lines.readlines()[-1] == "error the server is shutting down\n"
    process.wait(10)
