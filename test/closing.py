#!/usr/bin/env python3
"""Closes the sending side of a real socket, while the built server waits for a term."""
import socket

from harness import call_waiting_for_a_term, server


def after_closing(last_bytes):
    call, lines = call_waiting_for_a_term()
    with call, lines:
        call.sendall(last_bytes)
        call.shutdown(socket.SHUT_WR)
        return lines.read()


# A close is a stop, and a term that it cuts short gets an error.
with server():
    assert after_closing(b"").startswith("answer 1 untested polynomial a(n) = n^2 + 1\n")
    assert after_closing(b"term 5 2") == "error the last line has no newline\n"
