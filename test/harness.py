"""Starts the built server, and makes calls to it."""
import contextlib
import os
import socket
import subprocess
import sys
from pathlib import Path

sys.dont_write_bytecode = True
sys.set_int_max_str_digits(0)
sys.path.insert(0, str(Path(__file__).resolve().parent.parent / "client"))
from notebook import investigate

ADDRESS = ("127.0.0.1", int(os.environ["PORT"]))


@contextlib.contextmanager
def server():
    command = [os.environ["PROGRAM"], "--listen", "%s:%d" % ADDRESS]
    process = subprocess.Popen(command, stdout=subprocess.PIPE)
    try:
        assert process.stdout.readline().startswith(b"listening"), "the server didn't start"
        yield process
        process.terminate()
        assert process.wait(10) == 0, "the server didn't stop cleanly"
    finally:
        process.kill()


def call_waiting_for_a_term():
    call = socket.create_connection(ADDRESS, timeout=60)
    call.sendall(b"sequence from=1 2 5 10 17\n")
    lines = call.makefile()
    assert lines.readline().startswith("guess") and lines.readline() == "need 5\n"
    return call, lines
