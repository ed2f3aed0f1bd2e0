#!/usr/bin/env python3
"""Takes leases on a translator's files, as a file share does. A simulated disk has no leases."""
import contextlib
import fcntl
import os
import pathlib
import select
import signal
import sys
import time

from helpers import PASSWORD, add_translator, connect, refusal, run_checks, sign_in

if not hasattr(fcntl, "F_SETLEASE"):
    pathlib.Path(os.environ["SKIP_FILE"]).write_text("only Linux has leases")
    sys.exit()

signal.signal(signal.SIGIO, signal.SIG_IGN)  # It asks a lease's holder to give it up.


@contextlib.contextmanager
def leased(path):
    """Holds a write lease. It yields a function that says whether anyone is waiting for that."""
    with open(path, "rb") as file:
        fcntl.fcntl(file, fcntl.F_SETLEASE, fcntl.F_WRLCK)
        yield lambda: fcntl.fcntl(file, fcntl.F_GETLEASE) != fcntl.F_WRLCK


def send(client, line, is_wanted):
    """Returns once the server has either replied or run into the lease."""
    client.sock.sendall(f"{line}\r\n".encode())
    deadline = time.monotonic() + 30
    while not is_wanted() and not select.select([client.sock], [], [], 0.01)[0]:
        assert time.monotonic() < deadline, line


def expect_prompt_answer(client):
    client.sock.sendall(b"NOOP\r\n")
    assert select.select([client.sock], [], [], 1)[0], "another session is held up"
    assert client.file.readline() == b"+OK\r\n"


def only_ann_waits_for_her_leased_message():
    folder = add_translator("ann")
    (folder / "1.eml").write_text("one\n")
    (folder / "2.eml").write_text("two\n")
    add_translator("bo")
    add_translator("cy")
    bo = sign_in("bo")

    ann = connect()
    ann.user("ann")
    with leased(folder / "1.eml") as is_wanted:
        send(ann, f"PASS {PASSWORD}", is_wanted)
        expect_prompt_answer(bo)
        sign_in("cy").quit()
        assert b"locked" in refusal("ann")
    assert ann.file.readline() == b"+OK signed in\r\n"
    assert ann.stat() == (2, 10)

    with leased(folder / "1.eml") as is_wanted:
        send(ann, "RETR 1", is_wanted)
        expect_prompt_answer(bo)
        assert b"locked" in refusal("ann")
    assert [ann.file.readline() for _ in range(3)] == [b"+OK 5 octets\r\n", b"one\r\n", b".\r\n"]

    with leased(folder / "1.eml") as is_wanted:
        ann.dele(1)
        send(ann, "QUIT", is_wanted)
        expect_prompt_answer(bo)
        assert b"locked" in refusal("ann")
    assert ann.file.readline() == b"+OK goodbye\r\n"
    assert os.listdir(folder) == ["2.eml"]
    bo.quit()


run_checks(
    only_ann_waits_for_her_leased_message,
)
