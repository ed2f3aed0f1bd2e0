#!/usr/bin/env python3
"""Has strace fail the built server's calls on one file, as a damaged disk would."""
import os
import pathlib
import subprocess
import time

from helpers import PORT, add_translator, ask, fetch, refusal, server, sign_in, skip_script, write

if subprocess.run("strace true", shell=True, capture_output=True).returncode != 0:
    skip_script("strace can't run here")

READS = "read,pread64,preadv,preadv2"
OPENS = "openat,openat2"
LOOKUPS = "newfstatat,statx"

yesterday = int(time.time()) - 86_400
log = pathlib.Path("log")
anns = add_translator("ann")


def deliver():
    for number, text in enumerate([b"one\n", b"two\n", b"three\n"], 1):
        write(anns / f"{number}.eml", text, yesterday + 60 * number)


def failing_server(path, calls, error):
    """strace knows an open file by its whole path, and any other by the name in the call."""
    strace = ["strace", "-f", "-o", "trace", "-P", path.resolve(), "-P", path.name,
              "-e", f"inject={calls}:error={error}"]
    return server(PORT, under=strace, log=log)


deliver()
with server(PORT):
    ann = sign_in("ann")
    second_id = ann.uidl(2).split()[2]


def collect_around(calls, error):
    print(f"2.eml is left out if {calls} gives {error}")
    deliver()
    with failing_server(anns / "2.eml", calls, error):
        ann = sign_in("ann")
        assert fetch(ann, "LIST") == b"1 5\r\n2 7\r\n"
        assert fetch(ann, "RETR 2") == b"three\r\n"
        ann.dele(1)
        ann.dele(2)
        ann.quit()
    assert any("leaving out" in line and "2.eml" in line for line in log.read_text().splitlines())
    assert os.listdir(anns) == ["2.eml"]

    with server(PORT):
        ann = sign_in("ann")
        assert ask(ann, "STAT") == b"+OK 1 5\r\n"
        assert ann.uidl(1) == b"+OK 1 " + second_id


for calls in [READS, OPENS, LOOKUPS]:
    for error in ["EIO", "EUCLEAN", "EBADMSG", "EOVERFLOW"]:
        collect_around(calls, error)

for path, calls, error in [(anns, "getdents64", "EIO"), (anns / "2.eml", OPENS, "EMFILE"),
                           (anns / "2.eml", OPENS, "ENFILE")]:
    print(f"Sign-in is refused if {calls} gives {error}")
    with failing_server(path, calls, error):
        assert refusal("ann") == b"-ERR can't open the mailbox"
