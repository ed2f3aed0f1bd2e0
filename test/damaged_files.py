#!/usr/bin/env python3
"""Has strace fail the built server's calls on one file, as a damaged disk would."""
import itertools
import os
import pathlib
import subprocess

from helpers import (PORT, add_translator, ask, deliver, fetch, refusal, run_checks, server, sign_in,
                     skip_script)

if subprocess.run("strace true", shell=True, capture_output=True).returncode != 0:
    skip_script("strace can't run here")

READS = "read,pread64,preadv,preadv2"
OPENS = "openat,openat2"
LOOKUPS = "newfstatat,statx"

FILES = {"1.eml": b"one\n", "2.eml": b"two\n", "3.eml": b"three\n"}
LOG = pathlib.Path("log")


def failing_server(path, calls, error):
    """strace knows an open file by its whole path, and any other by the name in the call."""
    strace = ["strace", "-f", "-o", "trace", "-P", path.resolve(), "-P", path.name,
              "-e", f"inject={calls}:error={error}"]
    return server(PORT, under=strace, log=LOG)


def a_damaged_file_is_left_out_and_later_has_its_old_id():
    folder = add_translator("ann")
    deliver(folder, FILES)
    with server(PORT):
        second_id = sign_in("ann").uidl(2).split()[2]

    for calls, error in itertools.product([READS, OPENS, LOOKUPS],
                                          ["EIO", "EUCLEAN", "EBADMSG", "EOVERFLOW"]):
        print(calls, error)
        deliver(folder, FILES)
        with failing_server(folder / "2.eml", calls, error):
            ann = sign_in("ann")
            assert fetch(ann, "LIST") == b"1 5\r\n2 7\r\n"
            assert fetch(ann, "RETR 2") == b"three\r\n"
            ann.dele(1)
            ann.dele(2)
            ann.quit()
        log_lines = LOG.read_text().splitlines()
        assert any("leaving out" in line and "2.eml" in line for line in log_lines)
        assert os.listdir(folder) == ["2.eml"]

        with server(PORT):
            ann = sign_in("ann")
            assert ask(ann, "STAT") == b"+OK 1 5\r\n"
            assert ann.uidl(1) == b"+OK 1 " + second_id


def a_sign_in_is_refused_if_the_folder_cannot_be_listed_or_no_file_can_be_opened():
    folder = add_translator("bo")
    deliver(folder, FILES)
    for path, calls, error in [(folder, "getdents64", "EIO"), (folder / "2.eml", OPENS, "EMFILE"),
                               (folder / "2.eml", OPENS, "ENFILE")]:
        print(calls, error)
        with failing_server(path, calls, error):
            assert refusal("bo") == b"-ERR can't open the mailbox"


run_checks(
    a_damaged_file_is_left_out_and_later_has_its_old_id,
    a_sign_in_is_refused_if_the_folder_cannot_be_listed_or_no_file_can_be_opened,
)
