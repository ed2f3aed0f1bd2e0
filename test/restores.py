#!/usr/bin/env python3
"""Restores a mailbox from a backup during a session, on a real disk, which reuses inodes."""
import os
import shutil
import time

from helpers import PORT, add_translator, ask, expect_refused, refusal, server, sign_in, write

yesterday = int(time.time()) - 86_400
files = {"1.eml": b"one\n", "2.eml": b"two\n", "3.eml": b"three\n"}

anns = add_translator("ann")
for age, (name, text) in enumerate(files.items()):
    write(anns / name, text, yesterday + 60 * age)


def restore_during_a_session(path, next_line, moved_to=None):
    shutil.copytree(path, "backup")
    first = sign_in("ann")
    first.dele(1)
    if moved_to:
        os.rename(path, moved_to)
    else:
        shutil.rmtree(path)
    shutil.copytree("backup", path)
    shutil.rmtree("backup")

    second = sign_in("ann")
    assert ask(second, "STAT") == b"+OK 3 17\r\n"
    expect_refused(first, next_line)
    assert first.file.read() == b""
    assert refusal("ann") == b"-ERR [IN-USE] the mailbox is locked by another session"
    second.quit()
    assert sorted(os.listdir(anns)) == list(files)
    if moved_to:
        assert sorted(os.listdir(moved_to / anns.relative_to(path))) == list(files)


with server(PORT):
    print("1. Her folder is moved away")
    restore_during_a_session(anns, "QUIT", moved_to="old-ann")

    print("2. It's removed, or a folder above it is moved away")
    restore_during_a_session(anns, "NOOP")
    restore_during_a_session("data/mail", "NOOP", moved_to="old-mail")
    restore_during_a_session("data", "NOOP", moved_to="old-data")

    print("3. Changes inside it end no session")
    ann = sign_in("ann")
    write(anns / "4.eml", b"four\n", yesterday)
    assert ask(ann, "NOOP") == b"+OK\r\n"
    (anns / "4.eml").unlink()
    assert ask(ann, "STAT") == b"+OK 3 17\r\n"
    assert len(ann.uidl()[1]) == 3
    ann.quit()

print("4. The data folder is a link")
os.rename("data", "linked")
os.symlink("linked", "data")
with server(PORT):
    restore_during_a_session(anns, "QUIT", moved_to="old-linked-ann")
    restore_during_a_session("data", "QUIT", moved_to="old-link")
