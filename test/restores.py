#!/usr/bin/env python3
"""Restores a mailbox from a backup during a session, on a real disk, which reuses inodes."""
import os
import shutil

from helpers import (PORT, YESTERDAY, add_translator, ask, deliver, expect_refused, refusal,
                     run_checks, server, sign_in, write)

FILES = {"1.eml": b"one\n", "2.eml": b"two\n", "3.eml": b"three\n"}

# Every check leaves her mailbox as it found it.
anns = add_translator("ann")
deliver(anns, FILES)


def restore_during_a_session(path, next_line, moved_to=None):
    shutil.copytree(path, "backup")
    first = sign_in("ann")
    first.dele(1)
    if moved_to:
        os.rename(path, moved_to)
    else:
        shutil.rmtree(path)
    shutil.copytree("backup", path)
    shutil.rmtree("backup")

    second = sign_in("ann")
    assert ask(second, "STAT") == b"+OK 3 17\r\n"
    expect_refused(first, next_line)
    assert first.file.read() == b""
    assert refusal("ann") == b"-ERR [IN-USE] the mailbox is locked by another session"
    second.quit()
    assert sorted(os.listdir(anns)) == list(FILES)
    if moved_to:
        assert sorted(os.listdir(moved_to / anns.relative_to(path))) == list(FILES)


def a_session_ends_if_its_folder_is_moved_away():
    restore_during_a_session(anns, "QUIT", moved_to="old-ann")


def a_session_ends_if_its_folder_is_removed():
    restore_during_a_session(anns, "NOOP")


def a_session_ends_if_a_folder_above_its_own_is_moved_away():
    restore_during_a_session("data/mail", "NOOP", moved_to="old-mail")
    restore_during_a_session("data", "NOOP", moved_to="old-data")


def changes_inside_the_folder_end_no_session():
    ann = sign_in("ann")
    write(anns / "4.eml", b"four\n", YESTERDAY)
    assert ask(ann, "NOOP") == b"+OK\r\n"
    (anns / "4.eml").unlink()
    assert ask(ann, "STAT") == b"+OK 3 17\r\n"
    assert len(ann.uidl()[1]) == 3
    ann.quit()


def a_restore_works_the_same_if_the_data_folder_is_a_link():
    os.rename("data", "linked")
    os.symlink("linked", "data")
    with server(PORT):
        restore_during_a_session(anns, "QUIT", moved_to="old-linked-ann")
        restore_during_a_session("data", "QUIT", moved_to="old-link")


with server(PORT):
    run_checks(
        a_session_ends_if_its_folder_is_moved_away,
        a_session_ends_if_its_folder_is_removed,
        a_session_ends_if_a_folder_above_its_own_is_moved_away,
        changes_inside_the_folder_end_no_session,
    )
run_checks(a_restore_works_the_same_if_the_data_folder_is_a_link)
