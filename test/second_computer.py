#!/usr/bin/env python3
"""Leaves mail on the built server for a second computer, with real file times and copies."""
import os
import pathlib
import re
import shutil

from helpers import (PASSWORD, PORT, YESTERDAY, add_translator, ask, connect, deliver,
                     expect_refused, fetch, let_the_disk_clock_tick, refusal, run_checks, server,
                     sign_in, write)


def add_with_two_chapters(name):
    """Their times have a fraction of a second, which a backup may lose."""
    folder = add_translator(name)
    deliver(folder, {"1.eml": b"Subject: One\n\n.first\n\nthird",
                     "2.eml": b"Subject: Two\r\n\r\ndraft\r\n"}, YESTERDAY + 0.75)
    return folder


def ids(client):
    """Returns each number's ID."""
    rows = fetch(client, "UIDL")
    assert re.fullmatch(rb"(\d+ [!-~]{1,70}\r\n)*", rows), rows
    return {int(number): id for number, id in map(bytes.split, rows.splitlines())}


def copy_to_the_second(source, target):
    write(pathlib.Path(target), pathlib.Path(source).read_bytes(), int(os.stat(source).st_mtime))


def one_computer_finds_the_ids_while_the_other_is_told_to_wait():
    add_with_two_chapters("ann")
    ann = connect()
    assert fetch(ann, "CAPA") == b"TOP\r\nUIDL\r\nUSER\r\nRESP-CODES\r\n"
    expect_refused(ann, "UIDL", "TOP 1 0")
    ann.user("ann")
    assert list(ann.capa()) == ["TOP", "UIDL", "USER", "RESP-CODES"]
    ann.pass_(PASSWORD)
    assert ask(ann, "STAT") == b"+OK 2 56\r\n"
    (first, a), (second, b) = ids(ann).items()
    assert (first, second) == (1, 2) and a != b
    assert refusal("ann") == b"-ERR [IN-USE] the mailbox is locked by another session"
    assert refusal("ann", password="a wrong guess") == b"-ERR wrong name or password"


def a_preview_has_the_lines_that_were_asked_for():
    add_with_two_chapters("bo")
    bo = sign_in("bo")
    assert fetch(bo, "TOP 1 0") == b"Subject: One\r\n\r\n"
    assert fetch(bo, "TOP 1 2") == b"Subject: One\r\n\r\n..first\r\n\r\n"
    for count in ["3", "9" * 25]:
        assert fetch(bo, f"TOP 1 {count}") == b"Subject: One\r\n\r\n..first\r\n\r\nthird\r\n"
    assert fetch(bo, "TOP 2 0") == b"Subject: Two\r\n\r\n"
    expect_refused(bo, "TOP 1", "TOP 1 -1", "TOP 0 0", "TOP 3 0", "UIDL 3", "CAPA 1")


def a_preview_copes_with_odd_headers():
    deliver(add_translator("cy"), {"1.eml": b"a\n \nb\n", "2.eml": b"\na\nb\n", "3.eml": b""})
    cy = sign_in("cy")
    assert fetch(cy, "TOP 1 0") == b"a\r\n \r\nb\r\n"
    assert fetch(cy, "TOP 2 1") == b"\r\na\r\n"
    assert fetch(cy, "TOP 3 0") == b""
    cy.quit()


def a_marked_message_has_no_id_or_preview():
    folder = add_with_two_chapters("di")
    di = sign_in("di")
    a, b = ids(di).values()
    di.dele(1)
    assert ids(di) == {2: b}
    expect_refused(di, "UIDL 1", "TOP 1 0")
    di.rset()
    assert ask(di, "UIDL 1") == b"+OK 1 %s\r\n" % a
    di.dele(1)
    di.quit()
    assert os.listdir(folder) == ["2.eml"]


def a_revision_or_a_resent_chapter_has_a_new_id_but_a_copy_does_not():
    folder = add_with_two_chapters("ed")
    two = folder / "2.eml"
    os.utime(two, (YESTERDAY + 60, YESTERDAY + 60))
    ed = sign_in("ed")
    a, b = ids(ed).values()
    ed.dele(1)

    # The revision has the same name, size and time.
    let_the_disk_clock_tick()
    write(two, b"Subject: Two\r\n\r\nfinal\r\n", YESTERDAY + 60)
    assert ask(ed, "UIDL 2") == b"+OK 2 %s\r\n" % b
    expect_refused(ed, "TOP 2 0")
    ed.quit()
    ed = sign_in("ed")
    c = ids(ed)[1]
    assert c not in [a, b]
    assert fetch(ed, "TOP 1 1") == b"Subject: Two\r\n\r\nfinal\r\n"
    ed.quit()

    shutil.copy2(two, folder / "1-twin.eml")
    ed = sign_in("ed")
    assert ids(ed) == {1: c, 2: c}
    ed.dele(1)
    ed.quit()
    assert os.listdir(folder) == ["2.eml"]

    os.utime(two, (YESTERDAY + 61, YESTERDAY + 61))
    ed = sign_in("ed")
    assert ids(ed)[1] not in [a, b, c]
    ed.quit()


def an_id_survives_a_restart_a_restore_and_a_rename():
    folder = add_with_two_chapters("fay")
    with server(PORT):
        fay = sign_in("fay")
        second_id = ids(fay)[2]
        fay.dele(1)
        fay.quit()

    os.rename("data", "old-data")
    shutil.copytree("old-data", "data", copy_function=copy_to_the_second)
    shutil.rmtree("old-data")
    (folder / "2.eml").rename(folder / "two.eml")
    with server(PORT):
        assert ids(sign_in("fay")) == {1: second_id}


with server(PORT):
    run_checks(
        one_computer_finds_the_ids_while_the_other_is_told_to_wait,
        a_preview_has_the_lines_that_were_asked_for,
        a_preview_copes_with_odd_headers,
        a_marked_message_has_no_id_or_preview,
        a_revision_or_a_resent_chapter_has_a_new_id_but_a_copy_does_not,
    )
run_checks(an_id_survives_a_restart_a_restore_and_a_rename)
