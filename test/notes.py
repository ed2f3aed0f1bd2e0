#!/usr/bin/env python3
"""Collects notes from the built server, with real file names and times.

killed_quit.py has what becomes of a note's subject in a crash.
"""
import email
import email.policy
import os

from helpers import (PORT, YESTERDAY, add_translator, ask, deliver, expect_refused, fetch,
                     let_the_disk_clock_tick, run_checks, server, sign_in, write)

OTHER_HEADERS = (b"MIME-Version: 1.0\r\nContent-Type: text/plain; charset=utf-8\r\n"
                 b"Content-Transfer-Encoding: 8bit\r\n\r\n")

TWO_NOTES_AND_A_CHAPTER = {
    "Page 12.txt": b"Ann: farm or court?\n",
    "Grüße.TXT": b"...und dann\n\nEnde",
    "3.eml": b"Subject: Three\n\nhello\n",
}


def heading(subject):
    return b"Subject: " + subject + b"\r\n" + OTHER_HEADERS


def contents(folder):
    return {path.name: (path.read_bytes(), path.stat().st_mtime_ns) for path in folder.iterdir()}


def a_note_is_listed_sent_and_previewed_with_headers_that_its_file_never_gets():
    folder = add_translator("ann")
    deliver(folder, TWO_NOTES_AND_A_CHAPTER)
    delivered = contents(folder)
    ann = sign_in("ann")
    assert ask(ann, "STAT") == b"+OK 3 293\r\n"
    assert fetch(ann, "LIST") == b"1 134\r\n2 134\r\n3 25\r\n"

    greetings = heading("Grüße".encode())
    assert ann.retr(1)[0] == b"+OK 134 octets"
    assert fetch(ann, "RETR 1") == heading(b"Page 12") + b"Ann: farm or court?\r\n"
    assert fetch(ann, "RETR 2") == greetings + b"....und dann\r\n\r\nEnde\r\n"
    assert fetch(ann, "RETR 3") == b"Subject: Three\r\n\r\nhello\r\n"

    assert fetch(ann, "TOP 2 0") == greetings
    assert fetch(ann, "TOP 2 1") == greetings + b"....und dann\r\n"
    assert fetch(ann, "TOP 2 2") == greetings + b"....und dann\r\n\r\n"
    assert fetch(ann, "TOP 2 9") == fetch(ann, "RETR 2")

    ann.dele(2)
    assert ask(ann, "STAT") == b"+OK 2 159\r\n"
    ann.quit()
    assert contents(folder) == {name: delivered[name] for name in ["Page 12.txt", "3.eml"]}


def a_revision_with_the_same_name_size_and_time_is_a_new_note():
    folder = add_translator("bo")
    deliver(folder, TWO_NOTES_AND_A_CHAPTER)
    bo = sign_in("bo")
    let_the_disk_clock_tick()
    write(folder / "Page 12.txt", b"Ann: farm, or yard?\n", YESTERDAY)
    expect_refused(bo, "RETR 1")
    bo.dele(1)
    bo.quit()
    assert (folder / "Page 12.txt").exists()
    bo = sign_in("bo")
    assert fetch(bo, "RETR 1") == heading(b"Page 12") + b"Ann: farm, or yard?\r\n"
    bo.quit()


def only_the_name_makes_a_note():
    deliver(add_translator("cy"), {"Call me.txt": b"", "a\tb.txt.txt": b"Subject: Old\n\nx\n",
                                   "notes.txt.bak": b"x\n", ".draft.txt": b"x\n"})
    cy = sign_in("cy")
    assert fetch(cy, "LIST") == b"1 113\r\n2 132\r\n3 3\r\n"
    assert fetch(cy, "RETR 1") == heading(b"Call me")
    assert fetch(cy, "RETR 2") == heading(b"a b.txt") + b"Subject: Old\r\n\r\nx\r\n"
    assert fetch(cy, "RETR 3") == b"x\r\n"


def leftovers_are_sent_and_long_lines_are_not_wrapped():
    deliver(add_translator("fay"), {"P.txt~": b"x\n", "c.eml.filepart": b"x\n",
                                    "...und dann.txt": b"x\n", "Long.txt": b"a" * 2500 + b"\n"})
    fay = sign_in("fay")
    assert fetch(fay, "LIST") == b"1 3\r\n2 3\r\n3 2612\r\n"
    assert ask(fay, "RETR 3") == b"+OK 2612 octets\r\n"
    expected = heading(b"Long") + b"a" * 2500 + b"\r\n.\r\n"
    assert fay.file.read(len(expected)) == expected
    fay.quit()


def a_subject_may_fill_the_longest_name_and_need_not_be_utf8():
    folder = add_translator("di")
    subjects = ["€".encode() * 83 + b"ab", b"Gr\xfc\xdfe", b"\xff" * 251]
    deliver(folder, {os.fsdecode(subject + b".txt"): b"\xe9\n" for subject in subjects})
    di = sign_in("di")
    for number, subject in enumerate(subjects, 1):
        expected = heading(subject) + b"\xe9\r\n"
        assert fetch(di, f"RETR {number}") == expected
        assert di.list(number) == b"+OK %d %d" % (number, len(expected))
        di.dele(number)
    di.quit()
    assert os.listdir(folder) == []


def a_mail_program_finds_all_of_a_long_note_in_the_body():
    text = " indented\r\nTo: Grüße\r\n\r\n.\r\n" * 100_000
    deliver(add_translator("ed"), {"Hof\r\n\r\nTo: Jürgen.txt": text.encode()})
    _, lines, _ = sign_in("ed").retr(1)
    message = email.message_from_bytes(b"\r\n".join([*lines, b""]), policy=email.policy.default)
    assert len(message) == 4 and message["Subject"] == "Hof    To: Jürgen"
    assert message.get_content() == text


with server(PORT):
    run_checks(
        a_note_is_listed_sent_and_previewed_with_headers_that_its_file_never_gets,
        a_revision_with_the_same_name_size_and_time_is_a_new_note,
        only_the_name_makes_a_note,
        leftovers_are_sent_and_long_lines_are_not_wrapped,
        a_subject_may_fill_the_longest_name_and_need_not_be_utf8,
        a_mail_program_finds_all_of_a_long_note_in_the_body,
    )
