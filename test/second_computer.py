#!/usr/bin/env python3
"""Leaves mail on the built server for a second computer, with real file times, copies and links.

The steps go on in order, on one data folder.
"""
import os
import pathlib
import re
import shutil
import time

from helpers import (PASSWORD, PORT, add_translator, ask, connect, expect_refused, fetch, refusal,
                     server, sign_in, write)


def ids(client):
    """Returns each number's ID."""
    rows = fetch(client, "UIDL")
    assert re.fullmatch(rb"(\d+ [!-~]{1,70}\r\n)*", rows), rows
    return {int(number): id for number, id in map(bytes.split, rows.splitlines())}


def copy_to_the_second(source, target):
    write(pathlib.Path(target), pathlib.Path(source).read_bytes(), int(os.stat(source).st_mtime))


anns, bos, cys = map(add_translator, ["ann", "bo", "cy"])
yesterday = int(time.time()) - 86_400
write(anns / "1.eml", b"Subject: One\n\n.first\n\nthird", yesterday + 0.75)
write(anns / "2.eml", b"Subject: Two\r\n\r\ndraft\r\n", yesterday + 60.75)

with server(PORT):
    print("1. CAPA, IDs and a busy mailbox")
    ann = connect()
    assert fetch(ann, "CAPA") == b"TOP\r\nUIDL\r\nUSER\r\nRESP-CODES\r\n"
    expect_refused(ann, "UIDL", "TOP 1 0")
    ann.user("ann")
    assert list(ann.capa()) == ["TOP", "UIDL", "USER", "RESP-CODES"]
    ann.pass_(PASSWORD)
    assert ask(ann, "STAT") == b"+OK 2 56\r\n"
    (first, a), (second, b) = ids(ann).items()
    assert (first, second) == (1, 2) and a != b
    assert refusal("ann") == b"-ERR [IN-USE] the mailbox is locked by another session"
    assert refusal("ann", password="a wrong guess") == b"-ERR wrong name or password"

    print("2. Previews")
    assert fetch(ann, "TOP 1 0") == b"Subject: One\r\n\r\n"
    assert fetch(ann, "TOP 1 2") == b"Subject: One\r\n\r\n..first\r\n\r\n"
    for count in ["3", "9" * 25]:
        assert fetch(ann, f"TOP 1 {count}") == b"Subject: One\r\n\r\n..first\r\n\r\nthird\r\n"
    assert fetch(ann, "TOP 2 0") == b"Subject: Two\r\n\r\n"
    expect_refused(ann, "TOP 1", "TOP 1 -1", "TOP 0 0", "TOP 3 0", "UIDL 3", "CAPA 1")

    print("3. Marks")
    ann.dele(1)
    assert ids(ann) == {2: b}
    expect_refused(ann, "UIDL 1", "TOP 1 0")
    ann.rset()
    assert ask(ann, "UIDL 1") == b"+OK 1 %s\r\n" % a
    ann.dele(1)
    ann.quit()
    assert os.listdir(anns) == ["2.eml"]

print("4. A restore and a rename")
os.rename("data", "old-data")
shutil.copytree("old-data", "data", copy_function=copy_to_the_second)
shutil.rmtree("old-data")
two = (anns / "2.eml").rename(anns / "two.eml")

with server(PORT):
    ann = sign_in("ann")
    assert ids(ann) == {1: b}

    print("5. A revision with the same name, size and time")
    time.sleep(0.02)  # Within one tick of the disk's clock, TOP is reset instead of refused.
    write(two, b"Subject: Two\r\n\r\nfinal\r\n", yesterday + 60)
    assert ask(ann, "UIDL 1") == b"+OK 1 %s\r\n" % b
    expect_refused(ann, "TOP 1 0")
    ann.quit()
    ann = sign_in("ann")
    c = ids(ann)[1]
    assert c not in [a, b]
    assert fetch(ann, "TOP 1 1") == b"Subject: Two\r\n\r\nfinal\r\n"
    ann.quit()

    print("6. An identical copy, and a chapter that's resent")
    shutil.copy2(two, anns / "twin.eml")
    ann = sign_in("ann")
    assert ids(ann) == {1: c, 2: c}
    ann.dele(1)
    ann.quit()
    assert os.listdir(anns) == ["two.eml"]
    os.utime(two, (yesterday + 61, yesterday + 61))
    ann = sign_in("ann")
    assert ids(ann)[1] not in [a, b, c]
    ann.quit()

    print("7. Messages with odd headers")
    for age, text in enumerate([b"a\n \nb\n", b"\na\nb\n", b""]):
        write(bos / f"{age}.eml", text, yesterday + age)
    bo = sign_in("bo")
    assert fetch(bo, "TOP 1 0") == b"a\r\n \r\nb\r\n"
    assert fetch(bo, "TOP 2 1") == b"\r\na\r\n"
    assert fetch(bo, "TOP 3 0") == b""
    bo.quit()

    print("8. A mailbox that's a link")
    cys.rmdir()
    cys.symlink_to("bo")
    assert refusal("cy") == b"-ERR can't open the mailbox"
    assert ask(sign_in("bo"), "STAT") == b"+OK 3 17\r\n"
