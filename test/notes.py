#!/usr/bin/env python3
"""Collects notes from the built server, with real file names and times.

The steps go on in order, on one data folder.
"""
import email
import email.policy
import os
import time

from helpers import PORT, add_translator, ask, expect_refused, fetch, server, sign_in, write

H = (b"MIME-Version: 1.0\r\nContent-Type: text/plain; charset=utf-8\r\n"
     b"Content-Transfer-Encoding: 8bit\r\n\r\n")

yesterday = int(time.time()) - 86_400


def deliver(folder, *files):
    for age, (name, text) in enumerate(files):
        write(folder / name, text, yesterday + 60 * age)


def contents(folder):
    return {path.name: (path.read_bytes(), path.stat().st_mtime_ns) for path in folder.iterdir()}


anns, bos, cys, dis = map(add_translator, ["ann", "bo", "cy", "di"])
deliver(anns, ("Page 12.txt", b"Ann: farm or court?\n"), ("Grüße.TXT", b"...und dann\n\nEnde"),
        ("3.eml", b"Subject: Three\n\nhello\n"))
delivered = contents(anns)

with server(PORT):
    print("1. Sizes")
    ann = sign_in("ann")
    assert ask(ann, "STAT") == b"+OK 3 293\r\n"
    assert fetch(ann, "LIST") == b"1 134\r\n2 134\r\n3 25\r\n"

    print("2. Downloads")
    page, greetings = b"Subject: Page 12\r\n" + H, "Subject: Grüße\r\n".encode() + H
    assert ann.retr(1)[0] == b"+OK 134 octets"
    assert fetch(ann, "RETR 1") == page + b"Ann: farm or court?\r\n"
    assert fetch(ann, "RETR 2") == greetings + b"....und dann\r\n\r\nEnde\r\n"
    assert fetch(ann, "RETR 3") == b"Subject: Three\r\n\r\nhello\r\n"

    print("3. Previews")
    assert fetch(ann, "TOP 2 0") == greetings
    assert fetch(ann, "TOP 2 1") == greetings + b"....und dann\r\n"
    assert fetch(ann, "TOP 2 2") == greetings + b"....und dann\r\n\r\n"
    assert fetch(ann, "TOP 2 9") == fetch(ann, "RETR 2")

    print("4. A removal")
    ann.dele(2)
    assert ask(ann, "STAT") == b"+OK 2 159\r\n"
    ann.quit()
    assert contents(anns) == {name: delivered[name] for name in ["Page 12.txt", "3.eml"]}

    print("5. A revision with the same name, size and time")
    ann = sign_in("ann")
    time.sleep(0.02)  # Within one tick of the disk's clock, RETR is reset instead of refused.
    write(anns / "Page 12.txt", b"Ann: farm, or yard?\n", yesterday)
    expect_refused(ann, "RETR 1")
    ann.dele(1)
    ann.quit()
    assert (anns / "Page 12.txt").exists()
    ann = sign_in("ann")
    assert fetch(ann, "RETR 1") == page + b"Ann: farm, or yard?\r\n"
    ann.quit()

    print("6. Only the name decides")
    deliver(bos, ("Call me.txt", b""), ("a\tb.txt.txt", b"Subject: Old\n\nx\n"),
            ("notes.txt.bak", b"x\n"), (".draft.txt", b"x\n"))
    bo = sign_in("bo")
    assert fetch(bo, "LIST") == b"1 113\r\n2 132\r\n3 3\r\n"
    assert fetch(bo, "RETR 1") == b"Subject: Call me\r\n" + H
    assert fetch(bo, "RETR 2") == b"Subject: a b.txt\r\n" + H + b"Subject: Old\r\n\r\nx\r\n"
    assert fetch(bo, "RETR 3") == b"x\r\n"

    print("7. The longest name, and names that aren't UTF-8")
    titles = ["€".encode() * 83 + b"ab", b"Gr\xfc\xdfe", b"\xff" * 251]
    deliver(cys, *[(os.fsdecode(title + b".txt"), b"\xe9\n") for title in titles])
    cy = sign_in("cy")
    for number, title in enumerate(titles, 1):
        expected = b"Subject: " + title + b"\r\n" + H + b"\xe9\r\n"
        assert fetch(cy, f"RETR {number}") == expected
        assert cy.list(number) == b"+OK %d %d" % (number, len(expected))
        cy.dele(number)
    cy.quit()
    assert os.listdir(cys) == []

    print("8. A mail program finds all of a long note in the body")
    text = " indented\r\nTo: Grüße\r\n\r\n.\r\n" * 100_000
    deliver(dis, ("Hof\r\n\r\nTo: Jürgen.txt", text.encode()))
    _, lines, _ = sign_in("di").retr(1)
    message = email.message_from_bytes(b"\r\n".join([*lines, b""]), policy=email.policy.default)
    assert len(message) == 4 and message["Subject"] == "Hof    To: Jürgen"
    assert message.get_content() == text
