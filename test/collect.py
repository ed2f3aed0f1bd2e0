#!/usr/bin/env python3
"""Collects mail from the built server with Python's own POP3 client.

This covers what a simulation can't: real sockets, locks, password hashes and sizes.
"""
import concurrent.futures
import os
import pathlib
import poplib
import random
import time

from helpers import (PORT, YESTERDAY, add_translator, let_the_disk_clock_tick, refusal, run_checks,
                     server, sign_in, write)


def sign_in_when_free(name):
    deadline = time.monotonic() + 30
    while True:
        try:
            return sign_in(name)
        except poplib.error_proto as error:
            assert b"locked" in error.args[0] and time.monotonic() < deadline, error
            time.sleep(0.1)


def a_chapter_arrives_whole_and_goes_on_quit():
    folder = add_translator("ann")
    lines = [b"Subject: Chapter 1", b"", b".", b"..", b"...und dann", "Grüße".encode(), b"."]
    (folder / "1.eml").write_bytes(b"\n".join(lines))
    assert refusal("ann", password="a wrong guess") == b"-ERR wrong name or password"
    client = sign_in("ann")
    _, received, size = client.retr(1)
    assert received == lines and client.stat() == (1, size)
    client.dele(1)
    client.close()

    client = sign_in_when_free("ann")
    client.dele(1)
    client.quit()
    assert os.listdir(folder) == []
    assert os.stat("data/accounts/ann").st_mode & 0o077 == 0 and folder.stat().st_mode & 0o007 == 0


def a_second_server_shares_the_lock_and_an_idle_session_loses_it():
    folder = add_translator("bo")
    (folder / "1.eml").write_text("A question\n")
    with server(PORT + 1, "--idle-limit", "2s"):
        client = sign_in("bo")
        assert b"locked" in refusal("bo", PORT + 1)
        client.quit()

        idle = sign_in("bo", PORT + 1)
        idle.dele(1)
        assert idle.file.read() == b""
        sign_in("bo").quit()
    assert os.listdir(folder) == ["1.eml"]


def a_file_is_offered_once_it_is_closed():
    with open(add_translator("cy") / "1.eml", "wb", buffering=0) as file:
        file.write(b"the first half\n")
        client = sign_in("cy")
        assert client.stat() == (0, 0)
        client.quit()
    assert sign_in("cy").stat() == (1, 16)


def a_replacement_with_the_same_name_size_and_time_is_a_new_message():
    """A disk such as ext4 gives it the old file's inode too, which a simulated one doesn't."""
    path = add_translator("fay") / "1.eml"

    def remove_and_write():
        path.unlink()
        write(path, b"final\n", YESTERDAY)

    def rename_twice():
        for text in [b"draft\n", b"final\n"]:
            write(path.with_name(".new"), text, YESTERDAY)
            path.with_name(".new").rename(path)

    for replace in [remove_and_write, rename_twice] * 10:
        write(path, b"first\n", YESTERDAY)
        client = sign_in("fay")
        let_the_disk_clock_tick()
        replace()
        for line in [b"RETR 1\r\n", b"TOP 1 0\r\n"]:
            client.sock.sendall(line)
            assert client.file.readline().startswith(b"-ERR")
        client.dele(1)
        client.quit()
        assert path.read_bytes() == b"final\n"


def a_file_name_need_not_be_utf8():
    folder = add_translator("gil")
    (folder / os.fsdecode(b"Gr\xfc\xdfe.eml")).write_bytes(b"hello\n")
    client = sign_in("gil")
    assert client.retr(1)[1] == [b"hello"]
    client.dele(1)
    client.quit()
    assert os.listdir(folder) == []


def the_data_folder_may_be_a_link_but_a_mailbox_may_not():
    (add_translator("hal") / "1.eml").write_text("for hal\n")
    linked = add_translator("ida")
    linked.rmdir()
    linked.symlink_to("hal")
    os.symlink("data", "linked-data")
    for data in ["data", "linked-data"]:
        with server(PORT + 1, "--data", data):
            assert refusal("ida", PORT + 1) == b"-ERR can't open the mailbox"
            assert sign_in("hal", PORT + 1).stat() == (1, 9)


def a_huge_chapter_arrives_whole():
    choices = random.Random(1).choices
    lines = [bytes(choices(b"..ab \xff", k=size)) for size in range(2000)] * 100  # 200 MB
    (add_translator("di") / "book.eml").write_bytes(b"\n".join(lines) + b"\n")
    client = sign_in("di")
    _, received, size = client.retr(1)
    assert received == lines and client.stat() == (1, size)


def previews_of_a_huge_chapter_hold_up_nobody():
    """Each reads 200 MB and sends next to nothing, so it never has to wait for its client."""
    (add_translator("jo") / "book.eml").write_bytes(b"Subject: Book\n\n" + b"A line.\n" * 25_000_000)
    add_translator("kim")
    client, bystander = sign_in("jo"), sign_in("kim")
    expected = b"+OK top of message follows\r\nSubject: Book\r\n\r\nA line.\r\n.\r\n" * 20
    with concurrent.futures.ThreadPoolExecutor(1) as pool:
        client.sock.sendall(b"TOP 1 1\r\n" * 20)
        previews, answers = pool.submit(client.file.read, len(expected)), 0
        while not previews.done():
            bystander.noop()
            answers += 1
    assert previews.result() == expected
    assert answers > 100, "the other session didn't run during each preview"


def a_crowded_mailbox_is_emptied():
    folder, count = add_translator("ed"), 20_000
    for number in range(1, count + 1):
        (folder / f"{number:05}.eml").write_text(f"{number:05}\n")
    client = sign_in("ed")
    assert client.list()[1] == [b"%d 7" % number for number in range(1, count + 1)]
    numbers, ids = zip(*map(bytes.split, client.uidl()[1]))
    assert list(map(int, numbers)) == list(range(1, count + 1)) and len(set(ids)) == count
    for number in range(1, count + 1):
        assert client.retr(number)[1] == [b"%05d" % number]
        client.dele(number)

    # The lock is held until the last one has gone, so the next session finds none of them.
    client.sock.sendall(b"QUIT\r\n")
    assert sign_in_when_free("ed").stat() == (0, 0)
    assert client.file.readline() == b"+OK goodbye\r\n"
    assert os.listdir(folder) == []


def many_translators_collect_at_once():
    def collect(name):
        (add_translator(name) / "1.eml").write_text(f"for {name}\n" * 10_000)
        client = sign_in(name)
        assert client.retr(1)[1] == [f"for {name}".encode()] * 10_000
        return client

    with concurrent.futures.ThreadPoolExecutor(8) as pool:
        clients = list(pool.map(collect, [f"translator{n}" for n in range(100)]))
        list(pool.map(poplib.POP3.quit, clients))


def a_full_server_can_still_serve_everyone_that_it_let_in():
    """Few open files make for few places, and a download is when a session holds the most."""
    chapter = pathlib.Path("chapter.eml")
    chapter.write_bytes(b"A line of the chapter.\r\n" * 1_000_000)  # more than a socket buffers
    with server(PORT + 2, max_open_files=128):
        clients = []
        for number in range(128):
            os.link(chapter, add_translator(f"crowd{number}") / "1.eml")
            try:
                client = sign_in(f"crowd{number}", PORT + 2)
            except poplib.error_proto as error:
                assert error.args[0] == b"-ERR the server is busy, try again later", error
                break
            client.sock.sendall(b"RETR 1\r\n")
            assert client.file.readline() == b"+OK 24000000 octets\r\n"
            clients.append(client)
        assert 10 <= len(clients) < 128, len(clients)
        expected = chapter.read_bytes() + b".\r\n"
        for client in clients:
            assert client.file.read(len(expected)) == expected
            client.quit()


with server(PORT):
    run_checks(
        a_chapter_arrives_whole_and_goes_on_quit,
        a_second_server_shares_the_lock_and_an_idle_session_loses_it,
        a_file_is_offered_once_it_is_closed,
        a_replacement_with_the_same_name_size_and_time_is_a_new_message,
        a_file_name_need_not_be_utf8,
        the_data_folder_may_be_a_link_but_a_mailbox_may_not,
        a_huge_chapter_arrives_whole,
        previews_of_a_huge_chapter_hold_up_nobody,
        a_crowded_mailbox_is_emptied,
        many_translators_collect_at_once,
        a_full_server_can_still_serve_everyone_that_it_let_in,
    )
