#!/usr/bin/env python3
"""Takes leases on a translator's files, as a file share does. A simulated disk has no leases."""
import contextlib
import os
import pathlib
import select

from helpers import (PASSWORD, PORT, add_translator, connect, deliver, refusal, run_checks, server,
                     sign_in)
from leases import leased, prepare_for_leases, send

prepare_for_leases()


def expect_prompt_answer(client):
    client.sock.sendall(b"NOOP\r\n")
    assert select.select([client.sock], [], [], 1)[0], "another session is held up"
    assert client.file.readline() == b"+OK\r\n"


def wait_for_files_to_close(client):
    """A download's file is closed just after its last line, and an open file can't be leased."""
    client.noop()


def only_ann_waits_for_her_leased_message():
    folder = add_translator("ann")
    (folder / "1.eml").write_text("one\n")
    (folder / "2.eml").write_text("two\n")
    add_translator("bo")
    add_translator("cy")
    bo = sign_in("bo")

    ann = connect()
    ann.user("ann")
    with leased(folder / "1.eml") as is_wanted:
        send(ann, f"PASS {PASSWORD}", is_wanted)
        expect_prompt_answer(bo)
        sign_in("cy").quit()
        assert b"locked" in refusal("ann")
    assert ann.file.readline() == b"+OK signed in\r\n"
    assert ann.stat() == (2, 10)

    with leased(folder / "1.eml") as is_wanted:
        send(ann, "RETR 1", is_wanted)
        expect_prompt_answer(bo)
        assert b"locked" in refusal("ann")
    assert [ann.file.readline() for _ in range(3)] == [b"+OK 5 octets\r\n", b"one\r\n", b".\r\n"]
    wait_for_files_to_close(ann)

    with leased(folder / "1.eml") as is_wanted:
        ann.dele(1)
        send(ann, "QUIT", is_wanted)
        expect_prompt_answer(bo)
        assert b"locked" in refusal("ann")
    assert ann.file.readline() == b"+OK goodbye\r\n"
    assert os.listdir(folder) == ["2.eml"]
    bo.quit()


def leave_alone(_path):
    pass


def replace(path):
    path.with_name(".new").write_text("revised\n")
    path.with_name(".new").rename(path)


def rewrite_unseen(path):
    before = path.stat()
    path.write_text(path.read_text().upper())
    os.utime(path, ns=(before.st_atime_ns, before.st_mtime_ns))


def any_lease_at_any_step_delays_its_owner_and_changes_nothing_else():
    folder = add_translator("di")
    add_translator("ed")
    bystander = sign_in("ed")
    steps = [(f"PASS {PASSWORD}", 1), ("LIST", 4), ("UIDL", 4), ("RETR 2", 3), ("TOP 2 0", 3),
             ("DELE 1", 1), ("QUIT", 1)]

    def session(revise, held_path=None, held_step=None):
        """Returns the replies, and the files that are left. Staff revise 1.eml after sign-in."""
        deliver(folder, {"1.eml": b"text of 1.eml\n", "2.eml": b"text of 2.eml\n"})
        client, replies = connect(), []
        client.user("di")
        for step in steps:
            line, reply_size = step
            with leased(held_path) if step == held_step else contextlib.nullcontext() as is_wanted:
                send(client, line, is_wanted or (lambda: False))
                expect_prompt_answer(bystander)
            replies += [client.file.readline() for _ in range(reply_size)]
            if step != steps[-1]:
                wait_for_files_to_close(client)
            if step == steps[0]:
                revise(folder / "1.eml")
        return replies, {path.name: path.read_text() for path in folder.iterdir()}

    for revise in [leave_alone, replace, rewrite_unseen]:
        usual = session(revise)
        assert usual[0][-1] == b"+OK goodbye\r\n", usual
        for path in [folder / "1.eml", folder / "2.eml", pathlib.Path("data/accounts/di")]:
            for step in steps:
                print(revise.__name__, path, step)
                assert session(revise, path, step) == usual


def a_crowd_can_wait_for_leases_at_once():
    """There are more of them than a small pool of threads could wait for."""
    add_translator("fay")
    waiting = []
    with contextlib.ExitStack() as leases:
        for number in range(70):
            path = add_translator(f"crowd{number}") / "1.eml"
            path.write_text("one\n")
            waiting.append((sign_in(f"crowd{number}"), path))
        bystander = sign_in("fay")
        for client, path in waiting:
            send(client, "RETR 1", leases.enter_context(leased(path)))
            expect_prompt_answer(bystander)
    for client, _ in waiting:
        assert client.file.readline() == b"+OK 5 octets\r\n"


def a_lease_does_not_hold_up_a_shutdown_or_cost_a_message():
    folder = add_translator("gil")
    (folder / "1.eml").write_text("one\n")
    with contextlib.ExitStack() as leases, server(PORT + 1):
        client = sign_in("gil", PORT + 1)
        client.dele(1)
        send(client, "QUIT", leases.enter_context(leased(folder / "1.eml")))
    with contextlib.suppress(ConnectionResetError):
        raise AssertionError(f"the connection wasn't reset: {client.file.read()}")
    assert os.listdir(folder) == ["1.eml"]


with server(PORT):
    run_checks(
        only_ann_waits_for_her_leased_message,
        any_lease_at_any_step_delays_its_owner_and_changes_nothing_else,
        a_crowd_can_wait_for_leases_at_once,
        a_lease_does_not_hold_up_a_shutdown_or_cost_a_message,
    )
