#!/usr/bin/env python3
"""Takes leases on a translator's files, as a file share does. A simulated disk has no leases."""
import contextlib
import fcntl
import os
import pathlib
import select
import signal
import subprocess
import sys
import time

from helpers import (PASSWORD, PORT, PROGRAM, add_translator, connect, refusal, run_checks, server,
                     sign_in)

if not hasattr(fcntl, "F_SETLEASE"):
    pathlib.Path(os.environ["SKIP_FILE"]).write_text("only Linux has leases")
    sys.exit()

signal.signal(signal.SIGIO, signal.SIG_IGN)  # It asks a lease's holder to give it up.


@contextlib.contextmanager
def leased(path):
    """Holds a write lease. It yields a function that says whether anyone is waiting for that."""
    with open(path, "rb") as file:
        fcntl.fcntl(file, fcntl.F_SETLEASE, fcntl.F_WRLCK)
        yield lambda: fcntl.fcntl(file, fcntl.F_GETLEASE) != fcntl.F_WRLCK


def send(client, line, is_wanted):
    """Returns once the server has either replied or run into the lease."""
    client.sock.sendall(f"{line}\r\n".encode())
    deadline = time.monotonic() + 30
    while not is_wanted() and not select.select([client.sock], [], [], 0.01)[0]:
        assert time.monotonic() < deadline, line


def expect_prompt_answer(client):
    client.sock.sendall(b"NOOP\r\n")
    assert select.select([client.sock], [], [], 1)[0], "another session is held up"
    assert client.file.readline() == b"+OK\r\n"


def wait_for_files_to_close(client):
    """A download's file is closed just after its last line, and an open file can't be leased."""
    client.noop()


def only_ann_waits_for_her_leased_message():
    folder = add_translator("ann")
    (folder / "1.eml").write_text("one\n")
    (folder / "2.eml").write_text("two\n")
    add_translator("bo")
    add_translator("cy")
    bo = sign_in("bo")

    ann = connect()
    ann.user("ann")
    with leased(folder / "1.eml") as is_wanted:
        send(ann, f"PASS {PASSWORD}", is_wanted)
        expect_prompt_answer(bo)
        sign_in("cy").quit()
        assert b"locked" in refusal("ann")
    assert ann.file.readline() == b"+OK signed in\r\n"
    assert ann.stat() == (2, 10)

    with leased(folder / "1.eml") as is_wanted:
        send(ann, "RETR 1", is_wanted)
        expect_prompt_answer(bo)
        assert b"locked" in refusal("ann")
    assert [ann.file.readline() for _ in range(3)] == [b"+OK 5 octets\r\n", b"one\r\n", b".\r\n"]
    wait_for_files_to_close(ann)

    with leased(folder / "1.eml") as is_wanted:
        ann.dele(1)
        send(ann, "QUIT", is_wanted)
        expect_prompt_answer(bo)
        assert b"locked" in refusal("ann")
    assert ann.file.readline() == b"+OK goodbye\r\n"
    assert os.listdir(folder) == ["2.eml"]
    bo.quit()


def leave_alone(_path):
    pass


def replace(path):
    path.with_name(".new").write_text("revised\n")
    path.with_name(".new").rename(path)


def rewrite_unseen(path):
    before = path.stat()
    path.write_text(path.read_text().upper())
    os.utime(path, ns=(before.st_atime_ns, before.st_mtime_ns))


def any_lease_at_any_step_delays_its_owner_and_changes_nothing_else():
    folder = add_translator("di")
    add_translator("ed")
    bystander = sign_in("ed")
    steps = [(f"PASS {PASSWORD}", 1), ("LIST", 4), ("UIDL", 4), ("RETR 2", 3), ("TOP 2 0", 3),
             ("DELE 1", 1), ("QUIT", 1)]

    def session(revise, held_path=None, held_step=None):
        """Returns the replies, and the files that are left. Staff revise 1.eml after sign-in."""
        for name in ["1.eml", "2.eml"]:
            (folder / name).write_text(f"text of {name}\n")
            os.utime(folder / name, (1_700_000_000, 1_700_000_000))  # so that the IDs are the same
        client, replies = connect(), []
        client.user("di")
        for step in steps:
            line, reply_size = step
            with leased(held_path) if step == held_step else contextlib.nullcontext() as is_wanted:
                send(client, line, is_wanted or (lambda: False))
                expect_prompt_answer(bystander)
            replies += [client.file.readline() for _ in range(reply_size)]
            if step != steps[-1]:
                wait_for_files_to_close(client)
            if step == steps[0]:
                revise(folder / "1.eml")
        return replies, {path.name: path.read_text() for path in folder.iterdir()}

    for revise in [leave_alone, replace, rewrite_unseen]:
        usual = session(revise)
        assert usual[0][-1] == b"+OK goodbye\r\n", usual
        for path in [folder / "1.eml", folder / "2.eml", pathlib.Path("data/accounts/di")]:
            for step in steps:
                print(revise.__name__, path, step)
                assert session(revise, path, step) == usual


def a_crowd_can_wait_for_leases_at_once():
    """There are more of them than a small pool of threads could wait for."""
    add_translator("fay")
    waiting = []
    with contextlib.ExitStack() as leases:
        for number in range(70):
            path = add_translator(f"crowd{number}") / "1.eml"
            path.write_text("one\n")
            waiting.append((sign_in(f"crowd{number}"), path))
        bystander = sign_in("fay")
        for client, path in waiting:
            send(client, "RETR 1", leases.enter_context(leased(path)))
            expect_prompt_answer(bystander)
    for client, _ in waiting:
        assert client.file.readline() == b"+OK 5 octets\r\n"


def a_lease_does_not_hold_up_a_shutdown_or_cost_a_message():
    folder = add_translator("gil")
    (folder / "1.eml").write_text("one\n")
    with contextlib.ExitStack() as leases, server(PORT + 1):
        client = sign_in("gil", PORT + 1)
        client.dele(1)
        send(client, "QUIT", leases.enter_context(leased(folder / "1.eml")))
    with contextlib.suppress(ConnectionResetError):
        raise AssertionError(f"the connection wasn't reset: {client.file.read()}")
    assert os.listdir(folder) == ["1.eml"]


def a_note_is_the_same_message_after_a_kill_during_its_removal():
    question = "Вопрос к переводчику о названии усадьбы в двенадцатой главе романа"
    for subject in [b"Page 12", question.encode("cp1251"), b"\xfc" * 224]:
        kill_during_removal(subject)


def kill_during_removal(subject):
    """The lease holds QUIT at the point where the file has been set aside."""
    path = add_translator("hal") / os.fsdecode(subject + b".txt")
    path.write_text("Ann: farm or court?\n")
    command = [PROGRAM, "serve", "--listen", f"127.0.0.1:{PORT + 2}"]
    with contextlib.ExitStack() as stack:
        doomed = stack.enter_context(subprocess.Popen(command, stdout=subprocess.PIPE))
        stack.callback(doomed.kill)
        assert doomed.stdout.readline().startswith(b"listening on")
        client = sign_in("hal", PORT + 2)
        before = client.retr(1), client.uidl(1)
        client.dele(1)
        with leased(path) as is_wanted:
            send(client, "QUIT", is_wanted)
            stack.close()
    assert not path.exists()

    client = sign_in("hal")
    assert client.top(1, 0)[1][0] == b"Subject: " + subject
    assert (client.retr(1), client.uidl(1)) == before
    client.dele(1)
    client.quit()
    assert os.listdir(path.parent) == []


run_checks(
    only_ann_waits_for_her_leased_message,
    any_lease_at_any_step_delays_its_owner_and_changes_nothing_else,
    a_crowd_can_wait_for_leases_at_once,
    a_lease_does_not_hold_up_a_shutdown_or_cost_a_message,
    a_note_is_the_same_message_after_a_kill_during_its_removal,
)
