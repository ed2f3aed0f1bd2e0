#!/usr/bin/env python3
"""Kills the built server during a QUIT, which leaves a marked note under its set-aside name."""
import contextlib
import os
import signal

from helpers import PORT, add_translator, run_checks, server, sign_in
from leases import leased, prepare_for_leases, send

prepare_for_leases()


def a_note_keeps_its_subject_and_id():
    question = "Вопрос к переводчику о названии усадьбы в двенадцатой главе романа"
    for subject in [b"Page 12", question.encode("cp1251"), b"\xfc" * 224]:
        path = add_translator("ann") / os.fsdecode(subject + b".txt")
        path.write_text("Ann: farm or court?\n")

        # The lease holds QUIT where the file has been set aside, and it outlasts the server.
        with contextlib.ExitStack() as leases, server(PORT + 1, stop_with=signal.SIGKILL):
            client = sign_in("ann", PORT + 1)
            before = client.retr(1), client.uidl(1)
            client.dele(1)
            send(client, "QUIT", leases.enter_context(leased(path)))
        assert not path.exists()

        client = sign_in("ann")
        assert client.top(1, 0)[1][0] == b"Subject: " + subject
        assert (client.retr(1), client.uidl(1)) == before
        client.dele(1)
        client.quit()
        assert os.listdir(path.parent) == []


with server(PORT):
    run_checks(a_note_keeps_its_subject_and_id)
