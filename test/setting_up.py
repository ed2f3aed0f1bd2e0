#!/usr/bin/env python3
"""Sets the built program up as staff do, with real password hashes, modes, ports and links."""
import os
import pathlib
import stat

from helpers import PORT, add_translator, refusal, run_checks, run_program, server, sign_in

LOG = pathlib.Path("log")


def set_password(name, line):
    """Returns the exit code."""
    return run_program("set-password", name, input=line.encode()).returncode


def mode_of(path):
    return stat.S_IMODE(os.stat(path).st_mode)


def a_password_has_from_8_characters_to_240_bytes():
    assert set_password("bo", "kqzwvxjh\n") == 0
    assert set_password("bo", "kqzwvxj\n") == 1
    sign_in("bo", password="kqzwvxjh").quit()

    longest = "Grüße aus Köln, " * 12 + "und aus Bonn"
    assert len(longest.encode()) == 240
    assert set_password("bo", f"{longest}\r\n") == 0
    assert set_password("bo", f"{longest}!\r\n") == 1
    sign_in("bo", password=longest).quit()


def the_umask_decides_whether_the_group_can_deliver():
    for name, umask, mode in [("di", 0o007, 0o770), ("ed", 0o022, 0o750)]:
        assert mode_of(add_translator(name, umask=umask)) == mode
        assert mode_of(f"data/accounts/{name}") == 0o600


def a_second_server_cannot_take_the_address():
    add_translator("ann")
    serve = ["serve", "--listen", f"127.0.0.1:{PORT}"]
    ran = run_program(*serve)
    assert ran.returncode == 1 and b"already in use" in ran.stderr, ran
    ran = run_program(*serve, "--idle-limit", "0s")
    assert ran.returncode == 2 and b"--idle-limit has to be above zero" in ran.stderr, ran
    sign_in("ann").quit()


def the_mail_folder_cannot_be_a_link_out_of_the_data_folder():
    add_translator("cy")
    os.rename("data/mail", "elsewhere")
    os.symlink("../elsewhere", "data/mail")
    assert refusal("cy") == b"-ERR can't open the mailbox"
    log_lines = LOG.read_text().splitlines()
    assert any("can't open a mailbox" in line and "data/mail" in line for line in log_lines)
    os.remove("data/mail")
    os.rename("elsewhere", "data/mail")


with server(PORT, log=LOG):
    run_checks(
        a_password_has_from_8_characters_to_240_bytes,
        the_umask_decides_whether_the_group_can_deliver,
        a_second_server_cannot_take_the_address,
        the_mail_folder_cannot_be_a_link_out_of_the_data_folder,
    )
