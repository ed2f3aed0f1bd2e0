#!/usr/bin/env python3
"""Tries the minute for signing in on a real clock, which takes six minutes. README.md says how."""
import concurrent.futures
import contextlib
import pathlib
import poplib
import select
import sys
import time

sys.path.append(str(pathlib.Path(__file__).resolve().parent.parent / "test"))
from helpers import PASSWORD, PORT, add_translator, connect, refusal, server, sign_in


def a_stranger_gets_one_minute(text, pause, is_reading=True):
    socket = connect().sock
    greeted = time.monotonic()
    with contextlib.suppress(ConnectionError):
        while time.monotonic() - greeted < 62:
            socket.settimeout(65)
            socket.sendall(text)
            due = time.monotonic() + pause
            while is_reading and select.select([socket], [], [], max(due - time.monotonic(), 0))[0]:
                if not socket.recv(1 << 20):
                    raise ConnectionError
    assert 58 < time.monotonic() - greeted < 62, text[:20]


def a_late_sign_in_lasts():
    (add_translator("ann") / "2.eml").write_text("two\n")
    client = connect()
    time.sleep(55)
    client.user("ann")
    client.pass_(PASSWORD)
    time.sleep(300)
    assert client.stat() == (1, 5)
    client.quit()


def a_crowd_of_strangers_makes_way():
    add_translator("bo")
    with server(PORT + 1, max_open_files=1024):
        crowd, start = [], time.monotonic()
        with contextlib.suppress(poplib.error_proto):
            while True:
                crowd.append(connect(PORT + 1))
                for stranger in crowd:
                    stranger.user("bo")
        assert len(crowd) > 100
        filled = time.monotonic()
        while time.monotonic() < filled + 62:
            for stranger in crowd:
                with contextlib.suppress(poplib.error_proto, ConnectionError):
                    stranger.user("bo")
            if time.monotonic() < start + 50:
                assert b"busy" in refusal("bo", PORT + 1)
            time.sleep(1)
        sign_in("bo", PORT + 1).quit()


with server(PORT), concurrent.futures.ThreadPoolExecutor(10) as pool:
    for check in [
        pool.submit(a_stranger_gets_one_minute, b"XTND\r\n", 2),
        pool.submit(a_stranger_gets_one_minute, b"USER ann\r\n", 2),
        pool.submit(a_stranger_gets_one_minute, b"x", 2),
        pool.submit(a_stranger_gets_one_minute, b"x" * 100_000, 0.001),
        pool.submit(a_stranger_gets_one_minute, b"XTND\r\n" * 1000, 0, is_reading=False),
        pool.submit(a_late_sign_in_lasts),
        pool.submit(a_crowd_of_strangers_makes_way),
    ]:
        check.result()
print("passed")
