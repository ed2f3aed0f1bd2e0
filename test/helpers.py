"""What the scripts share: starting the built server, delivering mail and collecting it."""
import contextlib
import os
import pathlib
import poplib
import signal
import subprocess
import sys
import time

PROGRAM = os.environ["PROGRAM"]
PORT = int(os.environ["PORT"])
PASSWORD = "quill and ink"
YESTERDAY = int(time.time()) - 86_400


@contextlib.contextmanager
def server(port, *options, max_open_files=None, under=(), log=None, stop_with=signal.SIGTERM):
    """Runs the built server for the length of a `with`, and checks how it ends.

    `under` is a command that runs it as a child, such as strace. `log` is a path for its log.
    """
    command = [*under, PROGRAM, "serve", "--listen", f"127.0.0.1:{port}", *options]
    if max_open_files:
        command = ["sh", "-c", f'ulimit -n {max_open_files} && exec "$@"', "sh", *command]
    with open(log, "w") if log else contextlib.nullcontext() as stderr:
        process = subprocess.Popen(command, stdout=subprocess.PIPE, stderr=stderr,
                                   start_new_session=bool(under))
    with process:
        try:
            assert process.stdout.readline().startswith(b"listening on")
            yield
        finally:
            send_signal = os.killpg if under else os.kill
            send_signal(process.pid, stop_with)
        assert process.wait(20) == (0 if stop_with == signal.SIGTERM else -stop_with)


def run_program(*arguments, **options):
    return subprocess.run([PROGRAM, *arguments], capture_output=True, timeout=60, **options)


def add_translator(name, **options):
    ran = run_program("set-password", name, input=PASSWORD.encode(), **options)
    assert ran.returncode == 0, ran
    return pathlib.Path("data/mail", name)


def write(path, text, seconds):
    path.write_bytes(text)
    os.utime(path, (seconds, seconds))


def deliver(folder, files, first_time=YESTERDAY):
    """Writes each name's text, dated a minute after the one before."""
    for minutes, (name, text) in enumerate(files.items()):
        write(folder / name, text, first_time + 60 * minutes)


def let_the_disk_clock_tick():
    """A revision within a tick of the last write shows too late for -ERR, and gets a reset."""
    time.sleep(0.02)


def connect(port=PORT):
    return poplib.POP3("127.0.0.1", port, timeout=60)


def sign_in(name, port=PORT, password=PASSWORD):
    client = connect(port)
    client.user(name)
    client.pass_(password)
    return client


def refusal(*arguments, **options):
    try:
        sign_in(*arguments, **options)
    except poplib.error_proto as error:
        return error.args[0]
    raise AssertionError("the sign-in wasn't refused")


def ask(client, line):
    client.sock.sendall(f"{line}\r\n".encode())
    return client.file.readline()


def fetch(client, line):
    """Returns the bytes between +OK and the closing period."""
    assert ask(client, line).startswith(b"+OK"), line
    lines = []
    while (received := client.file.readline()) != b".\r\n":
        assert received, "the connection was closed"
        lines.append(received)
    return b"".join(lines)


def expect_refused(client, *lines):
    for line in lines:
        assert ask(client, line).startswith(b"-ERR"), line


def skip_script(reason):
    pathlib.Path(os.environ["SKIP_FILE"]).write_text(reason)
    sys.exit()


def run_checks(*checks):
    for check in checks:
        start = time.monotonic()
        check()
        print(f"{check.__name__}: {time.monotonic() - start:.1f} s")
