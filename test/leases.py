"""Taking a lease on a file, which holds the server up at the point where it opens that file."""
import contextlib
import fcntl
import select
import signal
import time

from helpers import skip_script


def prepare_for_leases():
    if not hasattr(fcntl, "F_SETLEASE"):
        skip_script("only Linux has leases")
    signal.signal(signal.SIGIO, signal.SIG_IGN)  # It asks a lease's holder to give it up.


@contextlib.contextmanager
def leased(path):
    """Holds a write lease. It yields a function that says whether anyone is waiting for that."""
    with open(path, "rb") as file:
        fcntl.fcntl(file, fcntl.F_SETLEASE, fcntl.F_WRLCK)
        yield lambda: fcntl.fcntl(file, fcntl.F_GETLEASE) != fcntl.F_WRLCK


def send(client, line, is_wanted):
    """Returns once the server has either replied or run into the lease."""
    client.sock.sendall(f"{line}\r\n".encode())
    deadline = time.monotonic() + 30
    while not is_wanted() and not select.select([client.sock], [], [], 0.01)[0]:
        assert time.monotonic() < deadline, line
