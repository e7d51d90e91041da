"""What the scripts about lost output share: samples, a connection, and the complaint."""
import select
import socket
import struct

from helpers import reading

LOST = b"noise: the output couldn't be written: "
QUIET = reading(0, 60.0) + reading(1, 60.0)
LOUD_LINES = [reading(second, 99.0) for second in range(4)]
LOUD = b"".join(LOUD_LINES)
LOUD_MESSAGES = b"""\
2027-01-07T22:00:00Z,99.0,start,first,1.0,300,989636cc
2027-01-07T22:00:01Z,99.0,loud,line:1:99.0,1.0,300,d43e68a6
2027-01-07T22:00:02Z,99.0,loud,line:1:99.0,1.0,300,1d216019
2027-01-07T22:00:03Z,99.0,loud,line:1:99.0,1.0,300,ecfb65b3
"""


def assert_lost(exit_code, complaints, usual=b""):
    """Checks for 101, and for one complaint of the output after the usual ones."""
    assert exit_code == 101 and complaints.startswith(usual + LOST), (exit_code, complaints)
    assert complaints.count(b"\n") == usual.count(b"\n") + 1, complaints


class Connection:
    """A TCP connection on the loopback address, from `output` to `receiver`."""

    def __init__(self):
        with socket.create_server(("127.0.0.1", 0)) as listener:
            self.output = socket.create_connection(listener.getsockname())
            self.receiver, _ = listener.accept()
        self.receiver.settimeout(30)

    def receive(self, size=-1):
        with self.receiver.makefile("rb") as received:
            return received.read(size)

    def reset(self):
        """Returns once the reset has reached the sender."""
        self.receiver.setsockopt(socket.SOL_SOCKET, socket.SO_LINGER, struct.pack("ii", 1, 0))
        self.receiver.close()
        assert select.select([self.output], [], [], 30)[0]
