# Runs the built program for the scripts: to print a job, or on a terminal of its own.
import fcntl
import json
import os
import select
import struct
import subprocess
import termios
import time

PROGRAM = os.path.abspath(os.environ["PROGRAM"])


def printout(job):
    with open("job.json", "w") as file:
        json.dump(job, file)

    command = [PROGRAM, "job.json", "--print"]
    return subprocess.run(command, check=True, capture_output=True, timeout=60).stdout.decode()


class Window:
    def __init__(self, path):
        self.terminal, inside = os.openpty()
        fcntl.ioctl(inside, termios.TIOCSWINSZ, struct.pack("HHHH", 24, 80, 0, 0))
        self.process = subprocess.Popen(
            [PROGRAM, path],
            stdin=inside,
            stdout=inside,
            stderr=inside,
            start_new_session=True,
            preexec_fn=lambda: fcntl.ioctl(0, termios.TIOCSCTTY, 0),
        )
        os.close(inside)
        self.press("", "1 Plan")

    # Types the keys, and waits for the text to be drawn.
    def press(self, keys, expected):
        os.write(self.terminal, keys.encode())
        drawn, deadline = b"", time.monotonic() + 20
        while expected.encode() not in drawn:
            assert time.monotonic() < deadline, f"it didn't show {expected}, but {drawn}"
            if select.select([self.terminal], [], [], 0.1)[0]:
                drawn += os.read(self.terminal, 65536)

    def close(self):
        os.close(self.terminal)
        self.process.wait(timeout=20)


def count_boxes(path):
    with open(path) as file:
        return len(json.load(file)["boxes"])
