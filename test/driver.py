"""Runs the built program on a terminal of its own."""
import fcntl
import os
import pty
import re
import select
import struct
import subprocess
import termios
import time


class Cardfit:
    def __init__(self, *arguments, rows=24):
        self.terminal, theirs = pty.openpty()
        fcntl.ioctl(theirs, termios.TIOCSWINSZ, struct.pack("4H", rows, 80, 0, 0))
        self.child = subprocess.Popen(
            [os.environ["PROGRAM"], *arguments],
            stdin=theirs,
            stdout=theirs,
            stderr=theirs,
            start_new_session=True,
            env={**os.environ, "TERM": "xterm-256color"},
        )
        os.close(theirs)
        self.output = b""

    def __enter__(self):
        return self

    def __exit__(self, *_):
        self.child.kill()
        self.child.wait()
        os.close(self.terminal)

    def read(self):
        """Returns false once the program has closed the terminal."""
        try:
            if select.select([self.terminal], [], [], 0.05)[0]:
                self.output += os.read(self.terminal, 1 << 16)
        except OSError:
            return False
        return True

    def text(self):
        """Returns what has been drawn since the last keys, with a space for each escape sequence."""
        return re.sub(r"\x1b\[[0-9;?]*[A-Za-z]", " ", self.output.decode(errors="replace"))

    def wait_for(self, text):
        deadline = time.monotonic() + 50
        while text.encode() not in self.output:
            assert self.read() and time.monotonic() < deadline, (text, self.output[-3000:])

    def press(self, keys, then):
        """Types the keys, and then Ctrl-L so that the whole screen is drawn again."""
        self.output = b""
        os.write(self.terminal, keys.encode() + b"\x0c")
        self.wait_for(then)

    def quit(self):
        os.write(self.terminal, b"q")
        deadline = time.monotonic() + 50
        while self.read():
            assert time.monotonic() < deadline, "it didn't quit"
        assert self.child.wait() == 0, self.output[-3000:]
