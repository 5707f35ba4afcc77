"""What the scripts share. PROGRAM is the built server's path, and PORT is a free port."""
import contextlib
import os
import re
import subprocess

HOST, PORT = "127.0.0.1", int(os.environ["PORT"])


@contextlib.contextmanager
def running():
    """Runs the server for the length of a `with`, and checks that it then stops cleanly."""
    command = [os.environ["PROGRAM"], "--listen", f"{HOST}:{PORT}"]
    process = subprocess.Popen(command, stdout=subprocess.PIPE, text=True)
    try:
        assert process.stdout.readline().startswith("listening on")
        yield
        process.terminate()
        assert process.wait(10) == 0
    finally:
        process.kill()


def commands_in(help_text):
    """Returns the set of commands that a reply to `help` lists."""
    return set(re.findall(r"^  (\w+)", help_text, re.MULTILINE))
