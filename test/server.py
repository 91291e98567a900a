"""Runs the built server, for the scripts beside this file."""
import os
import pathlib
import shutil
import subprocess

from client import PASSWORD


class Server:
    """Runs for the length of a `with` block. It starts with no data, or with the data folder in
    `old_data`, which names an archive beside this file."""

    def __init__(self, old_data=None):
        if old_data:
            shutil.unpack_archive(pathlib.Path(__file__).with_name(old_data), "data")

    def __enter__(self):
        self._start("office")
        return self

    def __exit__(self, *_):
        self._kill()

    def crash_and_restart(self, office="office"):
        """`office` is the new OFFICE_NAME, or None to leave that unset."""
        self._kill()
        self._start(office)

    def stop_cleanly(self):
        self._process.terminate()
        assert self._process.wait(10) == 0, "the server didn't stop cleanly"

    def _start(self, office):
        settings = dict(os.environ, DATA="data")
        if office:
            settings.update(OFFICE_NAME=office, OFFICE_PASSWORD=PASSWORD)
        program = os.environ["PROGRAM"]
        self._process = subprocess.Popen([program], env=settings, stdout=subprocess.PIPE)
        assert self._process.stdout.readline(), "the server didn't start"

    def _kill(self):
        self._process.kill()
        self._process.wait()
