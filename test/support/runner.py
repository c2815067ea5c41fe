"""Runs each of a script's tests against a new copy of the built server."""
import os
import subprocess
import time
from contextlib import contextmanager

PORT = int(os.environ["PORT"])


def with_memory(limit):
    def mark(test):
        test.memory = limit
        return test

    return mark


@contextmanager
def running_server(memory):
    command = [os.environ["PROGRAM"], "--listen", f"127.0.0.1:{PORT}"]
    settings = {"STET_MEMORY": memory} if memory else {}
    with subprocess.Popen(command, stdout=subprocess.PIPE, env=os.environ | settings) as server:
        try:
            assert server.stdout.readline().startswith(b"listening on ")
            yield
        finally:
            server.terminate()
    assert server.returncode == 0


def run_tests(definitions):
    for name, test in definitions.items():
        if name.startswith("test_"):
            started = time.monotonic()
            with running_server(getattr(test, "memory", None)):
                test()
            print(f"{name}: {time.monotonic() - started:.1f}s", flush=True)
