"""What this folder's scripts share: the built server, and a surveyor who calls it."""
import contextlib
import http.client
import json
import os
import socket
import subprocess
import sys
import tempfile
from concurrent.futures import ThreadPoolExecutor

WORKERS = 32


def token(name):
    return f"{name}-0123456789abcdef"


@contextlib.contextmanager
def server():
    """Runs the program that the command line names, on an empty folder, and yields its port."""
    with socket.create_server(("127.0.0.1", 0)) as free:
        port = free.getsockname()[1]

    with tempfile.TemporaryDirectory() as folder:
        settings = {"PORT": str(port), "SURVEYOR_TOKENS": f"ann:{token('ann')},bo:{token('bo')}"}
        program = os.path.abspath(sys.argv[1])
        pipes = {"stdout": subprocess.PIPE, "stderr": subprocess.DEVNULL}  # It logs each upload.
        with subprocess.Popen([program], cwd=folder, env=settings, **pipes) as process:
            try:
                assert process.stdout.readline(), "the server didn't start"
                yield port
            finally:
                process.terminate()


class Surveyor:
    def __init__(self, port, name="ann"):
        self.connection = http.client.HTTPConnection("127.0.0.1", port, timeout=60)
        self.headers = {"authorization": f"Bearer {token(name)}", "content-type": "application/json"}

    def send(self, method, path, body=b"", status=201, key=None):
        headers = {**self.headers, "idempotency-key": key} if key else self.headers
        self.connection.request(method, path, body, headers)
        response = self.connection.getresponse()
        reply = json.load(response)
        assert response.status == status, (method, path, response.status, reply)
        return reply


def in_parallel(port, items, send):
    """Calls `send(ann, item)` for each item, over several connections."""

    def send_each(share):
        ann = Surveyor(port)
        for item in share:
            send(ann, item)

    with ThreadPoolExecutor(WORKERS) as pool:
        list(pool.map(send_each, [items[i::WORKERS] for i in range(WORKERS)]))
