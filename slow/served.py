"""What this folder's scripts and test/drafts.py share: the built server, and a surveyor who calls it."""
import contextlib
import http.client
import json
import os
import socket
import subprocess
import tempfile
from concurrent.futures import ThreadPoolExecutor

WORKERS = 32


def token(name):
    return f"{name}-0123456789abcdef"


def free_port():
    with socket.create_server(("127.0.0.1", 0)) as free:
        return free.getsockname()[1]


@contextlib.contextmanager
def server(program, port=None):
    """Runs the program on an empty folder, and yields its port."""
    program, port = os.path.abspath(program), port or free_port()
    with tempfile.TemporaryDirectory() as folder:
        settings = {"PORT": str(port), "SURVEYOR_TOKENS": f"ann:{token('ann')},bo:{token('bo')}"}
        pipes = {"stdout": subprocess.PIPE, "stderr": subprocess.DEVNULL}  # It logs each upload.
        with subprocess.Popen([program], cwd=folder, env=settings, **pipes) as process:
            try:
                assert process.stdout.readline(), "the server didn't start"
                yield port
            finally:
                process.terminate()


class Surveyor:
    def __init__(self, port, name="ann"):
        self.connection = http.client.HTTPConnection("127.0.0.1", port, timeout=60)
        self.headers = {"authorization": f"Bearer {token(name)}", "content-type": "application/json"}

    def send(self, method, path, body=b"", status=201, key=None):
        return json.loads(self.send_unparsed(method, path, body, status, key))

    def send_unparsed(self, method, path, body, status, key=None):
        headers = {**self.headers, "idempotency-key": key} if key else self.headers
        self.connection.request(method, path, body, headers)
        response = self.connection.getresponse()
        reply = response.read()
        assert response.status == status, (method, path, response.status, reply)
        return reply


def in_parallel(port, items, send):
    """Calls `send(ann, item)` for each item, over several connections."""

    def send_each(share):
        ann = Surveyor(port)
        for item in share:
            send(ann, item)

    with ThreadPoolExecutor(WORKERS) as pool:
        list(pool.map(send_each, [items[i::WORKERS] for i in range(WORKERS)]))
