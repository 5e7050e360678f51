"""Starts the built program for a script, and calls it as the first coordinator."""
import contextlib
import http.client
import json
import os
import secrets
import subprocess
import threading
import time
from concurrent.futures import ThreadPoolExecutor

TOKEN = secrets.token_hex(16)

local = threading.local()


def call(method, path, body=None):
    if not hasattr(local, "connection") or time.monotonic() - local.used_at > 1:
        local.connection = http.client.HTTPConnection("127.0.0.1", int(os.environ["PORT"]), timeout=330)
        local.used_at = 0
    headers = {"authorization": f"Bearer {TOKEN}", "content-type": "application/json"}
    local.connection.request(method, path, body and json.dumps(body), headers)
    reply = local.connection.getresponse()
    text = reply.read()
    local.used_at = time.monotonic()
    assert reply.status < 300, (method, path, reply.status, text)
    return json.loads(text) if text.startswith(b"{") else None


def post_all(path, bodies):
    with ThreadPoolExecutor(4) as pool:
        return list(pool.map(lambda body: call("POST", path, body), bodies))


def list_all(path):
    page = call("GET", path)
    yield from page["items"]
    while page.get("next"):
        page = call("GET", f"{path}?after={page['next']}")
        yield from page["items"]


def wait_until_ready():
    for _ in range(300):
        try:
            return call("GET", "/healthz")
        except ConnectionError:
            time.sleep(0.1)
    raise TimeoutError("the server didn't start")


@contextlib.contextmanager
def running_server():
    server = subprocess.Popen([os.environ["PROGRAM"]], env={**os.environ, "ADMIN_TOKEN": TOKEN})
    try:
        wait_until_ready()
        yield
    finally:
        server.terminate()
        server.wait()
