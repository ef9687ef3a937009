"""Runs the built server on a new database, and sends it requests at once."""
import json, os, subprocess, time, urllib.error, urllib.request
from concurrent.futures import ThreadPoolExecutor
from contextlib import contextmanager
from decimal import Decimal
from typing import NamedTuple

PROGRAM, URL, DATABASE_URL = os.environ["PROGRAM"], os.environ["URL"], os.environ["DATABASE_URL"]
ADMIN = "a token for the tests of batches"
SCHEMA = "batches"


class Request(NamedTuple):
    method: str
    path: str
    body: bytes = None
    key: str = None


class Reply(NamedTuple):
    status: int
    body: dict


def post(path, body):
    return Request("POST", path, json.dumps(body, separators=(",", ":")).encode())


def send(request):
    headers = {"authorization": f"Bearer {ADMIN}", "content-type": "application/json"}
    if request.key:
        headers["idempotency-key"] = request.key
    try:
        reply = urllib.request.urlopen(
            urllib.request.Request(URL + request.path, request.body, headers, method=request.method))
    except urllib.error.HTTPError as refusal:
        reply = refusal
    return Reply(reply.status, json.loads(reply.read() or "null", parse_float=Decimal))


def get(path):
    reply = send(Request("GET", path))
    assert reply.status == 200, reply
    return reply.body


def at_once(requests):
    """Returns the replies, and how many seconds they took."""
    began = time.monotonic()
    with ThreadPoolExecutor(len(requests)) as pool:
        replies = list(pool.map(send, requests))
    seconds = time.monotonic() - began
    print(f"{seconds:6.2f} s ", *statuses(replies), flush=True)
    return replies, seconds


def statuses(replies):
    return [reply.status for reply in replies]


def psql(statement):
    command = ["psql", "-XAtq", "-d", DATABASE_URL, "-c",
               f"set search_path = {SCHEMA}; set client_min_messages = error; {statement}"]
    return subprocess.run(command, check=True, stdout=subprocess.PIPE, text=True).stdout.strip()


def empty_the_database():
    psql(f"drop schema if exists {SCHEMA} cascade")


@contextmanager
def serving(*command):
    url = f"{DATABASE_URL}{'&' if '?' in DATABASE_URL else '?'}schema={SCHEMA}"
    server = subprocess.Popen(command, env={**os.environ, "ADMIN_TOKEN": ADMIN, "DATABASE_URL": url})
    try:
        for _ in range(600):
            try:
                urllib.request.urlopen(URL + "/healthz")
                break
            except OSError:
                time.sleep(0.1)
        yield server
    finally:
        server.terminate()
        server.wait()
