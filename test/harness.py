"""Runs the built server on a new database, and sends it requests, singly or at once."""
import json, os, subprocess, time, urllib.error, urllib.request
from concurrent.futures import ThreadPoolExecutor
from contextlib import contextmanager
from decimal import Decimal
from typing import NamedTuple

PROGRAM, URL, DATABASE_URL = os.environ["PROGRAM"], os.environ["URL"], os.environ["DATABASE_URL"]
ADMIN_TOKEN = "the admin's token for scripts"
SCHEMA = "scripts"


class Request(NamedTuple):
    method: str
    path: str
    body: bytes = None
    key: str = None
    token: str = ADMIN_TOKEN


class Reply(NamedTuple):
    status: int
    body: dict


def post(path, body):
    return Request("POST", path, json.dumps(body, separators=(",", ":")).encode())


def send(request):
    headers = {"authorization": f"Bearer {request.token}", "content-type": "application/json"}
    if request.key:
        headers["idempotency-key"] = request.key
    try:
        reply = urllib.request.urlopen(
            urllib.request.Request(URL + request.path, request.body, headers, method=request.method))
    except urllib.error.HTTPError as refusal:
        reply = refusal
    return Reply(reply.status, json.loads(reply.read() or "null", parse_float=Decimal))


class User(NamedTuple):
    token: str

    def expect(self, status, request):
        """Sends the request as this user, and returns the reply's body."""
        reply = send(request._replace(token=self.token))
        assert reply.status == status, (request.method, request.path, reply)
        return reply.body

    def get(self, path):
        return self.expect(200, Request("GET", path))

    def add(self, path, body):
        return self.expect(201, post(path, body))["id"]

    def delete(self, path):
        self.expect(204, Request("DELETE", path))


admin = User(ADMIN_TOKEN)


def sign_up(role):
    account = admin.add("/accounts", {"name": role, "role": role})
    return User(admin.expect(201, Request("POST", f"/accounts/{account}/token"))["token"])


def at_once(requests):
    """Returns the replies, and how many seconds they took."""
    began = time.monotonic()
    with ThreadPoolExecutor(len(requests)) as pool:
        replies = list(pool.map(send, requests))
    seconds = time.monotonic() - began
    print(f"{seconds:6.2f} s ", *statuses(replies), flush=True)
    return replies, seconds


def statuses(replies):
    return [reply.status for reply in replies]


def psql(statement):
    command = ["psql", "-XAtq", "-d", DATABASE_URL, "-c",
               f"set search_path = {SCHEMA}; set client_min_messages = error; {statement}"]
    return subprocess.run(command, check=True, stdout=subprocess.PIPE, text=True).stdout.strip()


def empty_the_database():
    psql(f"drop schema if exists {SCHEMA} cascade")


@contextmanager
def serving(*command):
    url = f"{DATABASE_URL}{'&' if '?' in DATABASE_URL else '?'}schema={SCHEMA}"
    server = subprocess.Popen(command, env={**os.environ, "ADMIN_TOKEN": ADMIN_TOKEN, "DATABASE_URL": url})
    try:
        for _ in range(600):
            try:
                urllib.request.urlopen(URL + "/healthz")
                break
            except OSError:
                time.sleep(0.1)
        yield server
    finally:
        server.terminate()
        server.wait()
