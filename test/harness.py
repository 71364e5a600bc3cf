"""Starts the built server and calls it, for the scripts in this folder."""
import http.client
import json
import os
import subprocess
import threading
import time
from concurrent.futures import ThreadPoolExecutor
from contextlib import contextmanager

from shapes import NAMES, ROUTERS

ADMIN = {"name": "admin", "password": "a long pass phrase"}

connections = threading.local()


def call(token, method, path, body=None, expected=200):
    if not hasattr(connections, "own"):
        connections.own = http.client.HTTPConnection("127.0.0.1", os.environ["PORT"], timeout=60)
    headers = {"content-type": "application/json"}
    if token:
        headers["authorization"] = f"Bearer {token}"
    connections.own.request(method, path, json.dumps(body) if body else None, headers)
    response = connections.own.getresponse()
    text = response.read()
    assert response.status == expected, (method, path, response.status, text[:200])
    return json.loads(text) if text else None


@contextmanager
def server():
    """Yields the admin's token, and kills the server afterward."""
    env = os.environ | {"ADMIN_NAME": ADMIN["name"], "ADMIN_PASSWORD": ADMIN["password"]}
    with open("server.log", "ab") as log:
        process = subprocess.Popen(os.environ["PROGRAM"], env=env, stdout=subprocess.PIPE, stderr=log)
    try:
        assert process.stdout.readline(), "the server didn't start"
        yield call(None, "POST", "/login", ADMIN)["token"]
    finally:
        vars(connections).clear()
        process.kill()
        process.wait()


@contextmanager
def timed(what):
    start = time.monotonic()
    yield
    print(f"{what}: {time.monotonic() - start:.2f} s", flush=True)


def within(seconds, what, work):
    start = time.monotonic()
    with timed(f"  {what}"):
        result = work()
    assert time.monotonic() - start < seconds, what
    return result


def for_every_router(work):
    with ThreadPoolExecutor(16) as pool:
        return list(pool.map(work, range(ROUTERS)))


def register(token, name, expected=201):
    body = {"name": name, "owner": "admin", "household": "ç" * 200, "address": "à" * 200}
    return call(token, "POST", "/routers", body | {"is_gateway": name == NAMES[0]}, expected)


def check_in(keys, number, shape):
    status = {"links": shape(number), "has_uplink": True}
    return call(keys[number], "POST", "/device/check-in", status)["instructions"]


def obey(keys, number, shape, max_answers=None):
    """Checks the router in, and answers its instructions. Returns whether it was told to go."""
    instructions = check_in(keys, number, shape)
    for told in instructions[:max_answers]:
        path, echo = f"/device/changes/{told['change']}", {"switch_at": told["switch_at"]}
        if told["order"] == "acknowledge":
            call(keys[number], "POST", f"{path}/acknowledge", echo | {"action": told["action"]}, 204)
        if told["order"] == "report":
            call(keys[number], "POST", f"{path}/report", echo | {"outcome": "applied"}, 204)
    return any(told["order"] == "go" for told in instructions)


def whole_list(token, path, field):
    items, cursor = [], ""
    while cursor is not None:
        page = call(token, "GET", f"{path}?limit=200&from={cursor}")
        items += page[field]
        cursor = page["next"]
    return items


def changes_for(token, name):
    return whole_list(token, f"/routers/{name}/changes", "changes")


def give_to_resident(token, name):
    """Returns the new owner's token."""
    owner = call(None, "POST", "/join", {"name": "ona", "password": "another long phrase"})
    call(token, "PATCH", f"/routers/{name}", {"owner": "ona"})
    return owner["token"]
