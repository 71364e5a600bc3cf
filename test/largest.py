#!/usr/bin/env python3
"""Runs the built server at its limits, kills it, and checks that nothing was lost.

The routers form a band: each is linked to those just before and after it, and the first is the only
gateway. So restarting that one cuts off every other household.
"""
import http.client
import json
import os
import subprocess
import sys
import threading
import time
from concurrent.futures import ThreadPoolExecutor
from contextlib import contextmanager

EVERY_LIMIT = "--every-limit" in sys.argv
ROUTERS, LINKS, OPEN_CHANGES = (5000, 200, 100) if EVERY_LIMIT else (5000, 20, 3)
NAMES = [f"{number:063}" for number in range(ROUTERS)]
ADMIN = {"name": "admin", "password": "a long pass phrase"}

connections = threading.local()


def call(token, method, path, body=None, expected=200):
    if not hasattr(connections, "own"):
        connections.own = http.client.HTTPConnection("127.0.0.1", os.environ["PORT"], timeout=60)
    headers = {"content-type": "application/json"}
    if token:
        headers["authorization"] = f"Bearer {token}"
    connections.own.request(method, path, json.dumps(body) if body else None, headers)
    response = connections.own.getresponse()
    text = response.read()
    assert response.status == expected, (method, path, response.status, text[:200])
    return json.loads(text) if text else None


@contextmanager
def server():
    """Yields the admin's token, and kills the server afterward."""
    env = os.environ | {"ADMIN_NAME": ADMIN["name"], "ADMIN_PASSWORD": ADMIN["password"]}
    with open("server.log", "ab") as log:
        process = subprocess.Popen(os.environ["PROGRAM"], env=env, stdout=subprocess.PIPE, stderr=log)
    try:
        assert process.stdout.readline(), "the server didn't start"
        yield call(None, "POST", "/login", ADMIN)["token"]
    finally:
        vars(connections).clear()
        process.kill()
        process.wait()


@contextmanager
def timed(what):
    start = time.monotonic()
    yield
    print(f"{what}: {time.monotonic() - start:.2f} s", flush=True)


def for_every_router(work):
    with ThreadPoolExecutor(16) as pool:
        return list(pool.map(work, range(ROUTERS)))


def register(token, name, expected=201):
    body = {"name": name, "owner": "admin", "household": "ç" * 200, "address": "à" * 200}
    return call(token, "POST", "/routers", body | {"is_gateway": name == NAMES[0]}, expected)


def neighbors(number):
    return NAMES[max(number - LINKS // 2, 0) : number] + NAMES[number + 1 : number + 1 + LINKS // 2]


def mostly_strangers(number):
    """Unregistered neighbors take the most memory, if no two routers report the same one."""
    known = NAMES[max(number - 1, 0) : number] + NAMES[number + 1 : number + 2]
    return known + [f"{number:031}-{other:031}" for other in range(LINKS - len(known))]


def check_in(keys, number, links_of=neighbors):
    status = {"links": links_of(number), "has_uplink": True}
    return call(keys[number], "POST", "/device/check-in", status)["instructions"]


def whole_list(token, path, field):
    items, cursor = [], ""
    while cursor is not None:
        page = call(token, "GET", f"{path}?limit=200&from={cursor}")
        items += page[field]
        cursor = page["next"]
    return items


def changes_for(token, name):
    return whole_list(token, f"/routers/{name}/changes", "changes")


def give_to_resident(token, name):
    """Returns the new owner's token."""
    owner = call(None, "POST", "/join", {"name": "ona", "password": "another long phrase"})
    call(token, "PATCH", f"/routers/{name}", {"owner": "ona"})
    return owner["token"]


def main():
    restart = {"action": {"type": "restart", "router": NAMES[0]}, "reason": "firmware"}
    retune = {
        "type": "retune",
        "router": NAMES[LINKS],
        "peers": neighbors(LINKS),
        "settings": {"frequency_mhz": 5500, "width_mhz": 40},
        "fallback": {"frequency_mhz": 5180, "width_mhz": 20},
    }

    with server() as token:
        with timed("register every router"):
            keys = for_every_router(lambda number: register(token, NAMES[number])["key"])
        register(token, "one-too-many", 409)
        with timed("check every router in"):
            for_every_router(lambda number: check_in(keys, number))

        with timed("find dependents"):
            found = call(token, "GET", f"/routers/{NAMES[0]}/dependents")
        assert sorted(each["router"] for each in found["dependents"]) == NAMES[1:]
        with timed("preview a retune"):
            assert len(call(token, "POST", "/preview", {"action": retune})["order"]) == LINKS + 1
        with timed("list every router"):
            assert [each["name"] for each in whole_list(token, "/routers", "routers")] == NAMES

        with timed("propose and approve every change"):
            for _ in range(OPEN_CHANGES):
                path = "/changes/" + call(token, "POST", "/changes", restart, 201)["id"]
                approved = call(token, "POST", f"{path}/approve", {"households": NAMES[1:]})
                assert approved["status"] == "preparing"
        if EVERY_LIMIT:
            call(token, "POST", "/changes", restart, 409)

        with timed("check every router in again"):
            counts = for_every_router(lambda number: len(check_in(keys, number)))
        assert (counts[0], counts[-1]) == (0, OPEN_CHANGES)
        echo = {"action": restart["action"], "switch_at": approved["switch_at"]}
        with timed("acknowledge"):
            call(keys[-1], "POST", f"/device{path}/acknowledge", echo, 204)

    with server() as token:
        steps = call(token, "GET", path)["steps"]
        assert [step["router"] for step in steps if step["is_acknowledged"]] == NAMES[-1:]
        assert len(call(token, "GET", "/changes?limit=200")["changes"]) == OPEN_CHANGES

        for told in check_in(keys, ROUTERS - 1):
            echo = {"action": told["action"], "switch_at": told["switch_at"]}
            call(keys[-1], "POST", f"/device/changes/{told['change']}/acknowledge", echo, 204)
        with timed("replace a key that has acknowledged every change"):
            keys[-1] = call(token, "POST", f"/routers/{NAMES[-1]}/key", expected=201)["key"]
        assert not any(step["is_acknowledged"] for step in call(token, "GET", path)["steps"])

        with timed("check every router in with strangers"):
            for_every_router(lambda number: check_in(keys, number, mostly_strangers))
        with timed("show and approve a change among strangers"):
            assert len(call(token, "GET", path)["impact"]["other_households"]) == ROUTERS - 1
            call(token, "POST", f"{path}/approve", {"households": NAMES[1:]})
        owner = give_to_resident(token, NAMES[-1])
        with timed("list a home's changes among strangers"):
            assert len(changes_for(owner, NAMES[-1])) == OPEN_CHANGES
        with timed("show its owner one"):
            homes = call(owner, "GET", path)["impact"]["other_households"]
        assert len(homes) == ROUTERS - 1
        assert [each["router"] for each in homes if each["address"] or each["household"]] == NAMES[-1:]

        # Without the gateway's one confirmed link, every home is behind unregistered relays.
        check_in(keys, 0, lambda number: mostly_strangers(number)[1:])
        call(token, "POST", f"{path}/cancel")
        with timed("plan a change in which no home has a confirmed route"):
            path = "/changes/" + call(token, "POST", "/changes", restart, 201)["id"]
            steps = call(token, "POST", f"{path}/approve", {"households": NAMES[1:]})["steps"]
        assert [step["hops"] for step in steps] == [1] * (ROUTERS - 1) + [0]

        call(token, "POST", f"/routers/{NAMES[-1]}/key", expected=201)
        with timed("look for restarting backups among strangers"):
            assert call(token, "GET", path)["impact"]["unreachable"] == NAMES[-1:]


if __name__ == "__main__":
    main()
