#!/usr/bin/env python3
"""Runs the built server at its limits, kills it, and checks that nothing was lost.

The routers form a band: each is linked to those just before and after it, and the first is the only
gateway. So restarting that one cuts off every other household.
"""
import argparse
import sys

sys.dont_write_bytecode = True
import shapes
from harness import call, changes_for, check_in, for_every_router, give_to_resident, register
from harness import server, timed, whole_list
from shapes import NAMES, ROUTERS

MAX_OPEN_CHANGES = 100


def run(links, open_changes):
    def band(number):
        return shapes.band(number, links)

    def among_strangers(number):
        return shapes.chain_among_own_strangers(number, links)

    restart = {"action": {"type": "restart", "router": NAMES[0]}, "reason": "firmware"}
    retune = {
        "type": "retune",
        "router": NAMES[links],
        "peers": band(links),
        "settings": {"frequency_mhz": 5500, "width_mhz": 40},
        "fallback": {"frequency_mhz": 5180, "width_mhz": 20},
    }

    with server() as token:
        with timed("register every router"):
            keys = for_every_router(lambda number: register(token, NAMES[number])["key"])
        register(token, "one-too-many", 409)
        with timed("check every router in"):
            for_every_router(lambda number: check_in(keys, number, band))

        with timed("find dependents"):
            found = call(token, "GET", f"/routers/{NAMES[0]}/dependents")
        assert sorted(each["router"] for each in found["dependents"]) == NAMES[1:]
        with timed("preview a retune"):
            assert len(call(token, "POST", "/preview", {"action": retune})["order"]) == links + 1
        with timed("list every router"):
            assert [each["name"] for each in whole_list(token, "/routers", "routers")] == NAMES

        with timed("propose and approve every change"):
            for _ in range(open_changes):
                path = "/changes/" + call(token, "POST", "/changes", restart, 201)["id"]
                approved = call(token, "POST", f"{path}/approve", {"households": NAMES[1:]})
                assert approved["status"] == "preparing"
        if open_changes == MAX_OPEN_CHANGES:
            call(token, "POST", "/changes", restart, 409)

        with timed("check every router in again"):
            counts = for_every_router(lambda number: len(check_in(keys, number, band)))
        assert (counts[0], counts[-1]) == (0, open_changes)
        echo = {"action": restart["action"], "switch_at": approved["switch_at"]}
        with timed("acknowledge"):
            call(keys[-1], "POST", f"/device{path}/acknowledge", echo, 204)

    with server() as token:
        steps = call(token, "GET", path)["steps"]
        assert [step["router"] for step in steps if step["is_acknowledged"]] == NAMES[-1:]
        assert len(call(token, "GET", "/changes?limit=200")["changes"]) == open_changes

        for told in check_in(keys, ROUTERS - 1, band):
            echo = {"action": told["action"], "switch_at": told["switch_at"]}
            call(keys[-1], "POST", f"/device/changes/{told['change']}/acknowledge", echo, 204)
        with timed("replace a key that has acknowledged every change"):
            keys[-1] = call(token, "POST", f"/routers/{NAMES[-1]}/key", expected=201)["key"]
        assert not any(step["is_acknowledged"] for step in call(token, "GET", path)["steps"])

        with timed("check every router in with strangers"):
            for_every_router(lambda number: check_in(keys, number, among_strangers))
        with timed("show and approve a change among strangers"):
            assert len(call(token, "GET", path)["impact"]["other_households"]) == ROUTERS - 1
            call(token, "POST", f"{path}/approve", {"households": NAMES[1:]})
        owner = give_to_resident(token, NAMES[-1])
        with timed("list a home's changes among strangers"):
            assert len(changes_for(owner, NAMES[-1])) == open_changes
        with timed("show its owner one"):
            homes = call(owner, "GET", path)["impact"]["other_households"]
        assert len(homes) == ROUTERS - 1
        assert [each["router"] for each in homes if each["address"] or each["household"]] == NAMES[-1:]

        # Without the gateway's one confirmed link, every home is behind unregistered relays.
        check_in(keys, 0, lambda number: among_strangers(number)[1:])
        call(token, "POST", f"{path}/cancel")
        with timed("plan a change in which no home has a confirmed route"):
            path = "/changes/" + call(token, "POST", "/changes", restart, 201)["id"]
            steps = call(token, "POST", f"{path}/approve", {"households": NAMES[1:]})["steps"]
        assert [step["hops"] for step in steps] == [1] * (ROUTERS - 1) + [0]

        call(token, "POST", f"/routers/{NAMES[-1]}/key", expected=201)
        with timed("look for restarting backups among strangers"):
            assert call(token, "GET", path)["impact"]["unreachable"] == NAMES[-1:]


if __name__ == "__main__":
    parser = argparse.ArgumentParser(description=__doc__)
    parser.add_argument("--every-limit", action="store_true", help="reach every limit at once")
    if parser.parse_args().every_limit:
        run(shapes.MAX_LINKS, MAX_OPEN_CHANGES)
    else:
        run(links=20, open_changes=3)
