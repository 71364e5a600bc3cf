#!/usr/bin/env python3
"""Rolls a restart out to 500 of 5,000 routers, on networks of the shapes that are named.

With --first-wave, the routers go on checking in until a wave has ended, for up to half an hour.
"""
import os
import sys
import time

sys.dont_write_bytecode = True
from largest import NAMES, ROUTERS, call, check_in, for_every_router, register, server, timed
from largest import changes_for, give_to_resident


def named(numbers):
    return [NAMES[number] for number in numbers if 0 <= number < ROUTERS]


def tree(number):
    return named([(number - 1) // 4, *range(4 * number + 1, 4 * number + 5)])


def tree_among_strangers(number):
    """One router in seven misses its relay's report, and so might be behind any stranger."""
    return tree(number)[number % 7 == 6 :] + [f"{number:031}-{other:031}" for other in range(3)]


def grid(number):
    beside = [other for other in (number - 1, number + 1) if other // 50 == number // 50]
    return named([number - 50, number + 50] + beside)


def ring(number):
    """Any two are each other's only backup, so every wave is tried and refused."""
    return named([(number - 1) % ROUTERS, (number + 1) % ROUTERS])


def chain(number):
    """Each restart affects almost everyone, so the plans are as large as they can be."""
    return named([number - 1, number + 1])


SHAPES = {shape.__name__: shape for shape in [tree, tree_among_strangers, grid, ring, chain]}


def within(seconds, what, work):
    start = time.monotonic()
    with timed(f"  {what}"):
        result = work()
    assert time.monotonic() - start < seconds, what
    return result


def obey(keys, number, shape):
    """Returns whether the router was told to go."""
    instructions = check_in(keys, number, shape)

    # Among strangers, 2,400 homes are listed for all 500 restarts, which takes many minutes to answer.
    for told in instructions[:5] if shape is tree_among_strangers else instructions:
        path, echo = f"/device/changes/{told['change']}", {"switch_at": told["switch_at"]}
        if told["order"] == "acknowledge":
            call(keys[number], "POST", f"{path}/acknowledge", echo | {"action": told["action"]}, 204)
        if told["order"] == "report":
            call(keys[number], "POST", f"{path}/report", echo | {"outcome": "applied"}, 204)
    return any(told["order"] == "go" for told in instructions)


def pass_round(keys, shape):
    def work():
        return for_every_router(lambda number: obey(keys, number, shape))

    go_aheads = sum(within(60, "a minute's check-ins and answers", work))
    if go_aheads:
        print(f"    with {go_aheads} go-aheads")


def look_as_owner(token, shape):
    # Only its own restart concerns the gateway, so one page has to consider all 500.
    assert len(within(10, "the gateway's list", lambda: changes_for(token, NAMES[0]))) == 1

    owner = give_to_resident(token, NAMES[-1])
    listed = within(10, "every page of a home's list", lambda: changes_for(owner, NAMES[-1]))
    assert (len(listed) == 500) == (shape is chain)
    within(10, "its owner's details", lambda: call(owner, "GET", f"/changes/{listed[-1]['id']}"))


def roll_out(shape):
    def ask(what, *request):
        return within(10, what, lambda: call(token, *request))

    routers = NAMES[:500] if shape is chain else NAMES[::10]
    proposal = {"reason": "ç" * 200, "routers": routers, "wave_size": 50}
    with server() as token:
        keys = for_every_router(lambda number: register(token, NAMES[number])["key"])
        for_every_router(lambda number: check_in(keys, number, shape))
        call(token, "POST", "/rollouts", proposal | {"routers": NAMES[:501]}, 400)

        made = ask("propose", "POST", "/rollouts", proposal, 201)
        assert [each["router"] for each in made["other_households"]] == NAMES[1:]
        path = f"/rollouts/{made['id']}"
        look_as_owner(token, shape)
        approved = ask("approve", "POST", f"{path}/approve", {"households": NAMES[1:]})
        assert [change["status"] for change in approved["changes"]] == ["preparing"] * 500
        waves = {change["switch_at"] for change in approved["changes"]}
        assert (len(waves) == 500) == (shape in (tree_among_strangers, ring, chain))
        print(f"    in {len(waves)} waves")
        pass_round(keys, shape)

    with server() as token:
        assert ask("watch after a kill", "GET", path) == approved
        assert len(ask("the gateway's list", "GET", f"/routers/{NAMES[0]}/changes")["changes"]) == 1
        ask("approve again", "POST", f"{path}/approve", {"households": NAMES[1:]})

        for _ in range(30 if "--first-wave" in sys.argv else 0):
            time.sleep(60 - time.time() % 60)
            pass_round(keys, shape)
            if any(change["status"] == "done" for change in ask("watch", "GET", path)["changes"]):
                break

        ask("replace a key", "POST", f"/routers/{NAMES[-1]}/key", None, 201)
        assert ask("cancel", "POST", f"{path}/cancel")["status"] == "canceled"


if __name__ == "__main__":
    for name in [each for each in sys.argv[1:] if each != "--first-wave"] or ["tree", "ring"]:
        print(name)
        os.environ["DATA"] = name
        roll_out(SHAPES[name])
