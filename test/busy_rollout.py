#!/usr/bin/env python3
"""Proposes and approves a rollout of 500 on 5,000 routers of 200 links each, while all but the last
check in once a minute. Every call has to work at the first try, on each shape that's named.

With --halt, three routers of the first wave don't come back, and the rollout is resumed. That takes
up to 40 minutes.
"""
import os
import random
import sys
import threading
import time
from concurrent.futures import ThreadPoolExecutor
from contextlib import contextmanager

sys.dont_write_bytecode = True
from largest import NAMES, ROUTERS, call, check_in, for_every_router, register, server
from largest_rollout import chain, named, obey, tree, within

ROLLED_OUT = range(5, ROUTERS, 10)


def band(number):
    return named([*range(number - 100, number), *range(number + 1, number + 101)])


def own_strangers(number, known):
    return known + [f"{number:031}-{other:031}" for other in range(200 - len(known))]


def chain_among_strangers(number):
    return own_strangers(number, chain(number))


def tree_among_strangers(number):
    return own_strangers(number, tree(number))


def tree_among_shared_strangers(number):
    return tree(number) + [f"stranger-{number + other}" for other in range(195)]


def chain_among_paired_strangers(number):
    """Half a million, each reported by two routers that have no other in common."""
    ends = [(number - side * step) % ROUTERS for step in range(1, 100) for side in (0, 1)]
    return chain(number) + [f"stranger-{end}-{at // 2}" for at, end in enumerate(ends)]


def band_without_route(number):
    return band(number) if number else []


def one_sided(number):
    return named(range(number + 1, number + 201))


def band_behind_chain(number):
    """The first 500 are the routers that restart, and each cuts the whole band off."""
    rank = RANKS[number]
    near = [rank - 1, rank + 1] + ([*range(rank - 99, rank + 100)] if rank >= 500 else [])
    return named({ORDER[other] for other in near if 0 <= other < ROUTERS and other != rank})


def three_chains_and_band(number):
    """Any three restarts on different chains cut the band off, which no pair of them shows."""
    rank = RANKS[number]
    if rank == 0:
        return named(ORDER[1:4])
    near = [max(rank - 3, 0), rank + 3] + ([*range(rank - 99, rank + 100)] if rank > 500 else [])
    return named({ORDER[other] for other in near if 0 <= other < ROUTERS and other != rank})


def scattered(number):
    return named([(number + side * step) % ROUTERS for step in STEPS for side in (1, -1)])


ORDER = [0, *ROLLED_OUT] + [number for number in range(1, ROUTERS) if number not in ROLLED_OUT]
RANKS = {number: rank for rank, number in enumerate(ORDER)}
STEPS = random.Random(1).sample(range(1, ROUTERS // 2), 100)


@contextmanager
def checking_in(keys, shape, doomed):
    """Spreads the check-ins over each minute. A router in `doomed` stops once it has restarted."""
    stop, waits, gone = threading.Event(), [], set()

    def take_turn(number, due):
        if obey(keys, number, lambda own: [name for name in shape(own) if name not in gone]):
            # This is its last go-ahead if the switch comes before its next turn.
            if number in doomed and time.time() % 900 >= 840:
                gone.add(NAMES[number])
        waits.append(time.monotonic() - due)

    def run():
        start, turns = time.monotonic(), []
        with ThreadPoolExecutor(64) as pool:
            while True:
                number, due = len(turns) % (ROUTERS - 1), start + len(turns) * 60 / (ROUTERS - 1)
                if stop.wait(max(due - time.monotonic(), 0)):
                    break
                turns.append(None if NAMES[number] in gone else pool.submit(take_turn, number, due))
        for turn in filter(None, turns):
            turn.result()

    with ThreadPoolExecutor(1) as background:
        running = background.submit(run)
        try:
            yield
        finally:
            stop.set()
        running.result()
    print(f"  the slowest of {len(waits)} check-ins: {max(waits):.2f} s")


def roll_out(shape):
    def ask(what, *request):
        time.sleep(1)
        return within(10, what, lambda: call(token, *request))

    proposal = {"reason": "firmware", "routers": named(ROLLED_OUT), "wave_size": 50}
    with server() as token:
        keys = for_every_router(lambda number: register(token, NAMES[number])["key"])
        for_every_router(lambda number: number == ROUTERS - 1 or check_in(keys, number, shape))

        doomed = set()
        with checking_in(keys, shape, doomed):
            made = ask("propose", "POST", "/rollouts", proposal, 201)
            path = f"/rollouts/{made['id']}"
            listed = [each["router"] for each in made["other_households"]]
            approved = ask("approve", "POST", f"{path}/approve", {"households": listed})
            times = [change["switch_at"] for change in approved["changes"]]
            print(f"    {sum(map(bool, times))} restarts in {len(set(filter(None, times)))} waves")

            if "--halt" in sys.argv:
                first = [number for number, at in zip(ROLLED_OUT, times) if at == min(filter(None, times))]
                doomed.update(first[:3])
                for _ in range(80):
                    time.sleep(30)
                    if call(token, "GET", path)["status"] == "halted":
                        break
                assert call(token, "GET", path)["halted_by"] == named(first[:3])
                assert ask("resume", "POST", f"{path}/resume")["status"] == "running"


for name in [each for each in sys.argv[1:] if each != "--halt"] or ["band", "chain_among_strangers"]:
    print(name)
    os.environ["DATA"] = name
    roll_out(globals()[name])
