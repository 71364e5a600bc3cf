#!/usr/bin/env python3
"""Proposes and approves a rollout of 500 on 5,000 routers of 200 links each, while all but the last
check in once a minute. Every call has to work at the first try, on each shape that's named.
"""
import argparse
import os
import sys
import threading
import time
from concurrent.futures import ThreadPoolExecutor
from contextlib import contextmanager

sys.dont_write_bytecode = True
import shapes
from harness import call, check_in, for_every_router, obey, register, server, within
from shapes import NAMES, ROLLED_OUT, ROUTERS, named


@contextmanager
def checking_in(keys, shape, doomed):
    """Spreads the check-ins over each minute. A router in `doomed` stops once it has restarted."""
    stop, waits, gone = threading.Event(), [], set()

    def take_turn(number, due):
        if obey(keys, number, lambda own: [name for name in shape(own) if name not in gone]):
            # This is its last go-ahead if the switch comes before its next turn.
            if number in doomed and time.time() % 900 >= 840:
                gone.add(NAMES[number])
        waits.append(time.monotonic() - due)

    def run():
        start, turns = time.monotonic(), []
        with ThreadPoolExecutor(64) as pool:
            while True:
                number, due = len(turns) % (ROUTERS - 1), start + len(turns) * 60 / (ROUTERS - 1)
                if stop.wait(max(due - time.monotonic(), 0)):
                    break
                turns.append(None if NAMES[number] in gone else pool.submit(take_turn, number, due))
        for turn in filter(None, turns):
            turn.result()

    with ThreadPoolExecutor(1) as background:
        running = background.submit(run)
        try:
            yield
        finally:
            stop.set()
        running.result()
    print(f"  the slowest of {len(waits)} check-ins: {max(waits):.2f} s")


def roll_out(shape, halts):
    def ask(what, *request):
        time.sleep(1)
        return within(10, what, lambda: call(token, *request))

    proposal = {"reason": "firmware", "routers": named(ROLLED_OUT), "wave_size": 50}
    with server() as token:
        keys = for_every_router(lambda number: register(token, NAMES[number])["key"])
        for_every_router(lambda number: number == ROUTERS - 1 or check_in(keys, number, shape))

        doomed = set()
        with checking_in(keys, shape, doomed):
            made = ask("propose", "POST", "/rollouts", proposal, 201)
            path = f"/rollouts/{made['id']}"
            listed = [each["router"] for each in made["other_households"]]
            approved = ask("approve", "POST", f"{path}/approve", {"households": listed})
            times = [change["switch_at"] for change in approved["changes"]]
            print(f"    {sum(map(bool, times))} restarts in {len(set(filter(None, times)))} waves")

            if halts:
                first = [number for number, at in zip(ROLLED_OUT, times) if at == min(filter(None, times))]
                doomed.update(first[:3])
                for _ in range(80):
                    time.sleep(30)
                    if call(token, "GET", path)["status"] == "halted":
                        break
                assert call(token, "GET", path)["halted_by"] == named(first[:3])
                assert ask("resume", "POST", f"{path}/resume")["status"] == "running"


if __name__ == "__main__":
    parser = argparse.ArgumentParser(description=__doc__)
    parser.add_argument(
        "shapes", nargs="*", default=["band", "chain_among_own_strangers"], help="from shapes.py"
    )
    parser.add_argument(
        "--halt",
        action="store_true",
        help="lose three routers of the first wave and resume, which takes up to 40 minutes",
    )
    options = parser.parse_args()
    for name in options.shapes:
        print(name)
        os.environ["DATA"] = name
        roll_out(getattr(shapes, name), options.halt)
