#!/usr/bin/env python3
"""Rolls a restart out to 500 of 5,000 routers, on networks of the shapes that are named."""
import argparse
import os
import sys
import time
from dataclasses import dataclass
from typing import Callable, Optional, Sequence

sys.dont_write_bytecode = True
import shapes
from harness import call, changes_for, check_in, for_every_router, give_to_resident, obey
from harness import register, server, within
from shapes import NAMES


@dataclass
class Trial:
    shape: Callable
    has_shared_waves: bool
    routers: Sequence = tuple(NAMES[::10])
    all_affect_last_home: bool = False
    max_answers: Optional[int] = None  # for each check-in


TRIALS = {
    trial.shape.__name__: trial
    for trial in [
        Trial(shapes.tree, has_shared_waves=True),
        # 2,400 homes are listed for all 500 restarts, which would take many minutes to answer.
        Trial(shapes.tree_among_strangers, has_shared_waves=False, max_answers=5),
        Trial(shapes.grid, has_shared_waves=True),
        Trial(shapes.ring, has_shared_waves=False),
        Trial(shapes.chain, has_shared_waves=False, routers=NAMES[:500], all_affect_last_home=True),
    ]
}


def pass_round(keys, trial):
    def work():
        return for_every_router(lambda number: obey(keys, number, trial.shape, trial.max_answers))

    go_aheads = sum(within(60, "a minute's check-ins and answers", work))
    if go_aheads:
        print(f"    with {go_aheads} go-aheads")


def look_as_owner(token, trial):
    # Only its own restart concerns the gateway, so one page has to consider all 500.
    assert len(within(10, "the gateway's list", lambda: changes_for(token, NAMES[0]))) == 1

    owner = give_to_resident(token, NAMES[-1])
    listed = within(10, "every page of a home's list", lambda: changes_for(owner, NAMES[-1]))
    assert (len(listed) == 500) == trial.all_affect_last_home
    within(10, "its owner's details", lambda: call(owner, "GET", f"/changes/{listed[-1]['id']}"))


def roll_out(trial, until_first_wave):
    def ask(what, *request):
        return within(10, what, lambda: call(token, *request))

    proposal = {"reason": "ç" * 200, "routers": trial.routers, "wave_size": 50}
    with server() as token:
        keys = for_every_router(lambda number: register(token, NAMES[number])["key"])
        for_every_router(lambda number: check_in(keys, number, trial.shape))
        call(token, "POST", "/rollouts", proposal | {"routers": NAMES[:501]}, 400)

        made = ask("propose", "POST", "/rollouts", proposal, 201)
        assert [each["router"] for each in made["other_households"]] == NAMES[1:]
        path = f"/rollouts/{made['id']}"
        look_as_owner(token, trial)
        approved = ask("approve", "POST", f"{path}/approve", {"households": NAMES[1:]})
        assert [change["status"] for change in approved["changes"]] == ["preparing"] * 500
        waves = {change["switch_at"] for change in approved["changes"]}
        assert (len(waves) < 500) == trial.has_shared_waves
        print(f"    in {len(waves)} waves")
        pass_round(keys, trial)

    with server() as token:
        assert ask("watch after a kill", "GET", path) == approved
        assert len(ask("the gateway's list", "GET", f"/routers/{NAMES[0]}/changes")["changes"]) == 1
        ask("approve again", "POST", f"{path}/approve", {"households": NAMES[1:]})

        for _ in range(30 if until_first_wave else 0):
            time.sleep(60 - time.time() % 60)
            pass_round(keys, trial)
            if any(change["status"] == "done" for change in ask("watch", "GET", path)["changes"]):
                break

        ask("replace a key", "POST", f"/routers/{NAMES[-1]}/key", None, 201)
        assert ask("cancel", "POST", f"{path}/cancel")["status"] == "canceled"


if __name__ == "__main__":
    parser = argparse.ArgumentParser(description=__doc__)
    parser.add_argument("shapes", nargs="*", default=["tree", "ring"], help=", ".join(TRIALS))
    parser.add_argument(
        "--first-wave",
        action="store_true",
        help="go on checking in until a wave has ended, for up to half an hour",
    )
    options = parser.parse_args()
    for name in options.shapes:
        print(name)
        os.environ["DATA"] = name
        roll_out(TRIALS[name], options.first_wave)
