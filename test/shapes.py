"""Networks of 5,000 routers, for the scripts in this folder.

A shape takes a router's number, and returns the names that it reports as its links. The first
router is the only gateway, and a stranger is a neighbor that isn't registered.
"""
import random

ROUTERS, MAX_LINKS = 5000, 200
NAMES = [f"{number:063}" for number in range(ROUTERS)]

# busy_rollout.py restarts these. Two shapes put them next to the gateway, where they cut most off.
ROLLED_OUT = range(5, ROUTERS, 10)
ORDER = [0, *ROLLED_OUT] + [number for number in range(1, ROUTERS) if number not in ROLLED_OUT]
RANKS = {number: rank for rank, number in enumerate(ORDER)}

STEPS = random.Random(1).sample(range(1, ROUTERS // 2), 100)  # for `scattered`


def named(numbers):
    return [NAMES[number] for number in numbers if 0 <= number < ROUTERS]


def own_strangers(number, count):
    """Strangers take the most memory if no two routers report the same one."""
    return [f"{number:031}-{other:031}" for other in range(count)]


def tree(number):
    return named([(number - 1) // 4, *range(4 * number + 1, 4 * number + 5)])


def tree_among_strangers(number):
    """One router in seven misses its relay's report, and so might be behind any stranger."""
    return tree(number)[number % 7 == 6 :] + own_strangers(number, 3)


def grid(number):
    beside = [other for other in (number - 1, number + 1) if other // 50 == number // 50]
    return named([number - 50, number + 50] + beside)


def ring(number):
    """Any two are each other's only backup, so every wave is tried and refused."""
    return named([(number - 1) % ROUTERS, (number + 1) % ROUTERS])


def chain(number):
    """Each restart affects almost everyone, so the plans are as large as they can be."""
    return named([number - 1, number + 1])


def band(number, links=MAX_LINKS):
    reach = links // 2
    return named([*range(number - reach, number), *range(number + 1, number + 1 + reach)])


def chain_among_own_strangers(number, links=MAX_LINKS):
    return chain(number) + own_strangers(number, links - len(chain(number)))


def tree_among_own_strangers(number):
    return tree(number) + own_strangers(number, MAX_LINKS - len(tree(number)))


def tree_among_shared_strangers(number):
    return tree(number) + [f"stranger-{number + other}" for other in range(195)]


def chain_among_paired_strangers(number):
    """Half a million, each reported by two routers that have no other in common."""
    ends = [(number - side * step) % ROUTERS for step in range(1, 100) for side in (0, 1)]
    return chain(number) + [f"stranger-{end}-{at // 2}" for at, end in enumerate(ends)]


def band_without_route(number):
    return band(number) if number else []


def one_sided(number):
    return named(range(number + 1, number + 201))


def band_behind_chain(number):
    """The first 500 are the routers that restart, and each cuts the whole band off."""
    rank = RANKS[number]
    near = [rank - 1, rank + 1] + ([*range(rank - 99, rank + 100)] if rank >= 500 else [])
    return named({ORDER[other] for other in near if 0 <= other < ROUTERS and other != rank})


def three_chains_and_band(number):
    """Any three restarts on different chains cut the band off, which no pair of them shows."""
    rank = RANKS[number]
    if rank == 0:
        return named(ORDER[1:4])
    near = [max(rank - 3, 0), rank + 3] + ([*range(rank - 99, rank + 100)] if rank > 500 else [])
    return named({ORDER[other] for other in near if 0 <= other < ROUTERS and other != rank})


def scattered(number):
    return named([(number + side * step) % ROUTERS for step in STEPS for side in (1, -1)])
