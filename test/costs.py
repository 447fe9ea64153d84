#!/usr/bin/env python3
"""Checks that the costs grow as README.md says, with text for the keys and times.

`stet eval --cost` counts work and doesn't time it, so the verdict is the same on every machine.
Each call is tried on a small map and on one that's 64 times as large. Both sizes are one short of
a power of 8, which leaves the index with the most runs.
"""

import json
import subprocess
import sys

SMALL, LARGE = 8**3 - 1, 8**5 - 1

# How much a cost may grow as log2 of the size goes from 9 to 15. A scan's would grow 64 times.
CONSTANT = 1
LOG = 1.25 * 15 / 9
LOG_SQUARED = 1.25 * (15 / 9) ** 2
LINEAR = 1.25 * LARGE / SMALL
N_LOG_N = LARGE / SMALL * LOG
N_LOG_SQUARED = LARGE / SMALL * LOG_SQUARED

# For a key that gets a fifth of the writes, log2 of its size goes from 6.7 to 12.7.
LOG_SQUARED_OF_FIFTH = 1.25 * (12.7 / 6.7) ** 2

DEFINITIONS = [
    "fn name(n: Int) -> Text { (500_000 + n).zero_pad(6) }",
    "fn span(start: Int, end: Int) -> Period<Text> { Period.between(name(start), name(end)) }",
]

# The three calls that write take turns, and write n is recorded at moment n.
WRITE = (
    "match n % 3 { 0 => map.set(key, n, period, n); 1 => map.withdraw(key, period, n); "
    "else => map.write_all([Change { key, value: n, period }], n) }"
)

# The key and the period of write n, how much a lookup of every key may grow, and how much a report
# of all the writes to "a" may. In every shape, just the first write covers time 0 for "a".
THREE_KEYS = 'if n % 5 == 0 { "a" } else if n % 2 == 0 { "b" } else { "d" }'
SCATTERED = "span(n * 7919 % size * 2, n * 7919 % size * 2 + 1)"
OVERWRITTEN = "if n < size - 2 { span(2 * n, 2 * n + 1) } else { span(1, 2 * size) }"
SHAPES = {
    "scattered periods": ('"a"', SCATTERED, LOG_SQUARED, N_LOG_SQUARED),
    "nested periods": ('"a"', "span(n, 2 * size - n)", LOG_SQUARED, N_LOG_SQUARED),
    "periods that are overwritten twice": ('"a"', OVERWRITTEN, LOG_SQUARED, N_LOG_SQUARED),
    "three keys that take turns": (THREE_KEYS, SCATTERED, LOG_SQUARED, N_LOG_SQUARED),
    "a key for each write": ('if n == 0 { "a" } else { name(n) }', "span(0, 1)", LINEAR, LOG),
    "one busy neighbor": ('if n == 0 { "a" } else { "b" }', "span(0, 1)", LOG_SQUARED, LOG),
}

# Each of these has to be true, and its work can grow only so much.
QUERIES = {
    'map.get("a", name(0)) == 0': LOG_SQUARED,
    'map.get("a", name(0), known_at: size - 9) == 0': LOG_SQUARED,
    'map.get("a", name(0), known_at: 0) == 0': LOG_SQUARED,
    'map.get("a", name(-1)) is none': LOG_SQUARED,
    'map.get("c", name(0)) is none': LOG,
    'map.corrections("a", name(0)).size == 1': LOG_SQUARED,
    'map.corrections("a", name(size - 1)).size <= size': LINEAR * LOG_SQUARED,
    'not map.timeline("a").is_empty()': LINEAR,
    'not map.writes("a", known_at: size - 9).is_empty()': LOG,
    # Small reports: the last write, the first, some across the end of a long run, and none at all.
    "map.revisions(since: size - 2).size == 1": LOG_SQUARED,
    "map.revisions(since: none, known_at: 0).size == 1": LOG_SQUARED,
    "not map.revisions(since: size / 2 - 9, known_at: size / 2 + 9).is_empty()": LOG_SQUARED,
    "map.revisions(since: size / 2, known_at: size / 2).is_empty()": LOG_SQUARED,
    'map.revisions_of("a", since: size - 2).size <= 1': LOG_SQUARED,
    # What a write replaces outside the period that's asked about costs nothing.
    "map.revisions(since: size - 3, within: span(2, 3)).size <= 1": LOG_SQUARED,
    "not map.revisions(since: none).is_empty()": N_LOG_SQUARED,
    "not map.revisions(since: 0).is_empty()": N_LOG_SQUARED,
    "not map.revisions(since: size - 3).is_empty()": N_LOG_SQUARED,
}

# These make one lookup for each key, so their limit depends on the shape.
WALKS = ["not map.snapshot(name(0)).is_empty()", "not map.keys(known_at: size - 9).is_empty()"]

# Few stretches lie in any of these periods, and many writes lie between each pair of moments. So a
# report of one key costs only searches, and one of the whole map may also search each key.
SHORT_PERIODS = [
    "span(-2, 1)",
    "span(size - 4, size + 4)",
    "Period.starting(name(2 * size - 4))",
]
NARROW = [
    f"{moments}, within: {period}"
    for moments in ["since: none", "since: 8, known_at: size - 9", "since: size / 2 + 9"]
    for period in SHORT_PERIODS
]
NARROW_ONE_KEY = [f'map.revisions_of("a", {question}).size <= 8' for question in NARROW]
NARROW_WHOLE_MAP = [f"map.revisions({question}).size <= size" for question in NARROW]

# This goes through one key's writes, and no other's.
ONE_KEY = 'not map.revisions_of("a", since: none).is_empty()'

# This comes after the queries, since it changes the map. It closes moments before, at and after the
# latest write.
CLOSING = "for n in -9..=9 { map.close_through(size + n) }; map.latest_closed == size + 9"

# Each of these follows a write to "a" at moment 0 and another at 1. It comes with how much its work
# and its memory may grow, and with calls to try after it. Only the latest moment's writes can be
# taken back, so every slip is recorded at 1.
SLIP = "map.set({key}, n, span(2 * n, 2 * n + 1), 1)"
EACH = "for n in 0..size {{ {} }}".format
NO_TRACE = {
    "map.revisions(since: 0).size == 1": CONSTANT,
    "map.snapshot(name(0)).size == 1": CONSTANT,
    "map.keys().size == 1": CONSTANT,
}
TAKING_BACK = {
    "many later keys": (
        EACH(SLIP.format(key="name(n)")),
        N_LOG_N,
        N_LOG_N,
        {'map.take_back("a").value == 1': LOG, "map.take_back(name(0)).value == 0": LOG},
    ),
    "a busy neighbor's later writes": (
        EACH(SLIP.format(key='"b"')),
        N_LOG_N,
        N_LOG_N,
        {'map.take_back("a").value == 1': CONSTANT, 'map.take_back("b").value == size - 1': CONSTANT},
    ),
    "many slips to one key, all taken back": (
        EACH(SLIP.format(key='"a"')) + "; " + EACH('_ = map.take_back("a")'),
        N_LOG_N,
        N_LOG_N,
        NO_TRACE,
    ),
    "many slips to new keys, all taken back": (
        EACH(SLIP.format(key="name(n)")) + "; " + EACH("_ = map.take_back(name(n))"),
        N_LOG_N,
        N_LOG_N,
        NO_TRACE,
    ),
    # Keys that have left mustn't make a busy key's writes look few enough to go through.
    "many keys that have left, and then a busy one": (
        EACH(SLIP.format(key="name(n)"))
        + "; "
        + EACH("_ = map.take_back(name(n))")
        + "; "
        + EACH('map.set("a", n, span(2 * n + 2, 2 * n + 3), 2 + n / 2)'),
        N_LOG_N,
        N_LOG_N,
        {"map.revisions(since: none, within: span(0, 1)).size == 1": LOG_SQUARED},
    ),
    "each slip taken back at once": (
        EACH(SLIP.format(key="name(n)") + "; _ = map.take_back(name(n))"),
        LINEAR,
        CONSTANT,
        NO_TRACE,
    ),
}


def measure_slips(slips, size, queries):
    """Returns the work and the memory of making the slips, and then the work of each other call."""
    fill = (
        f"size = {size}; var map = BitemporalMap<Text, Int, Text, Int>.new(); "
        f'for n in 0..2 {{ map.set("a", n, span(0, 1), n) }}; {slips}; '
        'map.latest_recorded == map.writes("a").last()?.recorded'
    )
    return evaluate(fill, queries)


def measure(key, period, size, queries):
    """Returns the work and the memory of filling a map, and then the work of each other call."""
    fill = (
        f"size = {size}; var map = BitemporalMap<Text, Int, Text, Int>.new(); "
        f"for n in 0..size {{ key: Text = {key}; period = {period}; {WRITE} }}; "
        "map.latest_recorded == size - 1"
    )
    return evaluate(fill, queries)


def evaluate(fill, queries):
    """Returns the work and the memory of `fill`, and then the work of each call that follows it."""
    lines = DEFINITIONS + [fill] + ["  " + query for query in queries]
    run = subprocess.run(
        ["stet", "eval", "bitemporal.stet", "--cost", "--json", "--for", "2m"],
        input="\n".join(lines),
        stdout=subprocess.PIPE,
        text=True,
    )
    cases = []
    for line in json.loads(run.stdout)["lines"][-1 - len(queries) :]:
        if [case["results"][-1:] for case in line["cases"]] != [["true"]]:
            sys.exit(f"This didn't end with true: {line}")
        cases.append(line["cases"][0])

    # A query's count includes the filling that it continues from.
    filled, *asked = cases
    return [filled["work"], filled["peak_bytes"]] + [case["work"] - filled["work"] for case in asked]


def count_too_costly(limits, small_costs, large_costs):
    """Prints how each job's cost grew, and returns how many passed their limits."""
    too_costly = 0
    for (job, limit), small, large in zip(limits.items(), small_costs, large_costs, strict=True):
        is_within = 0 < large <= small * limit
        too_costly += not is_within
        verdict = "ok" if is_within else "TOO COSTLY"
        print(f"  {verdict}: {job}: {small} to {large}, of at most {small * limit:.0f}")

    return too_costly


def main():
    too_costly = 0
    for shape, (key, period, walk_limit, one_key_limit) in SHAPES.items():
        print(f"With {shape}:")
        searches = LOG_SQUARED_OF_FIFTH if key == THREE_KEYS else LOG_SQUARED
        queries = {
            **QUERIES,
            **dict.fromkeys(WALKS, walk_limit),
            **dict.fromkeys(NARROW_ONE_KEY, searches),
            **dict.fromkeys(NARROW_WHOLE_MAP, N_LOG_N if walk_limit == LINEAR else searches),
            ONE_KEY: one_key_limit,
        }
        limits = {"the writes": N_LOG_N, "the memory": N_LOG_N, **queries, "closing": CONSTANT}
        costs = [measure(key, period, size, [*queries, CLOSING]) for size in (SMALL, LARGE)]
        too_costly += count_too_costly(limits, *costs)

    for shape, (slips, work_limit, memory_limit, queries) in TAKING_BACK.items():
        print(f"With {shape}:")
        limits = {"the work": work_limit, "the memory": memory_limit, **queries}
        costs = [measure_slips(slips, size, queries) for size in (SMALL, LARGE)]
        too_costly += count_too_costly(limits, *costs)

    # Writes outside the period add the same searches, however many entries a report has.
    latest = "not map.revisions(since: none, within: span(size - {}, size)).is_empty()".format
    small, large = [
        measure('"a"', "span(n, n + 1)", size, [latest(3), latest(SMALL)]) for size in (SMALL, LARGE)
    ]
    to_few, to_many = large[-2] - small[-2], large[-1] - small[-1]
    print(f"Writes outside the period add {to_few} to a short report, and {to_many} to a long one.")
    too_costly += not to_many <= 1.25 * to_few

    # A long key is kept a few times, and not again for each write.
    length = 10_000
    _, short = measure('"a"', "span(0, 1)", SMALL, queries=())
    _, long = measure(f'"a".repeat({length})', "span(0, 1)", SMALL, queries=())
    print(f"A key of {length} bytes adds {long - short} bytes to {SMALL} writes.")
    too_costly += not length <= long - short <= 10 * length

    if too_costly:
        sys.exit(f"{too_costly} costs grew faster than README.md says.")


main()
