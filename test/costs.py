#!/usr/bin/env python3
"""Checks that the costs grow as README.md says, with text for the keys and times.

`stet eval --cost` counts work and doesn't time it, so the verdict is the same on every machine.
Each call is tried on a small map and on one that's 64 times as large. Both sizes are one short of
a power of 8, which leaves the index with the most runs.

To try a new call on every shape of map, add it to QUERIES. To try a new way of filling a map, add a
row to SHAPES, TAKING_BACK or NARROW_REPORTS.
"""

import json
import math
import subprocess
import sys
from dataclasses import dataclass

SMALL, LARGE = 8**3 - 1, 8**5 - 1

# How much a cost may grow as log2 of the size goes from 9 to 15. A scan's would grow 64 times.
CONSTANT = 1
LOG = 1.25 * 15 / 9
LOG_SQUARED = 1.25 * (15 / 9) ** 2
LINEAR = 1.25 * LARGE / SMALL
N_LOG_N = LARGE / SMALL * LOG
N_LOG_SQUARED = LARGE / SMALL * LOG_SQUARED

# For a key that gets a fifth of the writes, log2 of its size goes from 6.7 to 12.7.
LOG_SQUARED_OF_FIFTH = 1.25 * (12.7 / 6.7) ** 2

# The Stet code below can use these, and `map` and `size`.
DEFINITIONS = [
    "fn name(n: Int) -> Text { (500_000 + n).zero_pad(6) }",
    "fn between(start: Int, end: Int) -> Period<Text> { Period.between(name(start), name(end)) }",
]


@dataclass
class Scenario:
    """A way to fill a map, and calls to try on it, each with how much its cost may grow."""

    title: str
    fill: str  # This and each call have to end with true.
    calls: dict
    work: float = N_LOG_N  # These two are the limits for the filling.
    memory: float = N_LOG_N


def for_each_n(statements):
    return f"for n in 0..size {{ {statements} }}"


def writes(key, period):
    """Returns code that makes write n at moment n. The three calls that write take turns."""
    write = (
        "match n % 3 { 0 => map.set(key, n, period, n); 1 => map.withdraw(key, period, n); "
        "else => map.write_all([Change { key, value: n, period }], n) }"
    )
    loop = for_each_n(f"key: Text = {key}; period = {period}; {write}")
    return f"{loop}; map.latest_recorded == size - 1"


# These have the same limits for every shape.
QUERIES = {
    'map.get("a", name(0)) == 0': LOG_SQUARED,
    'map.get("a", name(0), known_at: size - 9) == 0': LOG_SQUARED,
    'map.get("a", name(0), known_at: 0) == 0': LOG_SQUARED,
    'map.get("a", name(-1)) is none': LOG_SQUARED,
    'map.get("c", name(0)) is none': LOG,
    'map.corrections("a", name(0)).size == 1': LOG_SQUARED,
    'map.corrections("a", name(size - 1)).size <= size': LINEAR * LOG_SQUARED,
    'not map.timeline("a").is_empty()': LINEAR,
    'not map.writes("a", known_at: size - 9).is_empty()': LOG,
    # Small reports: the last write, the first, some across the end of a long run, and none at all.
    "map.revisions(since: size - 2).size == 1": LOG_SQUARED,
    "map.revisions(since: none, known_at: 0).size == 1": LOG_SQUARED,
    "not map.revisions(since: size / 2 - 9, known_at: size / 2 + 9).is_empty()": LOG_SQUARED,
    "map.revisions(since: size / 2, known_at: size / 2).is_empty()": LOG_SQUARED,
    'map.revisions_of("a", since: size - 2).size <= 1': LOG_SQUARED,
    # What a write replaces outside the period that's asked about costs nothing.
    "map.revisions(since: size - 3, within: between(2, 3)).size <= 1": LOG_SQUARED,
    "not map.revisions(since: none).is_empty()": N_LOG_SQUARED,
    "not map.revisions(since: 0).is_empty()": N_LOG_SQUARED,
    "not map.revisions(since: size - 3).is_empty()": N_LOG_SQUARED,
}

# Few stretches lie in any of these periods, and many writes lie between each pair of moments.
NARROW_QUESTIONS = [
    f"{moments}, within: {period}"
    for moments in ["since: none", "since: 8, known_at: size - 9", "since: size / 2 + 9"]
    for period in [
        "between(-2, 1)",
        "between(size - 4, size + 4)",
        "Period.starting(name(2 * size - 4))",
    ]
]

# This closes moments before, at and after the latest write.
CLOSING = "for n in -9..=9 { map.close_through(size + n) }; map.latest_closed == size + 9"


@dataclass
class Shape:
    """The key and the period of write n, and the limits that depend on those.

    In every shape, just the first write covers time 0 for "a".
    """

    title: str
    key: str
    period: str
    every_key: float  # A lookup for each key, as in `snapshot` and `keys`.
    full_of_a: float  # A report of all the writes to "a", which goes through no other key's.
    narrow_of_a: float  # A report of "a" within a short period, which costs only searches.
    narrow_of_map: float  # The same of the whole map, which may also search each key.

    def scenario(self):
        calls = {
            **QUERIES,
            "not map.snapshot(name(0)).is_empty()": self.every_key,
            "not map.keys(known_at: size - 9).is_empty()": self.every_key,
            'not map.revisions_of("a", since: none).is_empty()': self.full_of_a,
        }
        for question in NARROW_QUESTIONS:
            calls[f'map.revisions_of("a", {question}).size <= 8'] = self.narrow_of_a
            calls[f"map.revisions({question}).size <= size"] = self.narrow_of_map

        calls[CLOSING] = CONSTANT
        return Scenario(self.title, writes(self.key, self.period), calls)


SCATTERED = "between(n * 7919 % size * 2, n * 7919 % size * 2 + 1)"
SHAPES = [
    Shape(
        "scattered periods",
        key='"a"',
        period=SCATTERED,
        every_key=LOG_SQUARED,
        full_of_a=N_LOG_SQUARED,
        narrow_of_a=LOG_SQUARED,
        narrow_of_map=LOG_SQUARED,
    ),
    Shape(
        "nested periods",
        key='"a"',
        period="between(n, 2 * size - n)",
        every_key=LOG_SQUARED,
        full_of_a=N_LOG_SQUARED,
        narrow_of_a=LOG_SQUARED,
        narrow_of_map=LOG_SQUARED,
    ),
    Shape(
        "periods that are overwritten twice",
        key='"a"',
        period="if n < size - 2 { between(2 * n, 2 * n + 1) } else { between(1, 2 * size) }",
        every_key=LOG_SQUARED,
        full_of_a=N_LOG_SQUARED,
        narrow_of_a=LOG_SQUARED,
        narrow_of_map=LOG_SQUARED,
    ),
    Shape(
        "three keys that take turns",
        key='if n % 5 == 0 { "a" } else if n % 2 == 0 { "b" } else { "d" }',
        period=SCATTERED,
        every_key=LOG_SQUARED,
        full_of_a=N_LOG_SQUARED,
        narrow_of_a=LOG_SQUARED_OF_FIFTH,
        narrow_of_map=LOG_SQUARED_OF_FIFTH,
    ),
    Shape(
        "a key for each write",
        key='if n == 0 { "a" } else { name(n) }',
        period="between(0, 1)",
        every_key=LINEAR,
        full_of_a=LOG,
        narrow_of_a=LOG_SQUARED,
        narrow_of_map=N_LOG_N,
    ),
    Shape(
        "one busy neighbor",
        key='if n == 0 { "a" } else { "b" }',
        period="between(0, 1)",
        every_key=LOG_SQUARED,
        full_of_a=LOG,
        narrow_of_a=LOG_SQUARED,
        narrow_of_map=LOG_SQUARED,
    ),
]


def after_two_writes(*statements):
    """Returns code that writes "a" at moments 0 and 1, and then runs the statements."""
    first = 'for n in 0..2 { map.set("a", n, between(0, 1), n) }'
    last = 'map.latest_recorded == map.writes("a").last()?.recorded'
    return "; ".join([first, *statements, last])


def slip(key):
    """Only the latest moment's writes can be taken back, so every slip is recorded at 1."""
    return f"map.set({key}, n, between(2 * n, 2 * n + 1), 1)"


def take_back(key):
    return f"_ = map.take_back({key})"


NO_TRACE = {
    "map.revisions(since: 0).size == 1": CONSTANT,
    "map.snapshot(name(0)).size == 1": CONSTANT,
    "map.keys().size == 1": CONSTANT,
}
TAKING_BACK = [
    Scenario(
        "many later keys",
        after_two_writes(for_each_n(slip("name(n)"))),
        {'map.take_back("a").value == 1': LOG, "map.take_back(name(0)).value == 0": LOG},
    ),
    Scenario(
        "a busy neighbor's later writes",
        after_two_writes(for_each_n(slip('"b"'))),
        {
            'map.take_back("a").value == 1': CONSTANT,
            'map.take_back("b").value == size - 1': CONSTANT,
        },
    ),
    Scenario(
        "many slips to one key, all taken back",
        after_two_writes(for_each_n(slip('"a"')), for_each_n(take_back('"a"'))),
        NO_TRACE,
    ),
    Scenario(
        "many slips to new keys, all taken back",
        after_two_writes(for_each_n(slip("name(n)")), for_each_n(take_back("name(n)"))),
        NO_TRACE,
    ),
    Scenario(
        "each slip taken back at once",
        after_two_writes(for_each_n(f"{slip('name(n)')}; {take_back('name(n)')}")),
        NO_TRACE,
        work=LINEAR,
        memory=CONSTANT,
    ),
]

NARROW_REPORTS = [
    # Keys that have left mustn't make a busy key's writes look few enough to go through.
    Scenario(
        "many keys that have left, and then a busy one",
        after_two_writes(
            for_each_n(slip("name(n)")),
            for_each_n(take_back("name(n)")),
            for_each_n('map.set("a", n, between(2 * n + 2, 2 * n + 3), 2 + n / 2)'),
        ),
        {"map.revisions(since: none, within: between(0, 1)).size == 1": LOG_SQUARED},
    ),
]


@dataclass
class Costs:
    """The work and the memory of filling a map, and the work of each call on that map."""

    work: int
    memory: int
    calls: dict


def measure(fill, size, calls=()):
    # An indented line starts again from the end of the filling, and its count includes that.
    start = f"size = {size}; var map = BitemporalMap<Text, Int, Text, Int>.new(); {fill}"
    run = subprocess.run(
        ["stet", "eval", "bitemporal.stet", "--cost", "--json", "--for", "2m"],
        input="\n".join([*DEFINITIONS, start, *(f"  {call}" for call in calls)]),
        stdout=subprocess.PIPE,
        text=True,
    )
    filled, *asked = map(true_case, json.loads(run.stdout)["lines"][-1 - len(calls) :])
    works = {call: case["work"] - filled["work"] for call, case in zip(calls, asked, strict=True)}
    return Costs(filled["work"], filled["peak_bytes"], works)


def true_case(line):
    if [case["results"][-1:] for case in line["cases"]] != [["true"]]:
        sys.exit(f"This didn't end with true: {line}")

    return line["cases"][0]


@dataclass
class Check:
    """A cost, and the range that it has to be in."""

    job: str
    cost: int
    most: float
    least: float = 1  # A cost of nothing would mean that nothing was measured.

    def verdict(self):
        if self.cost < self.least:
            return f"BELOW {self.least}"

        return "ok" if self.cost <= self.most else "TOO COSTLY"


def growth_checks(scenario):
    small, large = (measure(scenario.fill, size, scenario.calls) for size in (SMALL, LARGE))
    yield Check("the work of filling", large.work, most=small.work * scenario.work)
    yield Check("the memory", large.memory, most=small.memory * scenario.memory)
    for call, limit in scenario.calls.items():
        yield Check(call, large.calls[call], most=small.calls[call] * limit)


def outside_write_checks():
    """Writes outside the period add the same searches, however many entries a report has."""
    short, long = (
        f"not map.revisions(since: none, within: between(size - {entries}, size)).is_empty()"
        for entries in (3, SMALL)
    )
    fill = writes('"a"', "between(n, n + 1)")
    small, large = (measure(fill, size, [short, long]) for size in (SMALL, LARGE))
    added = {call: large.calls[call] - small.calls[call] for call in (short, long)}
    yield Check("what they add to a long report", added[long], 1.25 * added[short], least=-math.inf)


def long_key_checks():
    """A long key is kept a few times, and not again for each write."""
    length = 10_000
    short, long = (
        measure(writes(key, "between(0, 1)"), SMALL) for key in ('"a"', f'"a".repeat({length})')
    )
    yield Check("the memory that it adds", long.memory - short.memory, 10 * length, least=length)


def main():
    scenarios = [shape.scenario() for shape in SHAPES] + TAKING_BACK + NARROW_REPORTS
    groups = [(scenario.title, growth_checks(scenario)) for scenario in scenarios] + [
        ("writes outside a report's period", outside_write_checks()),
        ("a long key", long_key_checks()),
    ]

    failures = 0
    for title, checks in groups:
        print(f"With {title}:")
        for check in checks:
            print(f"  {check.verdict()}: {check.job}: {check.cost}, of at most {check.most:.0f}")
            failures += check.verdict() != "ok"

    if failures:
        sys.exit(f"{failures} costs aren't as README.md says.")


main()
