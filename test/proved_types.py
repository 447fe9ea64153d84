#!/usr/bin/env python3
"""Checks that `get` is proved with text keys and dates, as well as with whole numbers.

Stet proves a generic function for the types that it's called with. So a call that the demo stops
making is proved only for Int, and `stet prove` still passes.
"""

import json
import subprocess
import sys


def verdicts_by_function():
    """Returns what the prover says of each function's claims, as the demo calls it."""
    run = subprocess.run(
        ["stet", "prove", "demo/main.stet", "--thorough", "--list-claims", "--json"],
        capture_output=True,
        text=True,
    )
    if run.returncode != 0:
        sys.exit(f"The demo isn't proved:\n{run.stderr}")

    return {
        function["name"]: [
            line["remark"] for line in function["lines"] if line["code"].startswith("claim")
        ]
        for function in json.loads(run.stdout)["claims"]
    }


def main():
    calls = {"BitemporalMap.get": "BitemporalMap.get<Text, Int, Date, Date>"}
    verdicts = verdicts_by_function()
    lost = [
        instance
        for name, instance in calls.items()
        if not verdicts.get(name)
        or not all(verdict.startswith("proved") and instance in verdict for verdict in verdicts[name])
    ]
    if lost:
        sys.exit(f"Not proved: {', '.join(lost)}. Each needs a claim, and a call in demo/main.stet.")

    print("Proved:", *calls.values(), sep="\n  ")


main()
