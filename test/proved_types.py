#!/usr/bin/env python3
"""Checks that every call of the package is proved with text keys and dates.

Stet proves a generic function for the types that it's called with. So a call that the demo stops
making is proved only for Int, and `stet prove` still passes.
"""

import json
import re
import subprocess
import sys
from pathlib import Path

TYPES = {"K": "Text", "Value": "Int", "Time": "Date", "Known": "Date"}
PUBLIC_FN = "(?:pub|export) (?:inline )?fn"


def public_calls():
    """Returns each call that an importer can make, with the instance of it that has to be proved.

    They're read from the source, so that a new call is checked too.
    """
    public = Path("bitemporal.stet").read_text()
    modules = "\n".join(path.read_text() for path in sorted(Path().glob("*.stet")))
    calls = re.findall(rf"^{PUBLIC_FN} (\w+)<(.*?)>", public, re.M)
    for owner, parameters in re.findall(r"^pub (?:type|data) (\w+)<(.*?)>", public, re.M):
        methods = re.findall(rf"^{PUBLIC_FN} ({owner}\.\w+)", modules, re.M)
        calls += [(name, parameters) for name in methods]

    if not calls:
        sys.exit("No public calls were found.")

    return {
        name: f"{name}<{', '.join(TYPES[part.split(':')[0]] for part in parameters.split(', '))}>"
        for name, parameters in calls
    }


def verdicts_by_function():
    """Returns what the prover says of each function's claims, as the demo calls it."""
    run = subprocess.run(
        ["stet", "prove", "demo/main.stet", "--thorough", "--list-claims", "--json"],
        capture_output=True,
        text=True,
    )
    if run.returncode != 0:
        sys.exit(f"The demo isn't proved:\n{run.stderr}")

    return {
        function["name"]: [
            line["remark"] for line in function["lines"] if line["code"].startswith("claim")
        ]
        for function in json.loads(run.stdout)["claims"]
    }


def main():
    calls = public_calls()
    verdicts = verdicts_by_function()
    lost = [
        instance
        for name, instance in calls.items()
        if not verdicts.get(name)
        or not all(verdict.startswith("proved") and instance in verdict for verdict in verdicts[name])
    ]
    if lost:
        sys.exit(f"Not proved: {', '.join(lost)}. Each needs a claim, and a call in demo/main.stet.")

    print("Proved:", *calls.values(), sep="\n  ")


main()
