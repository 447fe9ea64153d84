#!/usr/bin/env python3
"""Follows README.md as a newcomer would, and checks that each example prints what it shows."""

import re
import shlex
import subprocess
import sys
import tempfile
from pathlib import Path


def run(command, folder):
    done = subprocess.run(["sh", "-ec", command], cwd=folder, capture_output=True, text=True)
    if done.returncode != 0:
        sys.exit(f"This failed:\n{command}\n{done.stdout}{done.stderr}")

    return done.stdout


def main():
    readme = Path("README.md").read_text()
    [setup] = re.findall(r"```sh\n([^`]*)```", readme)
    examples = re.findall(r"```stet\n([^`]*)```\n```text\n([^`]*)```", readme)
    if not examples or len(examples) != readme.count("```stet"):
        sys.exit("Each example has to be followed by what it prints.")

    with tempfile.TemporaryDirectory() as folder:
        run(setup.replace("DIR", shlex.quote(str(Path.cwd()))), folder)
        [program] = Path(folder).iterdir()
        for code, shown in examples:
            (program / "src/main.stet").write_text(code)
            printed = run("stet run", program)
            if printed != shown:
                sys.exit(f"README.md shows:\n{shown}But its example printed:\n{printed}")

    print(f"All {len(examples)} examples print what README.md shows.")


main()
