#!/usr/bin/env python3
"""Makes each view read the saved book in place of the preview, or the other way round, one read
at a time, and checks that the preview's tests notice. It works on copies, and takes some minutes.
"""
import re
import shutil
import subprocess
import sys
import tempfile
from concurrent.futures import ThreadPoolExecutor
from pathlib import Path

PROJECT = Path(__file__).resolve().parent.parent
TESTS = "site/src/state/preview.tests"

SWAPS = {
    "preview.payout": "desk.payout",
    "preview.network": "desk.book.network",
    "desk.payout": "preview.payout",
}

# A transfer changes nobody's name, role or last month, and no month's rows or tiers. So these
# reads, which begin at the ^, give the same either way.
HARMLESS = [
    "^preview.payout.plan",
    "^preview.payout.fees()",
    "^preview.payout.credits.get(row.position)?.entry",
    "^preview.network.person(",
    "listing.in_totals(^preview.network",
    "^preview.network.people.get(row.id)",
    "PersonPanel(id: Id) { member = ^preview.network",
    "ExampleFee(id: Id) { member = ^preview.network",
    "network={^preview.network}",
    "rows_of(preview.payout, ^preview.network)",
    "earned_by(preview.payout, ^preview.network",
    "reporting(^preview.network",
    "downloads.totals(^preview.network",
    "downloads.statements(^preview.network",
]


def mistakes():
    for path in sorted(PROJECT.glob("site/src/views/*.stet")):
        source = path.read_text()
        for read in re.finditer("|".join(map(re.escape, SWAPS)), source):
            before = source[: read.start()]
            marked = " ".join(f"{before}^{source[read.start():]}".split())
            if not any(harmless in marked for harmless in HARMLESS):
                line = before.count("\n") + 1
                planted = before + SWAPS[read[0]] + source[read.end() :]
                yield f"{path.name}:{line} {read[0]}", {path.relative_to(PROJECT): planted}


def run_tests(changed):
    with tempfile.TemporaryDirectory() as folder:
        copy = Path(folder) / "project"
        shutil.copytree(PROJECT, copy, ignore=shutil.ignore_patterns(".git", "tmp", "out", "dist"))
        for path, source in changed.items():
            (copy / path).write_text(source)
        return subprocess.run(["stet", "test", TESTS], cwd=copy, capture_output=True, text=True)


def is_caught(mistake):
    name, changed = mistake
    run = run_tests(changed)

    # A mistake that doesn't compile, or a test that times out, shows nothing about the figures.
    caught = run.returncode != 0 and "| expect " in run.stdout + run.stderr
    print("caught" if caught else "MISSED", name, flush=True)
    return caught


if run_tests({}).returncode != 0:
    sys.exit("The tests fail with nothing planted.")

with ThreadPoolExecutor(3) as pool:
    verdicts = list(pool.map(is_caught, mistakes()))

print(f"{sum(verdicts)} of {len(verdicts)} were caught.")
sys.exit(0 if verdicts and all(verdicts) else 1)
