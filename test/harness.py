# What the scripts share: the example trip, the built program, and a loop over seeds.
import json
import os
import random
import subprocess
import sys
from collections import Counter
from pathlib import Path


def example():
    return json.loads((Path(__file__).parent / "../examples/high-route.json").read_text())


def run_program(trip, margin=0, timeout=None):
    Path("trip.json").write_text(json.dumps(trip))
    command = [os.environ["PROGRAM"], "trip.json", *(["--colder", str(margin)] if margin else [])]
    run = subprocess.run(command, capture_output=True, encoding="utf-8", timeout=timeout)
    assert run.stderr == "", run.stderr
    return run


def count_argument(default):
    """Lets a script that's run by hand be given more or less to do."""
    return int(sys.argv[1]) if len(sys.argv) > 1 else default


def check_drawn(draw, check, seeds):
    """Runs `check(draw(rng), rng)` for each seed, and exits if any fails. Adds up their counts."""
    seen, failures = Counter(), []
    for seed in seeds:
        rng = random.Random(seed)
        try:
            seen.update(check(draw(rng), rng))
        except AssertionError as error:
            failures.append(f"{draw.__name__}, seed {seed}: {error}")
    if failures:
        sys.exit("\n".join(failures))
    return seen
