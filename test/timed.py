"""Runs the built program, $PROGRAM, and measures it. The scripts share this."""
import json
import os
import subprocess


def timed_plan(given):
    """Returns the plan and its seconds of processor time, which a busy machine hardly changes."""
    source, before = json.dumps(given).encode(), os.times()
    output = subprocess.check_output([os.environ["PROGRAM"], "--json"], input=source)
    after = os.times()
    return json.loads(output), after.children_user - before.children_user
