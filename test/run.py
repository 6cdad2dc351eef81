#!/usr/bin/env python3
# Runs the built program, $PROGRAM, over a real socket, against the fake services of hubs.py on
# $PORT. It's for what the simulated tests can't show: README.md's examples, a full disk, and how
# the program copes with thousands of devices, long histories, tangled rules and the most branches
# that it follows.
import os
import pathlib
import re
import shlex
import subprocess
import sys
import textwrap
import time

import hubs
from hubs import Home

server = hubs.start(int(os.environ["PORT"]))


def check(title, home, exit_code, *expected, seconds=None, device=None, stdout=subprocess.PIPE):
    server.home = home
    started = time.monotonic()
    command = [os.environ["PROGRAM"]] + (["--device", device] if device else [])
    run = subprocess.run(command, env=hubs.environment(server), stdout=stdout, stderr=subprocess.PIPE, text=True)
    print(f"== {title}, in {time.monotonic() - started:.1f} s\n{(run.stdout or '')[:1500]}{run.stderr[:1500]}")
    assert seconds is None or time.monotonic() - started < seconds
    assert run.returncode == exit_code, run.returncode
    for text in expected:
        assert text in (run.stderr if exit_code >= 2 else run.stdout), text
    return run.stdout


# ## README.md's examples

def without_times(report):
    return re.sub(r"\d{4}-\d\d-\d\d \(\w+\)|\d\d:\d\d:\d\d", "", report).strip()


# Each is a command, a sentence that ends with its exit code, and what it prints.
project = pathlib.Path(__file__).resolve().parent.parent
examples = re.findall(r"    python3 (test/demo.py) out/flicker(.*)\n\n.*exits with (\d):\n\n((?:    .*\n|\n)+)",
                      (project / "README.md").read_text())
assert len(examples) == 2, examples
for demo, options, exit_code, shown in examples:
    run = subprocess.run([sys.executable, project / demo, os.environ["PROGRAM"], *shlex.split(options)],
                         capture_output=True, text=True)
    assert run.returncode == int(exit_code), run
    assert without_times(run.stdout) == without_times(textwrap.dedent(shown)), run.stdout

# ## A small home

home = Home(3)
home.automation("Save energy", "lamp1", "on", "all", "off")
check("half a loop", home, 0, "Found no loops or conflicts.")

home.keep_lit("lamp1")
home.flips["light.lamp1"] = 3
check("a small home", home, 1, "1. Observed loop across both services", 'disable the openHAB rule "Keep lit"')

with open("/dev/full", "w") as full_disk:
    check("a report to a full disk", home, 3, "can't print the report", stdout=full_disk)

# ## Large homes, groups and tangles

# Each lamp follows the one before it, and the first has flickered 400,000 times.
home = Home(2000)
for n in range(1, 1000):
    home.automation(f"Follow {n}", f"lamp{n}", "on", f"lamp{n + 1}", "on")
    home.rule(f"Follow {n}", f"lamp{n}", "off", f"lamp{n + 1}", "off")
home.automation("Save energy", "lamp0", "on", "lamp0", "off")
home.keep_lit("lamp0")
home.flips["light.lamp0"] = 400_000
check("a large home", home, 1, "They share 2,000 devices.", "Found 1 loop and 0 conflicts.", "1. Observed loop")
check("its flickering lamp", home, 1, 'Found 1 loop and 0 conflicts for "Lamp 0".', "1. Observed loop", device="Bulb 0")
check("a lamp that a thousand others follow", home, 0,
      'Found no loops or conflicts for "Lamp 1".\n1 other problem', device="lamp1")

# Now the rule that turns it on can't loop without the one that switches it back.
home.rules.pop()
home.rule("Dim", "lamp0", "on", "lamp0", "on")
check("a large home whose loop needs a helper", home, 1, "Found 1 loop and 0 conflicts.",
      "1. Observed loop across both services")

home = Home(200)
home.automation("Save energy", "all", "on", "all", "off")
home.rule("Dim", "all", "on", "all", "on")
check("a helper for a whole group", home, 1, "Found 1 loop and 0 conflicts.", "1. Possible loop across both services")

home = Home(40)
home.automation("Save energy", "all", "on", "all", "off")
home.keep_lit("all")
check("a loop through a group", home, 1, "1. Possible loop across both services")

for n in range(5):
    home.automation(f"Save more {n}", "all", "on", "all", "off")
    home.rule(f"Keep brighter {n}", "all", "off", "all", "on")
check("a tangled home", home, 1, "too tangled")
check("a lamp in a tangled home", home, 1, ' for "Lamp 39".', "too tangled", device="Lamp 39")

for lights in [80, 150]:
    home = Home(lights + 1, ungrouped=1)
    home.automation("All on", "all", "on", "all", "on")
    home.automation("All off", "all", "off", "all", "off")
    home.automation("Save", "lamp0", "on", "lamp0", "off")
    home.keep_lit("lamp0")
    report = check(f"a plain loop beside {lights} lights that are kept in step", home, 1,
                   "Found 1 loop and 0 conflicts.", "1. Possible loop across both services",
                   'rule "Save" turns', 'rule "Keep lit" turns')
    [tangle] = [line for line in report.splitlines() if "too tangled" in line]
    assert '"All on"' in tangle and '"All off"' in tangle, tangle
    assert '"Save"' not in tangle and '"Keep lit"' not in tangle, tangle

# The lamps copy each other in pairs. Only the first pair has changed, 400,000 times.
home = Home(1000)
for n in range(0, 1000, 2):
    for state in ["on", "off"]:
        home.automation(f"Copy {n} {state}", f"lamp{n}", state, f"lamp{n + 1}", state)
        home.rule(f"Copy back {n} {state}", f"lamp{n + 1}", state, f"lamp{n}", state)
home.flips = {"light.lamp0": 200_000, "light.lamp1": 200_000}
report = check("a large home with one chase", home, 1, "Found 1 loop and 0 conflicts.", "chase each other")
assert "couldn't be checked" not in report

# A rule for every other minute switches 200 lamps, and only the last one's order meets another's.
home = Home(200)
for n in range(720):
    home.timer(f"Timer {n}", n * 2, 180 if n == 719 else 60, "all", "off" if n % 2 else "on")
report = check("a whole day of timers", home, 1, "Found 0 loops and 1 conflict.", "23:58", "00:00")
assert "couldn't be checked" not in report


# ## Branches and scripts

def turn(lamp, order):
    return {"action": f"light.turn_{order}", "entity_id": f"light.lamp{lamp}"}


def toggle(lamp):
    return {"action": "light.toggle", "entity_id": f"light.lamp{lamp}"}


def branch(lamps, then, otherwise=()):
    conditions = [{"condition": "state", "entity_id": f"light.lamp{n}", "state": "on"} for n in lamps]
    return {"if": conditions, "then": then, "else": list(otherwise)}


def saving(steps):
    """A home in which the steps run when the first lamp turns on, and openHAB keeps that lit."""
    home = Home(100)
    home.routine("Save", "lamp0", "on", steps)
    home.keep_lit("lamp0")
    return home


one_loop = ["Found 1 loop and 0 conflicts.", "1. Possible loop across both services"]
for title, steps in [
    ("30 ifs", [branch([n], [turn(n + 30, "on")]) for n in range(1, 31)]),
    ("30 ifs with two conditions and an else",
     [branch([n, n + 60], [turn(n + 30, "on")], [turn(n + 30, "off")]) for n in range(1, 31)]),
    ("30 ifs that may stop", [branch([n], [{"stop": "done"}]) for n in range(1, 31)]),
    ("30 ifs that each turn the lamp off", [branch([n], [turn(0, "off")]) for n in range(1, 31)]),
    ("256 ways", [branch([n], [{"delay": 10 * 2 ** n}]) for n in range(1, 9)]),
    ("256 ways at one delay", [branch([n, n + 60], [{"stop": "done"}]) for n in range(1, 9)]),
]:
    report = check(title, saving(steps + [turn(0, "off")]), 1, *one_loop, seconds=10)
    assert "couldn't be checked" not in report

steps = [branch([n], [turn(0, "on")], [turn(0, "off")]) for n in range(1, 31)]
report = check("30 ifs that each switch the lamp, and then a rest", saving(steps + [{"delay": 300}]), 1,
               "Found 0 loops and 1 conflict.", seconds=10)
assert "couldn't be checked" not in report

too_many = 'In the Home Assistant rule "Save": some of the ways through it, of which there are too many'
steps = [branch([n], [{"delay": 1}]) for n in range(1, 31)]
check("30 ifs that each wait", saving([turn(0, "off")] + steps), 1, *one_loop, too_many)

home = saving([turn(0, "off"), {"action": "script.s0"}])
home.scripts = {f"s{n}": [{"action": f"script.s{n + 1}"}] * 2 for n in range(40)} | {"s40": [{"action": "notify.phone"}]}
check("40 scripts that each call the next twice", home, 1, *one_loop, too_many)

# A thousand automations each start a script of their own, which calls one that they all share.
home = Home(2000)
home.scripts["shared"] = [branch([1], [{"action": "notify.phone"}])]
for n in range(2, 1002):
    home.scripts[f"s{n}"] = [{"action": "script.shared"}, branch([1], [turn(n + 1, "on")], [turn(n + 1, "off")])]
    home.routine(f"Follow {n}", f"lamp{n}", "on", [{"action": "script.turn_on", "entity_id": f"script.s{n}"}])
check("a large home of scripts", home, 0, "Found no loops or conflicts.\n")

# ## One device among thousands

home = Home(2000)
home.lamp_name = "Lamp"
check("a name that 2,000 lamps have", home, 2, *(f'"light.lamp{n}"' for n in home.lamps), device="Lamp")

# A thousand loops each set off the first of a thousand lamps, which toggle each other in a row.
home = Home(2000)
for n in range(1000):
    home.automation(f"Save {n}", f"lamp{n}", "on", f"lamp{n}", "off")
    home.rule(f"Keep lit {n}", f"lamp{n}", "off", f"lamp{n}", "on")
    home.routine(f"Tell {n}", f"lamp{n}", "on", [toggle(1000)])
for n in range(1000, 1999):
    home.routine(f"Pass on {n}", f"lamp{n}", "on", [toggle(n + 1)])
check("a lamp that flickers with a thousand loops", home, 1, 'Found 1,000 loops and 0 conflicts',
      '"Lamp 1999" isn\'t part of this loop', device="Lamp 1999", seconds=60)

home = Home(2000)
home.is_linked = False
home.rule("Save", "all", "on", "lamp0", "off")
check("a lamp that could be any of 2,000", home, 0, '"Bulb 4" and 1995 others', device="Lamp 7")

# ## Toggles, openHAB's history and the sun, at full size

home = Home(41, ungrouped=1)
home.routine("Button", "lamp0", "on", [{"action": "light.toggle", "entity_id": "light.all"}])
home.routine("Pulse", "all", ["on", "off"], [turn(0, "on"), turn(0, "off")])
check("a button that toggles a whole group", home, 1, "Found 1 loop and ")

# Home Assistant saw one of the lamp's changes, and openHAB saw 400,000.
home = saving([turn(0, "off")])
home.flips["light.lamp0"] = 1
home.item_flips["lamp0"] = 400_000
check("a long history that only openHAB has in full", home, 1, "1. Observed loop")

home = Home(40)
for name, state, order, sun in [("Night", "off", "on", "below"), ("Day", "on", "off", "above")]:
    home.automation(name, "all", state, "all", order)
    home.automations[-1]["conditions"] = {"condition": "state", "entity_id": "sun.sun", "state": f"{sun}_horizon"}
check("a group's night and day", home, 0, "Found no loops or conflicts in what could be checked.")
