#!/usr/bin/env python3
# Runs the built program, $PROGRAM, over a real socket, against one server on $PORT that stands in
# for both services. It tries a small home, a very large one and a hopelessly tangled one.
import datetime
import http.server
import json
import os
import subprocess
import threading
import time
import urllib.parse

UTC = datetime.timezone.utc
an_hour_ago = datetime.datetime.now(UTC).replace(microsecond=0) - datetime.timedelta(hours=1)


class Home:
    """Lamps that both services have, and in each a group of all but the first `ungrouped`."""

    def __init__(self, lamps, ungrouped=0):
        self.lamps = range(lamps)
        self.grouped = self.lamps[ungrouped:]
        self.automations = []
        self.scripts = {}
        self.rules = []
        self.flips = {}  # by entity
        self.item_flips = {}
        self.is_linked = True
        self.lamp_name = "Lamp {}"

    def automation(self, name, watched, state, target, order):
        self.automations.append({
            "alias": name,
            "triggers": [{"trigger": "state", "entity_id": f"light.{watched}", "to": state}],
            "actions": [{"action": f"light.turn_{order}", "target": {"entity_id": f"light.{target}"}}],
        })

    def routine(self, name, watched, state, steps):
        self.automation(name, watched, state, watched, state)
        self.automations[-1]["actions"] = steps

    def timer(self, name, minute, seconds, target, order):
        self.automations.append({
            "alias": name,
            "triggers": [{"trigger": "time", "at": f"{minute // 60:02}:{minute % 60:02}"}],
            "actions": [{"delay": seconds},
                        {"action": f"light.turn_{order}", "target": {"entity_id": f"light.{target}"}}],
        })

    def rule(self, name, watched, state, target, order):
        self.rules.append({
            "uid": f"rule{len(self.rules)}",
            "name": name,
            "triggers": [{"type": "core.ItemStateChangeTrigger",
                          "configuration": {"itemName": watched, "state": state.upper()}}],
            "actions": [{"type": "core.ItemCommandAction",
                         "configuration": {"itemName": target, "command": order.upper()}}],
        })

    def states(self):
        lamps = [entity(f"light.lamp{n}", friendly_name=self.lamp_name.format(n)) for n in self.lamps]
        group = entity("light.all", friendly_name="All", entity_id=[f"light.lamp{n}" for n in self.grouped])
        automations = [entity(f"automation.a{n}", friendly_name=each["alias"], id=str(n))
                       for n, each in enumerate(self.automations)]
        return lamps + [group] + automations

    def history(self, entity_id):
        count = self.flips.get(entity_id, 0)
        gap = datetime.timedelta(seconds=min(1, 3000 / (count + 1)))
        return [[{"state": "on" if n % 2 else "off", "last_changed": (an_hour_ago + gap * n).isoformat()}
                 for n in range(count + 1)]]

    def item_history(self, item):
        count = self.item_flips.get(item, -1)
        start, gap = an_hour_ago.timestamp() * 1000, min(1000, 3_000_000 // (count + 2))
        return {"data": [{"time": int(start + gap * n), "state": "ON" if n % 2 else "OFF"} for n in range(count + 1)]}

    def answer(self, path, query):
        match path:
            case ["api", "config"]:
                return {"time_zone": "Europe/Berlin"}
            case ["api", "states"]:
                return self.states()
            case ["api", "config", "automation", "config", n]:
                return self.automations[int(n)]
            case ["api", "config", "script", "config", name]:
                return {"sequence": self.scripts[name]}
            case ["api", "history", "period", _]:
                return self.history(query["filter_entity_id"][0])
            case ["rest"]:
                return {"timezone": "Europe/Berlin"}
            case ["rest", "things"]:
                return [{"properties": {"macAddress": address(n)} if self.is_linked else {},
                         "channels": [{"uid": f"bulb:{n}", "linkedItems": [f"lamp{n}"]}]}
                        for n in self.lamps]
            case ["rest", "items"]:
                return [{"name": "all", "type": "Group"}] + [
                    {"name": f"lamp{n}", "label": f"Bulb {n}", "type": "Switch",
                     "groupNames": ["all"] if n in self.grouped else []}
                    for n in self.lamps]
            case ["rest", "rules"]:
                return self.rules
            case ["rest", "persistence", "items", item]:
                return self.item_history(item)


def entity(key, **attributes):
    return {"entity_id": key, "state": "on", "attributes": attributes}


def address(lamp):
    return f"001788{lamp:06x}"


class Services(http.server.BaseHTTPRequestHandler):
    def do_GET(self):
        url = urllib.parse.urlsplit(self.path)
        self.reply(self.server.home.answer(url.path.strip("/").split("/"), urllib.parse.parse_qs(url.query)))

    def do_POST(self):
        request = json.loads(self.rfile.read(int(self.headers["Content-Length"])))
        self.reply([{"entity_id": key, "connections": [["mac", address(int(key.removeprefix("light.lamp")))]]}
                    if key != "light.all" else {"entity_id": key}
                    for key in request["variables"]["entities"]])

    def reply(self, value):
        body = json.dumps(value).encode()
        self.send_response(200)
        self.send_header("Content-Length", str(len(body)))
        self.end_headers()
        self.wfile.write(body)

    def log_message(self, *_):
        pass


server = http.server.ThreadingHTTPServer(("127.0.0.1", int(os.environ["PORT"])), Services)
threading.Thread(target=server.serve_forever, daemon=True).start()


def check(title, home, exit_code, *expected, seconds=None, device=None, stdout=subprocess.PIPE):
    server.home = home
    url = f"http://127.0.0.1:{server.server_port}"
    settings = {"HOME_ASSISTANT_URL": url, "HOME_ASSISTANT_TOKEN": "placeholder",
                "OPENHAB_URL": url, "OPENHAB_TOKEN": "placeholder"}
    started = time.monotonic()
    command = [os.environ["PROGRAM"]] + (["--device", device] if device else [])
    run = subprocess.run(command, env={**os.environ, **settings}, stdout=stdout, stderr=subprocess.PIPE, text=True)
    print(f"== {title}, in {time.monotonic() - started:.1f} s\n{(run.stdout or '')[:1500]}{run.stderr[:1500]}")
    assert seconds is None or time.monotonic() - started < seconds
    assert run.returncode == exit_code, run.returncode
    for text in expected:
        assert text in (run.stderr if exit_code >= 2 else run.stdout), text
    return run.stdout


home = Home(3)
home.automation("Save energy", "lamp1", "on", "all", "off")
check("half a loop", home, 0, "Found no loops or conflicts.")

home.rule("Keep lit", "lamp1", "off", "lamp1", "on")
home.flips["light.lamp1"] = 3
check("a small home", home, 1, "1. Observed loop across both services", 'disable the openHAB rule "Keep lit"')

with open("/dev/full", "w") as full_disk:
    check("a report to a full disk", home, 3, "can't print the report", stdout=full_disk)

# Each lamp follows the one before it, and the first has flickered 400,000 times.
home = Home(2000)
for n in range(1, 1000):
    home.automation(f"Follow {n}", f"lamp{n}", "on", f"lamp{n + 1}", "on")
    home.rule(f"Follow {n}", f"lamp{n}", "off", f"lamp{n + 1}", "off")
home.automation("Save energy", "lamp0", "on", "lamp0", "off")
home.rule("Keep lit", "lamp0", "off", "lamp0", "on")
home.flips["light.lamp0"] = 400_000
check("a large home", home, 1, "They share 2,000 devices.", "Found 1 loop and 0 conflicts.", "1. Observed loop")
check("its flickering lamp", home, 1, 'Found 1 loop and 0 conflicts for "Lamp 0".', "1. Observed loop", device="Bulb 0")
check("a lamp that a thousand others follow", home, 0,
      'Found no loops or conflicts for "Lamp 1".\n1 other problem', device="lamp1")

# Now the rule that turns it on can't loop without the one that switches it back.
home.rules.pop()
home.rule("Dim", "lamp0", "on", "lamp0", "on")
check("a large home whose loop needs a helper", home, 1, "Found 1 loop and 0 conflicts.",
      "1. Observed loop across both services")

home = Home(200)
home.automation("Save energy", "all", "on", "all", "off")
home.rule("Dim", "all", "on", "all", "on")
check("a helper for a whole group", home, 1, "Found 1 loop and 0 conflicts.", "1. Possible loop across both services")

home = Home(40)
home.automation("Save energy", "all", "on", "all", "off")
home.rule("Keep lit", "all", "off", "all", "on")
check("a loop through a group", home, 1, "1. Possible loop across both services")

for n in range(5):
    home.automation(f"Save more {n}", "all", "on", "all", "off")
    home.rule(f"Keep brighter {n}", "all", "off", "all", "on")
check("a tangled home", home, 1, "too tangled")
check("a lamp in a tangled home", home, 1, ' for "Lamp 39".', "too tangled", device="Lamp 39")

for lights in [80, 150]:
    home = Home(lights + 1, ungrouped=1)
    home.automation("All on", "all", "on", "all", "on")
    home.automation("All off", "all", "off", "all", "off")
    home.automation("Save", "lamp0", "on", "lamp0", "off")
    home.rule("Keep lit", "lamp0", "off", "lamp0", "on")
    report = check(f"a plain loop beside {lights} lights that are kept in step", home, 1,
                   "Found 1 loop and 0 conflicts.", "1. Possible loop across both services",
                   'rule "Save" turns', 'rule "Keep lit" turns')
    [tangle] = [line for line in report.splitlines() if "too tangled" in line]
    assert '"All on"' in tangle and '"All off"' in tangle, tangle
    assert '"Save"' not in tangle and '"Keep lit"' not in tangle, tangle

# The lamps copy each other in pairs. Only the first pair has changed, 400,000 times.
home = Home(1000)
for n in range(0, 1000, 2):
    for state in ["on", "off"]:
        home.automation(f"Copy {n} {state}", f"lamp{n}", state, f"lamp{n + 1}", state)
        home.rule(f"Copy back {n} {state}", f"lamp{n + 1}", state, f"lamp{n}", state)
home.flips = {"light.lamp0": 200_000, "light.lamp1": 200_000}
report = check("a large home with one chase", home, 1, "Found 1 loop and 0 conflicts.", "chase each other")
assert "couldn't be checked" not in report

# A rule for every other minute switches 200 lamps, and only the last one's order meets another's.
home = Home(200)
for n in range(720):
    home.timer(f"Timer {n}", n * 2, 180 if n == 719 else 60, "all", "off" if n % 2 else "on")
report = check("a whole day of timers", home, 1, "Found 0 loops and 1 conflict.", "23:58", "00:00")
assert "couldn't be checked" not in report


def turn(lamp, order):
    return {"action": f"light.turn_{order}", "entity_id": f"light.lamp{lamp}"}


def toggle(lamp):
    return {"action": "light.toggle", "entity_id": f"light.lamp{lamp}"}


def branch(lamps, then, otherwise=()):
    conditions = [{"condition": "state", "entity_id": f"light.lamp{n}", "state": "on"} for n in lamps]
    return {"if": conditions, "then": then, "else": list(otherwise)}


def saving(steps):
    """A home in which the steps run when the first lamp turns on, and openHAB keeps that lit."""
    home = Home(100)
    home.routine("Save", "lamp0", "on", steps)
    home.rule("Keep lit", "lamp0", "off", "lamp0", "on")
    return home


one_loop = ["Found 1 loop and 0 conflicts.", "1. Possible loop across both services"]
for title, steps in [
    ("30 ifs", [branch([n], [turn(n + 30, "on")]) for n in range(1, 31)]),
    ("30 ifs with two conditions and an else",
     [branch([n, n + 60], [turn(n + 30, "on")], [turn(n + 30, "off")]) for n in range(1, 31)]),
    ("30 ifs that may stop", [branch([n], [{"stop": "done"}]) for n in range(1, 31)]),
    ("30 ifs that each turn the lamp off", [branch([n], [turn(0, "off")]) for n in range(1, 31)]),
    ("256 ways", [branch([n], [{"delay": 10 * 2 ** n}]) for n in range(1, 9)]),
    ("256 ways at one delay", [branch([n, n + 60], [{"stop": "done"}]) for n in range(1, 9)]),
]:
    report = check(title, saving(steps + [turn(0, "off")]), 1, *one_loop, seconds=10)
    assert "couldn't be checked" not in report

steps = [branch([n], [turn(0, "on")], [turn(0, "off")]) for n in range(1, 31)]
report = check("30 ifs that each switch the lamp, and then a rest", saving(steps + [{"delay": 300}]), 1,
               "Found 0 loops and 1 conflict.", seconds=10)
assert "couldn't be checked" not in report

too_many = 'In the Home Assistant rule "Save": some of the ways through it, of which there are too many'
steps = [branch([n], [{"delay": 1}]) for n in range(1, 31)]
check("30 ifs that each wait", saving([turn(0, "off")] + steps), 1, *one_loop, too_many)

home = saving([turn(0, "off"), {"action": "script.s0"}])
home.scripts = {f"s{n}": [{"action": f"script.s{n + 1}"}] * 2 for n in range(40)} | {"s40": [{"action": "notify.phone"}]}
check("40 scripts that each call the next twice", home, 1, *one_loop, too_many)

# A thousand automations each start a script of their own, which calls one that they all share.
home = Home(2000)
home.scripts["shared"] = [branch([1], [{"action": "notify.phone"}])]
for n in range(2, 1002):
    home.scripts[f"s{n}"] = [{"action": "script.shared"}, branch([1], [turn(n + 1, "on")], [turn(n + 1, "off")])]
    home.routine(f"Follow {n}", f"lamp{n}", "on", [{"action": "script.turn_on", "entity_id": f"script.s{n}"}])
check("a large home of scripts", home, 0, "Found no loops or conflicts.\n")

home = Home(2000)
home.lamp_name = "Lamp"
check("a name that 2,000 lamps have", home, 2, *(f'"light.lamp{n}"' for n in home.lamps), device="Lamp")

# A thousand loops each set off the first of a thousand lamps, which toggle each other in a row.
home = Home(2000)
for n in range(1000):
    home.automation(f"Save {n}", f"lamp{n}", "on", f"lamp{n}", "off")
    home.rule(f"Keep lit {n}", f"lamp{n}", "off", f"lamp{n}", "on")
    home.routine(f"Tell {n}", f"lamp{n}", "on", [toggle(1000)])
for n in range(1000, 1999):
    home.routine(f"Pass on {n}", f"lamp{n}", "on", [toggle(n + 1)])
check("a lamp that flickers with a thousand loops", home, 1, 'Found 1,000 loops and 0 conflicts',
      '"Lamp 1999" isn\'t part of this loop', device="Lamp 1999", seconds=60)

home = Home(2000)
home.is_linked = False
home.rule("Save", "all", "on", "lamp0", "off")
check("a lamp that could be any of 2,000", home, 0, '"Bulb 4" and 1995 others', device="Lamp 7")

home = Home(41, ungrouped=1)
home.routine("Button", "lamp0", "on", [{"action": "light.toggle", "entity_id": "light.all"}])
home.routine("Pulse", "all", ["on", "off"], [turn(0, "on"), turn(0, "off")])
check("a button that toggles a whole group", home, 1, "Found 1 loop and ")

# Home Assistant saw one of the lamp's changes, and openHAB saw 400,000.
home = saving([turn(0, "off")])
home.flips["light.lamp0"] = 1
home.item_flips["lamp0"] = 400_000
check("a long history that only openHAB has in full", home, 1, "1. Observed loop")

home = Home(40)
for name, state, order, sun in [("Night", "off", "on", "below"), ("Day", "on", "off", "above")]:
    home.automation(name, "all", state, "all", order)
    home.automations[-1]["conditions"] = {"condition": "state", "entity_id": "sun.sun", "state": f"{sun}_horizon"}
check("a group's night and day", home, 0, "Found no loops or conflicts in what could be checked.")
