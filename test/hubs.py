"""One server on the loopback address that stands in for both services, and homes for it to serve."""
import datetime
import http.server
import json
import os
import threading
import urllib.parse

UTC = datetime.timezone.utc
an_hour_ago = datetime.datetime.now(UTC).replace(microsecond=0) - datetime.timedelta(hours=1)


class Home:
    """Lamps that both services have, and in each a group of all but the first `ungrouped`."""

    def __init__(self, lamps, ungrouped=0):
        self.lamps = range(lamps)
        self.grouped = self.lamps[ungrouped:]
        self.automations = []
        self.scripts = {}
        self.rules = []
        self.flips = {}  # by entity
        self.item_flips = {}
        self.is_linked = True
        self.lamp_name = "Lamp {}"

    def automation(self, name, watched, state, target, order):
        self.automations.append({
            "alias": name,
            "triggers": [{"trigger": "state", "entity_id": f"light.{watched}", "to": state}],
            "actions": [{"action": f"light.turn_{order}", "target": {"entity_id": f"light.{target}"}}],
        })

    def routine(self, name, watched, state, steps):
        self.automation(name, watched, state, watched, state)
        self.automations[-1]["actions"] = steps

    def timer(self, name, minute, seconds, target, order):
        self.automations.append({
            "alias": name,
            "triggers": [{"trigger": "time", "at": f"{minute // 60:02}:{minute % 60:02}"}],
            "actions": [{"delay": seconds},
                        {"action": f"light.turn_{order}", "target": {"entity_id": f"light.{target}"}}],
        })

    def rule(self, name, watched, state, target, order):
        self.rules.append({
            "uid": f"rule{len(self.rules)}",
            "name": name,
            "triggers": [{"type": "core.ItemStateChangeTrigger",
                          "configuration": {"itemName": watched, "state": state.upper()}}],
            "actions": [{"type": "core.ItemCommandAction",
                         "configuration": {"itemName": target, "command": order.upper()}}],
        })

    def keep_lit(self, lamp):
        self.rule("Keep lit", lamp, "off", lamp, "on")

    def states(self):
        lamps = [entity(f"light.lamp{n}", friendly_name=self.lamp_name.format(n)) for n in self.lamps]
        group = entity("light.all", friendly_name="All", entity_id=[f"light.lamp{n}" for n in self.grouped])
        automations = [entity(f"automation.a{n}", friendly_name=each["alias"], id=str(n))
                       for n, each in enumerate(self.automations)]
        return lamps + [group] + automations

    def history(self, entity_id):
        count = self.flips.get(entity_id, 0)
        gap = datetime.timedelta(seconds=min(1, 3000 / (count + 1)))
        return [[{"state": "on" if n % 2 else "off", "last_changed": (an_hour_ago + gap * n).isoformat()}
                 for n in range(count + 1)]]

    def item_history(self, item):
        count = self.item_flips.get(item, -1)
        start, gap = an_hour_ago.timestamp() * 1000, min(1000, 3_000_000 // (count + 2))
        return {"data": [{"time": int(start + gap * n), "state": "ON" if n % 2 else "OFF"} for n in range(count + 1)]}

    def answer(self, path, query):
        match path:
            case ["api", "config"]:
                return {"time_zone": "Europe/Berlin"}
            case ["api", "states"]:
                return self.states()
            case ["api", "config", "automation", "config", n]:
                return self.automations[int(n)]
            case ["api", "config", "script", "config", name]:
                return {"sequence": self.scripts[name]}
            case ["api", "history", "period", _]:
                return self.history(query["filter_entity_id"][0])
            case ["rest"]:
                return {"timezone": "Europe/Berlin"}
            case ["rest", "things"]:
                return [{"properties": {"macAddress": address(n)} if self.is_linked else {},
                         "channels": [{"uid": f"bulb:{n}", "linkedItems": [f"lamp{n}"]}]}
                        for n in self.lamps]
            case ["rest", "items"]:
                return [{"name": "all", "type": "Group"}] + [
                    {"name": f"lamp{n}", "label": f"Bulb {n}", "type": "Switch",
                     "groupNames": ["all"] if n in self.grouped else []}
                    for n in self.lamps]
            case ["rest", "rules"]:
                return self.rules
            case ["rest", "persistence", "items", item]:
                return self.item_history(item)


def entity(key, **attributes):
    return {"entity_id": key, "state": "on", "attributes": attributes}


def address(lamp):
    return f"001788{lamp:06x}"


class Services(http.server.BaseHTTPRequestHandler):
    def do_GET(self):
        url = urllib.parse.urlsplit(self.path)
        self.reply(self.server.home.answer(url.path.strip("/").split("/"), urllib.parse.parse_qs(url.query)))

    def do_POST(self):
        request = json.loads(self.rfile.read(int(self.headers["Content-Length"])))
        self.reply([{"entity_id": key, "connections": [["mac", address(int(key.removeprefix("light.lamp")))]]}
                    if key != "light.all" else {"entity_id": key}
                    for key in request["variables"]["entities"]])

    def reply(self, value):
        body = json.dumps(value).encode()
        self.send_response(200)
        self.send_header("Content-Length", str(len(body)))
        self.end_headers()
        self.wfile.write(body)

    def log_message(self, *_):
        pass


def start(port):
    """Serves whichever home is put in the server's `home`, until the script ends."""
    server = http.server.ThreadingHTTPServer(("127.0.0.1", port), Services)
    threading.Thread(target=server.serve_forever, daemon=True).start()
    return server


def environment(server):
    """This script's variables, and the settings that point the program at the server."""
    url = f"http://127.0.0.1:{server.server_port}"
    return {**os.environ, "HOME_ASSISTANT_URL": url, "HOME_ASSISTANT_TOKEN": "placeholder",
            "OPENHAB_URL": url, "OPENHAB_TOKEN": "placeholder"}
