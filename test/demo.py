"""Runs a command against a made-up home with one flickering lamp, as README.md shows.

    python3 test/demo.py out/flicker [OPTIONS]
"""
import subprocess
import sys

import hubs

if len(sys.argv) < 2:
    sys.exit(__doc__)

home = hubs.Home(3)
home.automation("Save energy", "lamp1", "on", "all", "off")
home.keep_lit("lamp1")
home.flips["light.lamp1"] = 3

server = hubs.start(port=0)
server.home = home
sys.exit(subprocess.run(sys.argv[1:], env=hubs.environment(server)).returncode)
