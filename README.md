# Why the Lights Keep Flickering

`flicker` reads a home's automation rules from Home Assistant and openHAB, and links the devices that
the two share. It finds loops and conflicts, checks whether the recent history shows them happening,
and suggests a rule to disable for each.

## Running it
Build it with `stet release -o out/flicker`, and keep the files in out/ together. Each token has to
be an administrator's. A token is only sent over https, or to this machine, so reach a plain http hub
through a tunnel.

    export HOME_ASSISTANT_URL=https://home.example HOME_ASSISTANT_TOKEN=...
    export OPENHAB_URL=https://hub.example OPENHAB_TOKEN=...
    out/flicker --hours 48

`--hours` is how much history to check, and is 24 by default. A report looks like this:

    Home Assistant has 3 on/off devices and 1 enabled rule. openHAB has 3 on/off devices and 1 enabled rule. They share 3 devices.
    Found 1 loop and 0 conflicts.

    1. Observed loop across both services
      When "Lamp 1" turns on, the Home Assistant rule "Save energy" turns "Lamp 1" off through "All".
      When "Lamp 1" turns off, the openHAB rule "Keep lit" turns "Lamp 1" on.
      That starts the same chain again.
      "Lamp 1" is "Bulb 1" in openHAB, since both have the address 001788000001.
      The history shows every step, starting on 2027-01-08 (CET):
        21:38:13 "Lamp 1" turns on
        21:38:14 "Lamp 1" turns off
        21:38:15 "Lamp 1" turns on
      Suggestion: disable the openHAB rule "Keep lit" ("rule0").

A loop's steps include those that only switch a device back, or make a condition true again.
A problem that the history doesn't show is called possible. The exit code is 0 if no problems were
found, 1 if some were, 2 for a bad option or setting, and 3 if there's no report because a service
couldn't be read or the output was lost.

## What it understands
It follows devices that are on or off: lights, switches, fans and two-state sensors.
- **Triggers:** a device or a group changing, perhaps for some time, and a time of day.
- **Conditions:** a device being on or off, hours of the day and days of the week. Hours and days may
  be joined by `and`, `or` and `not`.
- **Actions:** turning on, turning off and toggling devices, groups and areas, scenes, and delays.

Other parts of a rule, such as scripts, templates, blueprints, branches and the sun, are listed at
the end of the report under "What couldn't be checked". NOTES.md has the finer rules.

A device with no identifier can't be linked, so a problem through it may be missed. When each
service's rules use some device that isn't linked, those with no identifier are listed there too.

Some time limits can't be read: the sun (also as the state of `sun.sun`), a time taken from an entity,
openHAB's ephemeris conditions, and a time that shares an `or` or `not` with another kind of
condition. If one of a conflict's rules has such a limit, and another has any time limit, it's only
reported if the history shows every step. Otherwise it gets one line under "What couldn't be
checked", and doesn't affect the count, the suggestions or the exit code.

## What's proved, and what's only tested
| Proved | Only tested |
|-|-|
| Two devices are linked only if they share an identifier. | Reading the identifiers, and that devices are linked when they should be. |
| A conflict's two opposing rules have time windows that overlap. | Reading the windows, and putting both services' on one clock. |
| Unless it was found in the history, a conflict is never reported if one of its rules has a time limit that couldn't be read and another has any. | Recognizing such limits, finding a conflict in the history, and that the other conflicts are reported. |
| A loop is only found in the history if its cause and every step's change are there, each later than its own cause. | That a loop has all the steps that it needs, turning the services' records into changes, the limits on each step's timing, and printing the result as "Observed". |
| Every request is a GET, apart from the one that has Home Assistant render a template. | That each token goes only to its own service, which is also enforced at run time. |

The search for loops and conflicts is only tested, partly against models that run the rules. One of
them checks that the rules that a loop names can keep going by themselves. The choice of rule to
disable, the list of what couldn't be checked, and the handling of failures are only tested too.

**It hasn't been run against a real Home Assistant or openHAB.** The clients were written without
access to either, and are tested against fakes that share their beliefs about the two APIs.
