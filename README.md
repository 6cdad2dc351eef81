# Why the Lights Keep Flickering

`flicker` reads a home's automation rules from Home Assistant and openHAB, and links the devices that
the two share. It finds loops and conflicts, checks whether the recent history shows them happening,
and suggests a rule to disable for each.

## Running it
Build it with `stet release -o out/flicker`, and keep the files in out/ together. Each token has to
be an administrator's. A token is only sent over https, or to this machine, so reach a plain http hub
through a tunnel.

    export HOME_ASSISTANT_URL=https://home.example HOME_ASSISTANT_TOKEN=...
    export OPENHAB_URL=https://hub.example OPENHAB_TOKEN=...
    out/flicker --hours 48

`--hours` is how much history to check, and is 24 by default. A report looks like this:

    Home Assistant has 3 on/off devices and 1 enabled rule. openHAB has 3 on/off devices and 1 enabled rule. They share 3 devices.
    Found 1 loop and 0 conflicts.

    1. Observed loop across both services
      When "Lamp 1" turns on, the Home Assistant rule "Save energy" turns "Lamp 1" off through "All".
      When "Lamp 1" turns off, the openHAB rule "Keep lit" turns "Lamp 1" on.
      That starts the same chain again.
      "Lamp 1" is "Bulb 1" in openHAB, since both have the address 001788000001.
      The history shows every step, starting on 2027-01-08 (CET):
        21:38:13 "Lamp 1" turns on
        21:38:14 "Lamp 1" turns off
        21:38:15 "Lamp 1" turns on
      Suggestion: disable the openHAB rule "Keep lit" ("rule0").

A loop's steps include those that only switch a device back, or make a condition true again.
A problem that the history doesn't show is called possible. Devices that only copy each other are
never a possible loop, but they're an observed one if the history shows an "on" and an "off" chasing
each other round them.

The exit code is 0 if no problems were found, 1 if some were, 2 for a bad option or setting, and 3 if
there's no report because a service couldn't be read or the output was lost.

### Asking about one device
    out/flicker --device "Lamp 1"

This takes an on/off device's exact name or id in either service, and an id wins over a name. If that
fits no device, or several, there's no report and the exit code is 2. The message lists the ids of
those that fit.

A problem is told if the device's change sets off one of its steps, or a step switches it. A condition
doesn't count. Each is printed as in the full report, apart from its number, and only those that are
told count for the exit code:

    Found 1 loop and 0 conflicts for "Lamp 1".
    2 other problems don't involve it.

"What couldn't be checked" keeps the lines about the device and the rules that use it, and those that
could be hiding one of its problems. So a blueprint, which might switch anything, is listed for every
device. NOTES.md says just which lines stay.

## What it understands
It follows devices that are on or off: lights, switches, fans and two-state sensors.
- **Triggers:** a device or a group changing, perhaps for some time, and a time of day.
- **Conditions:** a device being on or off, hours of the day and days of the week. Hours and days may
  be joined by `and`, `or` and `not`. In Home Assistant, also which trigger fired, except
  inside a script.
- **Actions:** turning on, turning off and toggling devices, groups and areas, scenes, and delays.
- **Branches and scripts,** in Home Assistant: `if`, `choose`, `sequence`, `stop`, a condition as a
  step, and scripts that are called by name or by `script.turn_on`, nested in any way.

An automation is one rule, with all the orders of its branches and scripts. A step's sentence names
the script that holds its order, and gives the conditions on the way to it:

    When "Lamp" turns on, the Home Assistant rule "Save" turns "Lamp" off in the script "All off", if "Plug" is off.

Other parts of a rule, such as templates, blueprints, waits, `repeat`, `parallel`, the sun and
openHAB's scripts, are listed at the end of the report under "What couldn't be checked". So is a
script that's missing or calls itself. NOTES.md has the finer rules.

**The limit on branches** is 256 ways to any one step, for each trigger's id. An `if` adds none for
what follows it unless its sides have different delays or one may stop, but eight that each add a
delay make 256. A rule may also have 10,000 steps and tests in its branches and scripts, where each
counts once for every way to it and every call of its script, and a condition counts for both of its
answers. Past either limit, what was followed is kept, and a line names the rule.

These also get a line under that heading, which doesn't affect the count, the suggestions or the exit
code:
- devices that copy each other, if one of them has no history
- a clash that a delay carries from one rule's window into another's, though the windows don't overlap
- rules that may fight over a brightness
- the time zone that was assumed for openHAB, if it gave none and its rules use the clock
- rules that are too tangled to search in full or have too many ways through them, and devices whose history couldn't be read

A device with no identifier can't be linked, so a problem through it may be missed. When each
service's rules use some device that isn't linked, those with no identifier are listed there too, and
so are any that their identifiers don't tell apart.

Some time limits can't be read:
- the sun, also as the state of `sun.sun`
- the state of a `schedule` entity
- the state of a time-of-day sensor, which is a binary sensor with both `after` and `before`
  attributes. Its state counts as an ordinary condition too.
- a template whose text has `now(`, `today_at(` or `sun.sun`. No other template is taken for a time
  limit, so a rule that one keeps to the night can still be reported as a conflict with a day rule.
- a time taken from an entity, and openHAB's ephemeris conditions
- a time that shares an `or` or `not` with another kind of condition

In a branch, such a limit counts for both sides. If one of a conflict's steps has one, and another
rule's step has any time limit, it's only reported if the history shows every step. So is one between
two branches of a rule that each have a time limit that the other lacks. Otherwise it gets one line
under "What couldn't be checked", and doesn't affect the count, the suggestions or the exit code.

## What's proved, and what's only tested
The proofs are about the rules, identifiers and samples as they were read. Reading them from the two
services is only tested, and so are working out the ways through a rule's branches and scripts,
which is compared with a model that runs them, and finding every problem that there is. The search
is known to miss some intricate loops, which NOTES.md describes.

| Proved | Only tested |
|-|-|
| **Devices.** Two are linked only if they share an identifier. No rule is read as switching a sensor. | That they're linked when they should be, and that a rule's names lead to the right ones. |
| **Windows.** One that's built from hours or days, or is combined, inverted or shifted, has exactly the times that it should. | Turning a condition into those calls, and the shift between the services' clocks. |
| **Conflicts.** Any two of a conflict's rules have windows that overlap. At some time of the week, one cause or two times of day set off both chains with every rule inside its window, and two rules' opposite orders land within 5 seconds. | That the chains' other conditions can hold together. |
| Unless the history shows that very conflict, it's never reported if one of its steps has a time limit that couldn't be read, in its rule or on its way, and another rule's step has any. | Recognizing such limits. |
| **Branches.** A conflict's two sides, and a loop's steps, never need opposite answers to a question that one run asks once. In a conflict, a branch's hours overlap the window of every other step's rule, and the hours of its branches. Wherever this table has a rule inside its window, it's also inside the hours of the branches on its way, when it comes to them. | Branches that exclude each other because of an order between their tests, those that a conflict only relies on to switch a device, and a chase's. |
| **Loops,** apart from chases. A loop's steps include all of its chain's. They switch each device back, restore each condition, of a rule or a branch, that their runs are sure to upset within two laps, and have time to go round twice. | That it names as few rules as will do, and which orders in branches a run is sure to give. |
| Each such loop is checked on every run, by rehearsing just its rules. It's only kept if the rehearsal comes back to an earlier state, with every step making its change on the way. | That a turn of the rehearsal does what a service would, in each automation's and script's mode, and with one answer to each branch's question about what the loop leaves alone. Separate models run the rules to test that, apart from scripts' modes, which have examples. |
| **Chases.** A chase is two chains that come back to their causes and make opposite changes. It's never reported unless the history shows both, each beginning before the other ends. | That its rules could keep it going, which isn't rehearsed, and that the same devices are told once. |
| **History.** A problem is headed "Observed" only if its causes and every step's change are in the history. Each is later than its own cause and within 10 seconds of when it's due, with its rule inside its window, and no change counts twice. No step counts if the samples show that its trigger's state didn't last, or that a condition of its rule or on its way was false when it was reached, allowing 10 seconds either way. Except in a chase, the device that a loop is seen from is switched back before the last step. If a conflict begins at two times of day, they're from the same collision, and not from different ones. | That what's there is found, a moment's place in the week, when the clock reached a time of day, and the list of times that's printed. |
| A device's change is only recorded if one of its samples has that state, and one that's no later has the opposite. | Fetching and keeping the right device's samples, and ignoring repeats and returns from being unavailable. |
| **Suggestions.** Each problem's paragraph has a sentence for every step, and suggests a rule whose order is a link of its chain, and not just a helper. | The sentences' wording, putting the paragraphs into the report, the choice among the links, and that a new search without that rule no longer finds the chain. |
| **All-clear.** The summary is the plain "Found no loops or conflicts." only if the search found none and wasn't cut short, no rule has a part that's marked as unread, and no history failed. The search found no clash that's carried between windows, and every device of a chase that it found has a history. If openHAB's zone is marked as assumed, none of its rules has a window or a time of day. If both services' rules use unlinked devices, each of those has an address or a serial number that differs from the same sort of identifier on each of the other service's. | That whatever can't be read is marked, which is tried by spoiling each value of some sample rules. Also the warnings about brightness and shared names, that a tangle costs no other rules their search, ignoring an identifier's case and punctuation, and the exit code. |
| **One device.** A word fits just the devices that have it as an id, or if none does, as a name. The problems that are chosen to be told are just those of the full report in which the device's change sets off a step or a step switches it. | Which names and ids a device has, and that they all give one report. That each problem is printed as in the full report, the counts and the exit code. |
| A device gets the plain all-clear only if no such problem was reported. No rule that watches, tests or switches it is in a tangle, a doubtful conflict or a carried clash, has a part that's marked as unread, or has times that rest on an assumed zone. No other rule has an unread part that's marked as naming it, or one that's marked as possibly about any device, apart from a condition. Its own history didn't fail, and every device of its chases has one. If it's unlinked and rules use it, its identifiers tell it apart from the other service's unlinked devices that rules use. | Marking which devices an unread part is about, keeping the lines about nearby devices and their histories, and dropping the rest. |
| No report is printed unless the calls that read the two services both succeeded, and no call to fetch scripts failed. | That they fail when one of their requests does. |
| **Access.** Every request is a GET, apart from the one that has Home Assistant render a template. | That each token goes only to its own service, which is also enforced at run time. |

The proofs don't rule out a panic, which ends the program with no report.

**It hasn't been run against a real Home Assistant or openHAB.** The clients were written without
access to either, and are tested against fakes that share their beliefs about the two APIs.
