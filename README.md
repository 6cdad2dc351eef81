# Why the Lights Keep Flickering

`flicker` is for a support team whose customer has a lamp that keeps switching itself. The home's
automation rules may be split between Home Assistant and openHAB, so that neither service can see
the trouble alone.

The command reads the rules from both, and links the devices that the two share. It looks for
*loops*, in which rules keep setting each other off, and *conflicts*, in which two rules give one
device opposite orders at about the same time. It checks whether the recent history shows each of
them happening, and suggests a rule to disable. It changes nothing in the home.

## How to run it
### Without a hub
You need `stet`, and Python 3.10 or later. From the top of the project, build the command and run it
against a made-up home, which a script serves on this machine for as long as the command runs:

    stet build -o out/flicker
    python3 test/demo.py out/flicker

That prints this report, with today's date and times, and exits with 1:

    Home Assistant has 3 on/off devices and 1 enabled rule. openHAB has 3 on/off devices and 1 enabled rule. They share 3 devices.
    Found 1 loop and 0 conflicts.

    1. Observed loop across both services
      When "Lamp 1" turns on, the Home Assistant rule "Save energy" turns "Lamp 1" off through "All".
      When "Lamp 1" turns off, the openHAB rule "Keep lit" turns "Lamp 1" on.
      That starts the same chain again.
      "Lamp 1" is "Bulb 1" in openHAB, since both have the address 001788000001.
      The history shows every step, starting on 2027-01-08 (CET):
        21:38:13 "Lamp 1" turns on
        21:38:14 "Lamp 1" turns off
        21:38:15 "Lamp 1" turns on
      Suggestion: disable the openHAB rule "Keep lit" ("rule0").

### In a customer's home
Build it with `stet release -o out/flicker`, and keep the files in out/ together. Each token has to
be an administrator's. A token is only sent over https, or to this machine, so reach a plain http hub
through a tunnel.

    export HOME_ASSISTANT_URL=https://home.example HOME_ASSISTANT_TOKEN=...
    export OPENHAB_URL=https://hub.example OPENHAB_TOKEN=...
    out/flicker --hours 48

`--hours` is how much history to check, and is 24 by default.

The exit code is 0 if no problems were found, 1 if some were, 2 for a bad option or setting, and 3 if
there's no report because a service couldn't be read or the output was lost.

### Reading the report
A problem is called *observed* if the history shows every step of it, and *possible* otherwise.

A *step* is a rule answering a change or a time of day by switching a device. In a *chain*, each step
sets off the next. A loop's steps also include those that only switch a device back, or make a
condition true again. A loop through a toggle may have to go round twice, and is then told with the
steps of both rounds.

An automation is one rule, with all the orders of its branches and scripts. A step's sentence names
the script that holds its order, and gives the conditions of one way to it:

    When "Lamp" turns on, the Home Assistant rule "Save" turns "Lamp" off in the script "All off", if "Plug" is off.

Devices that only copy each other are never a possible loop. But they're an observed one if the
history shows a *chase*, in which an "on" and an "off" follow each other round them.

Whatever the program couldn't read or follow is listed at the end, under "What couldn't be checked".
Those lines don't affect the count, the suggestions or the exit code. With no problems and no such
lines, the report gives the *plain all-clear*, "Found no loops or conflicts." If it has such lines, it
adds "in what could be checked".

### Asking about one device

    python3 test/demo.py out/flicker --device "Lamp 2"

The made-up home's loop leaves that lamp alone, so this prints the following, and exits with 0:

    Home Assistant has 3 on/off devices and 1 enabled rule. openHAB has 3 on/off devices and 1 enabled rule. They share 3 devices.
    Found no loops or conflicts for "Lamp 2".
    1 other problem doesn't involve it.

`--device` takes an on/off device's exact name or id in either service, and an id wins over a name. If
that fits no device, or several, there's no report and the exit code is 2. The message lists the ids
of those that fit.

A problem is told if the device's change sets off one of its steps, or a step switches it. A condition
doesn't count. Each is printed as in the full report, apart from its number, and only those that are
told count for the exit code.

A loop, or an observed chase, is also told if the device *flickers with it*. That's so if changes of
the loop's devices, or of others that flicker with it, trigger rules that between them order the device
both on and off, or toggle it. Those rules' other conditions, hours and delays are ignored. If that's
all that the loop has to do with the device, its paragraph gains a sentence:

    "Plug" isn't part of this loop, but may flicker with it.

"What couldn't be checked" keeps the lines about the device and the rules that use it, and those that
could be hiding one of its problems. So a blueprint, which might switch anything, is listed for every
device. NOTES.md says just which lines stay.

If the device isn't linked, one more line names the unlinked devices that the other service's rules
use, and that no identifier tells apart from it. That's so even if no rule uses the device itself.

## What it can't see or gets wrong
**It hasn't been run against a real Home Assistant or openHAB.** The clients were written without
access to either, and are tested against fakes that share their beliefs about the two APIs.

**An all-clear doesn't prove that nothing flickers.** The program promises that no home or device is
called fine on the strength of something that couldn't be read. That promise stands, but the first six
known limits below fall short of it. NOTES.md has the finer rules, and the limits that follow from them.

### Known limits that give a plain all-clear
These fall short of the promise:
- If a rule tests a condition that can't be read, such as who's home, and tests it again after a
  delay, the orders that need the other answer are missed. `--device` can then call their device fine,
  so read any such rule that the full report lists.
- If Home Assistant shows a device as something else, such as a valve or a siren, `--device` doesn't
  connect it with the unread rules that use it in that form. Look for those in the full report.
- If an action reaches a scene through an area, and also reaches something else, the scene is lost with
  no line. Check by hand the scenes of any area that a rule turns on.
- A script that's a member of a group is ignored with no line, so check by hand what it switches if a
  rule turns that group on.
- An item whose name begins a later line of an openHAB script condition isn't seen, so `--device` leaves
  out the line about that rule. Look for it in the full report.
- A Home Assistant `device` condition inside an `or` isn't seen to name its device, so `--device` leaves
  out the line about that rule too. Look for it in the full report.

These miss a problem for other reasons:
- A scene that sets a light to on with a brightness of 0 is read as turning it on. Check such a scene
  by hand, as one that turns the light off.
- A rule that blinks its own trigger can loop without being reported, as when it turns a plug off and
  on some time after it turns off, and a second rule turns the plug straight back on. Suspect any rule
  that switches the device that triggers it.
- A loop of more than 6 steps gets no line. Four lamps that follow each other in a ring, with one doing
  the opposite, are already too many, so trace a longer ring by hand.
- A loop that takes one branch on one lap and the other on the next may be missed, as when only one of
  them has a delay. Trace by hand a rule whose `if` tests a device that it switches.
- Two rules with opposite conditions aren't a conflict, even if the first one's order makes the second
  one's condition true a few seconds later. Compare by hand the rules that share a trigger, if one
  runs while the lamp is off and the other while it's on.
- A conflict needs two rules, so it's missed if one automation gives both orders for different
  triggers. Check by hand whether one of an automation's orders leads back to another of its triggers.
- A conflict is left out if its rules are all in one loop, even a loop on another device, and `--device`
  then calls the conflict's device fine. Mend the full report's loops, and run the command again.
- A light with no identifier gets no line if openHAB's rules use only linked devices. So if a rule
  switches a room's light that doesn't list its members, check by hand whether the lamp is one of them.
- Two entries for one device in the same service are taken for two devices, as with a plug that's also
  shown as a light, or a bulb's switch and dimmer channels. Check whether rules use both entries.
- Rules that fight over a lamp's colour get no line, so compare by hand the rules that set it.

### Other known limits
These hide a problem, though the report has a line that points at it:
- If openHAB lists a read-only item before a lamp's own item on one channel, the lamp's loop is missed.
  If a line says that "only one of them can be switched", check that lamp's rules by hand.
- Rules that switch a group of about 25 lamps on any member's change can stop the search at one step,
  and so hide a loop or a chase on one of those lamps. If a line says that the rules are too tangled,
  disable the first ones that it names, and run the command again.

These call a problem possible though it's happening, so look at the device's history yourself:
- Only the first of the openHAB items on a channel is asked for its history. If the report says that
  none could be found, look under the lamp's other items.
- A loop whose rules each switch two devices in turn, one of which is the rule's own trigger, may be
  said not to be in the history, even if that's full of it.
- So may a slow loop whose automation has `mode: restart`, and gives the same order before and after
  its delay. It's told through the first order, without the delay.
- A possible loop of fewer rules can hide the one that's happening, if it goes through a branch that
  isn't being taken. If its condition was false at the time, look for another rule that does that step.

These report a problem that isn't there, so check the rules before you follow the suggestion:
- An openHAB trigger whose state is a number, and not text, is read as any change. Compare each step's
  "When" with the trigger itself.
- A condition on a device that was unavailable isn't taken to be false, so a loop may be called
  observed though one of its rules couldn't run. Look at the history of the devices after "if".
- A rule that needs one device to be both on and off is still reported in a conflict, and the rule
  that works may be the one suggested. If a step says both, mend that rule's conditions instead.

These cost the report, or time:
- One Home Assistant automation with an empty id ends the run with exit code 3, and a message that a
  value in its path is empty. Give it an id, and run the command again.
- A group of 20 or more lamps that has flickered all day can take minutes to check, if some of its rules
  have hours or conditions. Give a smaller `--hours`.

### What it reads
It only follows devices that are on or off, which are lights, switches, fans and two-state sensors.
- A **trigger** may be a device or a group changing, perhaps for some time, or a time of day.
- A **condition** may ask whether a device is on or off, or for hours of the day and days of the week.
  Hours and days may be joined by `and`, `or` and `not`. In Home Assistant, a condition may also ask
  which trigger fired, except inside a script.
- An **action** may be a scene or a delay, or may turn on, turn off or toggle a device, a group or an
  area.
- In Home Assistant, it follows **branches and scripts**, nested in any way. That covers `if`,
  `choose`, `sequence`, `stop`, a condition as a step, and scripts that are called by name or by
  `script.turn_on`.

It follows up to 256 ways to any one step, for each trigger's id. An `if` adds none for what follows it
unless its sides have different delays or one may stop, but eight that each add a delay make 256. A
rule may also have 10,000 steps and tests in its branches and scripts, where each counts once for every
way to it and every call of its script, and a condition counts for both of its answers. Past either
limit, what was followed is kept, and a line names the rule.

### What gets a line under "What couldn't be checked"
Any other part of a rule gets one, such as a template, a blueprint, a wait, `repeat`, `parallel`, the
sun or an openHAB script. So does a script that's missing or calls itself. There's also a line if:
- devices copy each other, and one of them has no history
- a delay carries a clash from one rule's *window* into another's, though the windows don't overlap. A
  window is the hours and days when a rule may run.
- rules may fight over a brightness
- openHAB gave no time zone, so that one was assumed, and its rules use the clock
- rules are too tangled to search in full
- a device's history couldn't be read

A device with no identifier can't be linked, so a problem through it may be missed. When each
service's rules use some device that isn't linked, those with no identifier are listed too, and so are
any that their identifiers don't tell apart.

### Times that can't be read
The program can't tell which times these allow:
- the sun, also as the state of `sun.sun`
- the state of a `schedule` entity
- the state of a time-of-day sensor, which is a binary sensor with both `after` and `before`
  attributes. Its state counts as an ordinary condition too.
- a template whose text has `now(`, `today_at(` or `sun.sun`
- a time taken from an entity, and openHAB's ephemeris conditions
- a time that shares an `or` or `not` with another kind of condition

No other template is taken for a time limit, even one that names a schedule. So a rule that one keeps
to the night can still be reported as a conflict with a day rule, and you should read the template
before you follow the suggestion.

A conflict is *in doubt* if one of its steps has such a limit, and another rule's step has any time
limit. So is one between two branches of a rule that each have a time limit that the other lacks. In a
branch, such a limit counts for both sides. A conflict in doubt is only reported if the history shows
every step, and otherwise it gets one line under "What couldn't be checked". That's judged for each
device, whatever else the same rules conflict over.

A loop whose delays add up to less than an hour isn't reported if it needs `sun.sun` both below and
above the horizon, or one `sun` condition, with the same settings, both to hold and to fail. Other sun
conditions aren't compared. So a rule for after sunset can still be reported as a loop with one for
before sunset, or with one that asks about `sun.sun`, its elevation or a template.

## What's proved, and what's only tested
`stet prove` checks the proofs, and `stet test --scripts` runs the tests.

The proofs start from the rules, identifiers and history as the program read them. Reading the two
services is only tested, and that includes noticing what can't be read and which devices it's about.
Working out the ways through a rule's branches and scripts is only tested too. Everything below depends
on those two jobs.

It isn't proved that the search finds every problem. It stops at 6 steps, and misses some shorter loops
too, as the known limits and NOTES.md describe. Nor do the proofs rule out a panic, which ends the
program with no report.

### Devices and windows
It's proved that two devices are linked only if they share an identifier, and that no rule is read as
switching a sensor. It's only tested that they're linked when they should be, and that a rule's names
lead to the right ones.

It's proved that a window has exactly the times that it should, when it's built from hours or days, or
is combined, inverted or shifted. Reading a condition as a window is only tested, and so is allowing
for the difference between the services' clocks.

### Conflicts
It's proved that the windows of any two of a conflict's steps overlap, where a step in a branch also
has to be within that branch's hours. At some time of the week, both chains can run within their
windows, and two rules' opposite orders then land within 5 seconds. It's only tested that the chains'
other conditions can hold together.

It's proved that a conflict in doubt is only part of a reported problem if the history shows a conflict
over the same device. It's only tested that it otherwise gets a line, unless its rules are all in a loop
or are told for that device anyway. Which devices "The same rules do this with" names is only tested.

### Branches
It's proved that a conflict's two sides, or a loop's steps, never need both answers to a question that
one run of a rule asks just once. The same is only tested for chases, and for rules that a conflict
relies on but doesn't name. It's also only tested for branches that exclude each other because the rule
switches a device between two questions.

### Loops and chases
For a loop that isn't a chase, it's proved that its steps switch each device back, and that its windows
leave time to go round twice. If its rules are sure to make one of their own conditions false within
two laps, a step makes it true again. It's only tested that the loop names as few rules as will do, and
that it doesn't need the sun two ways. Telling which orders in branches are sure to be given is only
tested.

It's proved that the program checks every such loop before it reports it, by simulating just its rules.
They have to come back to an earlier state, with every step making its change on the way. It's only
tested that the simulation does what the services would, with their modes and branches.

It's proved that a chase is only reported if the history shows both changes going all the way round,
each beginning before the other ends. It's only tested that its rules could keep it going, and that the
same devices are told once.

### History
It's proved that a problem is headed "Observed" only if all of these hold:
- The history has its cause and every step's change, and no change counts twice.
- Each change comes after its own cause, which in a loop is the latest step to bring that about. It's
  within 10 seconds of when it's due, and its rule is inside its window.
- The history doesn't show that a trigger's state didn't last, or that one of a step's conditions was
  false, allowing 10 seconds either way.
- In a loop that isn't a chase, the first device is switched back before the last step.
- A conflict between two times of day is seen on one occasion, and isn't pieced together from two.
- A device only counts as changing if its history has the new state, and the opposite one no later.
- All of one device's changes come from one service.

That covers the steps that a problem's paragraph prints. It doesn't cover the devices after "The same
rules do this with", or one that only flickers with a loop, even if `--device` asks about one of those.

It's only tested that the right device's history is fetched and kept, that what's in it is found, and
that Home Assistant's changes are tried before openHAB's. Ignoring repeats and returns from being
unavailable is only tested. So are turning the history's times into local days and hours, and the list
of times that's printed.

### Suggestions
It's proved that each problem's paragraph has a sentence for every step. The rule that it suggests
disabling is proved to be in the chain itself, and not just to help it along. The wording, the choice
among those rules and putting the paragraphs into the report are only tested. It's also only tested
that the chain is no longer found without that rule.

### The all-clear
It's proved that a home only gets the plain all-clear if the search found no problem, and none of the
blind spots below applies.

It's proved that a device only gets it if the full report has no problem that involves the device, and
none of the blind spots applies to it. That's less than the home's all-clear says, since the search may
have found a conflict over the device that the full report leaves out.

In this list, to *use* a device is to watch, test or switch it in a part of a rule that was read.
- The rules were too tangled to search in full. That applies to a device if one of those rules uses it.
- A conflict is listed as in doubt, or a delay carries a clash from one window into another. That
  applies to a device if one of the rules involved uses it.
- Part of a rule couldn't be read. That applies to a device if the rule uses it or the part names it,
  or if the part could be about any device and isn't a condition.
- A history that was asked for couldn't be read. That applies to the device whose history it is.
- A device in a possible chase has no history. That applies to each device that the chase involves.
- openHAB's time zone was assumed, and one of its rules has a window or a time of day. That applies to
  a device if that rule uses it.
- Each service's rules use an unlinked device, and no address or serial number tells those two apart.
  That applies to either of the two, even if no rule uses it, or if the other is only named in a part
  that couldn't be read.

The lines about brightness and shared names are only tested, and so is the exit code. It's also only
tested that tangled rules don't shorten the search among others, and that comparing identifiers ignores
their case and punctuation.

### One device
It's proved that `--device` fits just the devices that have that id, or if none does, that name. It's
proved to choose just those problems of the full report in which the device's change sets off a step or
a step switches it, and the loops that it flickers with.

It's only tested which names and ids a device has, and that they all give one report. Flickering is
worked out from a list of the orders that each device's changes set off, and making that list is only
tested. It's only tested that each problem is printed as in the full report, with the right counts and
exit code. Keeping the lines about nearby devices and their histories, and dropping the rest, is only
tested too.

### Failures and access
It's proved that no report is printed if reading either service, or fetching its scripts, failed. It's
only tested that a failed request counts as such a failure.

It's proved that every request is a GET, apart from the one that has Home Assistant render a template.
That each token goes only to its own service is only tested, and is also enforced at run time.
