# Notes

## What must always hold
1. Two devices are treated as one only if they share an identifier, never because of their names.
2. Rules whose time windows can't overlap are never reported as a conflict, and nor is a branch whose
   hours can't overlap the other rule's window. Where the times can't be read, only the history can show
   that they overlap.
3. The rules that a loop's report names are enough to keep it going.
4. A loop is called observed only if the history shows every step, in order.
5. Disabling the suggested rule breaks the chain that it was suggested for.
6. A home, or a device in it, is never called fine on the strength of something that couldn't be read,
   such as part of a branch or a script that it reaches. README.md lists the known cases that fall short
   of this.
7. Nothing in the customer's home is changed, and each token goes only to its own service.
8. No problem depends on one run of a rule taking two branches that exclude each other.
9. With `--device`, every problem of the full report that involves the device is told, with the same
   heading and suggestion, and no other is.
10. All of a linked device's names and ids that pick it give the same report.
11. One device's two histories are never mixed in a sighting, since one change could count twice.

## Other rules
These are the ones that neither SPEC.md nor README.md gives.

### Devices
- An identifier is a MAC or Zigbee address, or a maker's name with a serial number. A placeholder
  doesn't count, which is one with no digit but 0, or just one character over and over.
- A device's connection in Home Assistant, or a thing's property in openHAB, is ignored if it isn't
  text.
- A sensor is never linked to something switchable, and each of two devices has to be the other's only
  match. So the halves of a double relay stay apart.
- Two unlinked devices are listed if rules use both, and they share a name or an identifier, or have
  identifiers that differ only in the maker, case or punctuation. So are two of which one has only an
  address, and the other only a serial number.
- openHAB items on one channel are one device, and `--device` takes the name or the label of any of
  them. An item with several channels is a device of its own, and if another item shares one of them,
  the rules that use it are listed as unchecked.
- A brightness of 0 is off, and any other is on. A fan at 0% is off too.
- A group isn't a device. A trigger on one is taken to fire when any member changes, and its members
  that aren't on/off devices are ignored.

### Rules
- Disabled rules are ignored.
- openHAB's "was updated" trigger is read as a change, and its other updates are listed as unchecked.
- An order never reaches a sensor, and a call such as `light.turn_off` only reaches lights. One that
  reaches nothing is listed as unchecked.
- A wait, a `repeat`, a `parallel`, an unknown step, or a waited-for script that can't be read hides
  what comes after it, in the runs that reach it. So does a script in openHAB. An openHAB rule that's
  run by another is read as a scene, one level deep, if it has no conditions.
- A call that can only be read in part keeps that part, and is listed as unchecked. That covers an area
  or a device with no on/off entity, and a brightness from a template, a step in brightness or an
  unknown setting, with which turning on is taken to be on.
- A part whose `enabled` is a template is taken to be enabled, and is listed as unchecked.
- An automation in `single` mode ignores its triggers until 2 seconds before its delays end, and one in
  `restart` mode drops the orders that it was waiting to give. That can break a loop, but it isn't taken
  to prevent a conflict. `queued` is read as `parallel`. The delays are those of the way that the run
  takes, with those of the scripts that it waits for.
- A condition that can't be read may go either way, but only one way in a run, wherever it's repeated.
  So it allows a problem, apart from what README.md says of times that can't be read, and the step's
  sentence mentions it.
- A time-of-day trigger is a time limit, and a window that covers the whole week isn't. A list of days
  that has anything else in it is a time limit that can't be read.
- Times are on Home Assistant's clock. openHAB's are moved by today's difference between the two time
  zones. Its zone may be an offset, such as `GMT+01:00`. An unknown one counts as none, and the one
  that's then assumed is Home Assistant's. A rule uses the clock if it has hours, days or a time of day.

### Branches
- `if` takes `then` or `else`, and `choose` takes its first option whose conditions all hold, or else
  `default`. What follows comes after that branch's delays. A condition as a step ends its own list of
  steps if it fails, and `stop` ends the automation or script that it's in.
- A `trigger` condition holds if it has the id of the trigger that fired. A trigger with no id has its
  position, counting from 0 and counting disabled ones. Where a rule has such a condition, two triggers
  with different ids are two runs, even if one change fires both.
- The conditions on the way to an order count for it as a rule's own do, and for no other order. Each is
  tested when it's reached, and sees the orders that its run has given so far.
- After a delay, a condition may find that a device has changed since the chain last saw it. One that
  the chain itself switched is taken to stay so, unless some rule can switch it back. A loop never
  relies on such a change from outside.
- An `or` or a `not` of anything but times and triggers is listed as unchecked. In a branch, the devices
  in it are followed all the same, so that a condition and its `not` exclude each other.
- What no run can reach isn't read, and so isn't listed.
- A rule with too many ways through it keeps the quickest of them.

### Scripts
- A script that's called by its name is waited for, and one that's started by `script.turn_on` isn't.
  Any other way to start or stop one, such as `script.toggle`, is listed as unchecked.
- A script's mode works as an automation's does, across all the rules of a loop that call it. What
  follows a call that's ignored is still taken to come after the script's delays. An automation that
  restarts ends the scripts that it's waiting for, but not those that it started.
- A script is only fetched if an enabled automation reaches it. One that's missing or is a blueprint is
  named as unchecked, and any other failure to fetch it means no report.
- A script that calls itself, even through others, keeps the orders that come before that call.
- A script is never counted as a rule, or suggested. Its orders belong to each automation that reaches
  it.

### Searching and suggesting
- No rule orders the same state twice in a chain, unless those are different orders, for triggers that
  it tells apart by their ids. But the second round of a loop through a toggle may repeat the first
  one's orders. The two rounds make one lap, and share the limit of 6 steps.
- Among very tangled rules the search stops sooner, and keeps what it found. That only affects the rules
  that share a device with them, directly or through other rules. A line names those rules, busiest
  first, and says how far the search got.
- Problems within one service are reported too. Observed ones come first, and then those across both.
- The suggested rule is the one in the most problems, then the one with the fewest orders in all its
  branches and scripts, and then the latest in the chain. It's never one that only switches a loop's
  device back.

### Loops
- Two rules or branches with one trigger, and opposite conditions on the device that they switch, count
  as a toggle.
- A loop's rules have to be able to go round forever by themselves, however slowly, and really change a
  device at each step. Their windows have to allow two laps.
- A loop may be started by one device changing, or by it changing and changing straight back. One that
  takes more to start, or that has several laps under way at once, may be missed with no warning.
- Other rules aren't taken to stop a loop, and nor is an order that takes longer than two laps, or that
  reaches it through a device that it doesn't need. Orders that are due at one instant are tried in two
  sequences, so a loop that needs some other is missed, though its race is usually reported.
- A loop takes the same branches on every lap. Its rules' other branches are taken to go whichever way
  lets it go on, if the hour, the other devices and the conditions that can't be read allow that.
- A loop is told once, with as few rules as will do. Of equally few, those that the history shows are
  named. A rule that could have stood in for one of them may still be in a conflict.
- For README.md's limit on loops that need the sun two ways, a loop's delays are those on the way to its
  steps, with its triggers' waits, and one that comes before two steps counts once. It covers chases
  too, whatever the history shows. If `sun.sun` isn't below the horizon, it's taken to be above. The
  loop's rules may still conflict.

### Chases
- A chase goes round up to 6 devices, whose rules pass on both the "on" and the "off" by the same route.
  A copy may be the other way up, but not a toggle. One device is enough, as when a rule orders a group
  that its own trigger is in.
- Each of an observed chase's two changes may go round from any of its devices.
- A chase isn't told if its devices are all in chases that are, and those round more devices go first.
  Nor is it told if some of its rules are an observed loop by themselves.
- A chase that its own rules would stop is no loop, even if the history shows one round of each change,
  and it gets no line.
- A lap is taken to last at most its delays and 10 seconds a step, for the quicker of the two changes.
  Rules can't keep a chase going if their windows don't allow two laps, if the slower change's delays
  are longer than two laps, if one is in `single` mode and busy for more than a lap, or if they upset
  one of their own conditions and don't put it right within two laps.

### Conflicts
- A conflict is two different rules giving one device opposite orders within 5 seconds, because of the
  same change, or of times of day, which may differ. Either they race, or one undoes the order that set
  it off.
- Chains with opposite conditions don't conflict, unless one begins at an earlier time of day and its
  own rules order what the other needs in between, or one is a branch's condition and either chain's
  rules may order it before it's tested. Nor do two chains conflict if one finds a device changed after
  a delay, just when the other needs it not to be.
- A clash that only a delay carries from one window into another gets no line if the same rules conflict
  over that device by other branches. It can be part of a loop.
- If any change of a device triggers a rule that sets its brightness, and another rule sets a different
  one, both above 0, that's a fight over brightness, whatever their conditions. "Any change" is a
  trigger on both turning on and turning off. Brightnesses are compared to the nearest percent, and a
  fan's speed in Home Assistant isn't one.
- A conflict's step may rely on another rule to switch a device first. That rule isn't named, and is
  taken to run unless its window or a condition that no rule changes plainly stops it.
- A conflict's trigger that waits for a state to last is taken to fire, even if a rule's timer would
  usually end that state first.
- A conflict isn't reported if it only follows from a race or a blink further up, or if both of its
  sides go on from the same change. The same rules acting on several devices are one problem.
- If rules conflict over one device in several forms, those that are in doubt are only told if the
  history shows one of them. Otherwise they get no line if a form that's sure is told, except in the
  report on a device that only they involve.

### One device
- Where several devices fit, each is listed by its Home Assistant id, if it has one.
- A lamp that isn't linked is two devices, and each id asks about just one of them. The line about what
  it could be names sensors too, since only identifiers tell devices apart.
- An order that's kept to a trigger which a loop never fires doesn't make a device flicker with it.
- A rule uses a device if it watches, tests or switches it, or names it in a trigger, a condition or an
  action that couldn't be read.
- A line under "What couldn't be checked" is kept whole, even if it names other devices too. Besides
  those about the device and the rules that use it, the lines that could hide one of its problems stay:
  - A rule with an unread part that could watch or switch any device. That's any but a condition, a
    trigger or an action that plainly says which devices it's for, and one that's for no on/off device,
    such as the sun or a thermostat.
  - An unread trigger or action, or openHAB's assumed time zone, in a rule that switches a nearby
    device. The nearby devices are this one, those that its changes lead to, and those that any of these
    depend on, through rules' triggers and conditions.
  - An unlinked device that's nearby, or that could be the same as a nearby one.
  - A history that couldn't be read, if a problem or a chase that involves the device needs it.
- A chase that couldn't be ruled out gets a line if it involves the device, even if the full report lets
  another chase's line stand for it. For that line, and those about histories that couldn't be read, a
  chase involves a device that would flicker with it.

### History
- A step is a device changing state, since openHAB doesn't record when a rule ran. Someone who flicks a
  switch in just the pattern of a loop looks like that loop.
- A sighting has to begin at a time when all of its rules could run. A step that comes late may still
  find the next rule's window closed, and then there's no sighting.
- A device with no history rules no step out, and nor does a condition that can't be read.
- A loop may be seen from any step of its chain.
- A device's changes come from Home Assistant, or from openHAB if Home Assistant shows none. A problem
  that isn't seen so is looked for again with openHAB's preferred, for all of its devices and conditions
  at once. The two services' clocks are taken to be right.
- Coming back from being unavailable isn't a change.
- A reply may be up to 128 MB, which is about two million changes of one device.
- Every history that can be read is used. Each service with failures gets one line, which names the
  devices and gives the first reason. Each device is asked for even if the service has stopped
  answering, which can take three minutes for every four devices.
