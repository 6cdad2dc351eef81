# Reviews

## 2027-01-09, at 166d171
I ran the built program against a fake of both services, since there's no real one here. I tried:
- About 40,000 random homes of two to four rules, against a simulator that looks for endless flicker.
  It flickered forever in 21 that got the plain all-clear, and in 28 that were told only conflicts.
  Bugs 1 and 2 come from those. Most of the others have a rule that blinks its own trigger.
- `--device` against the full report in those homes. The problems and the exit code always agreed.
- 13,000 homes with odd values in their rules, and odd options. Nothing panicked.
- Replies that are refused, missing, cut short or not JSON. Each gave exit 3, or a line about it.
- 1,500 unlinked devices, groups that flicker all day, and the gaps that README.md and NOTES.md name.

Below, HA is Home Assistant. Lamp, Plug, Fan, Guest and the sensor Motion are linked by their
addresses, both services are on UTC, and the history is empty unless it's given.

### Bugs, worst first
1. **A loop through a toggle gets the all-clear.** HA's "Button" toggles Lamp when Plug turns on. On
   any change of Lamp, openHAB's "Pulse" turns Plug on and then off, as for an impulse relay. The
   history has Lamp changing every 3 seconds, and Plug on 1 second and off 2 seconds after each change.
   - Right: an observed loop, and exit 1. One change of Lamp starts it, one lap is under way at a
     time, and the two rules keep it going forever.
   - Got: `Found no loops or conflicts.` and exit 0, and the plain all-clear for `--device Lamp` too.
     If "Pulse" is two rules, one for on and one for off, there's a conflict but still no loop.

2. **A second rule makes a reported loop vanish.** When Plug turns off, HA's "Cycle" (`mode: parallel`)
   waits 30 seconds, and turns Plug off and then on. Alone, that's reported as a loop. Add openHAB's
   "Keep on", which turns Plug on when it turns off.
   - Right: still a loop. Turning Plug off once now makes it blink every 30 seconds forever, and
     NOTES.md says that other rules aren't taken to stop a loop.
   - Got: `Found no loops or conflicts.` and exit 0.

3. **A conflict that's in doubt is lost, or told as fact, if its rules also conflict over another
   device.** When Motion turns on, HA's "Air" turns Fan on, and then Plug on `if` a time-of-day sensor
   is on. When Motion turns on from 18:00 to 23:00, openHAB's "Still" turns Fan and Plug off.
   - Right: the conflict over Fan, and the line that they `conflict over "Plug" if their times overlap`,
     as README.md promises. That line is printed if "Air" leaves Fan alone.
   - Got: the full report never mentions Plug, and `--device Plug` gives the plain
     `Found no loops or conflicts for "Plug".`, against rule 6.
   - The other way round, let the `if` be "after sunset" and the hours 11:00 to 14:00. The history has
     Motion on at 12:55:00, Fan on and off in the next 2 seconds, and Plug off throughout. Plug should
     get only that line (rule 2). But the report says `The same rules do this with "Plug" too.`, and
     `--device Plug` gives `Found 0 loops and 1 conflict for "Plug".`, "Observed", and exit 1.

4. **A device is called fine if its order comes after an unread condition is asked again.** HA's
   "Away" runs when Motion turns on, if `person.ann` is `home`. It waits 10 minutes, and then `if`
   `person.ann` is `home` it notifies, or `else` turns Lamp off. openHAB's "Keep lit" turns Lamp on when
   it turns off.
   - Right: for `--device Lamp`, at least the line about "Away", which switches Lamp and has a
     condition that can't be read. Ann may leave in those 10 minutes. NOTES.md takes such a condition
     to go one way in a run, but rule 6 forbids an all-clear that rests on that.
   - Got: the plain `Found no loops or conflicts for "Lamp".` and exit 0. Without the rule's own
     condition, the conflict is told. A light level that's tested before and after a delay is the same.

5. **An unlinked device is called fine if its other half is only used in an unread action.** `fan.fan`
   has no identifier, and both it and openHAB's item `fan` are named "Fan". When Motion turns on, HA's
   "Air" calls `fan.set_percentage` on `fan.fan` with 50, and openHAB's "Still" turns `fan` off.
   - Right: for `--device fan`, the lines that "Fan" has no identifier and only shares a name, as when
     "Air" calls `fan.turn_on`. By NOTES.md, a rule uses a device that it names in an unread action.
   - Got: the plain `Found no loops or conflicts for "Fan".` and exit 0.

6. **Minutes for a group that has flickered all day.** Both services have the group All, of 20 lamps.
   HA's "Save" turns All off when All turns on, and openHAB's "Keep" turns it on when it turns off.
   "Night" is "Save" from 03:00 to 03:30, and "Away" is "Keep" if Guest is on. Guest is off throughout.
   Each lamp has 40,000 changes, 2 seconds apart, and each lamp's are 10 ms after the one before's.
   - Right: seconds. It takes 0.8 with no history, and 4 with that history but just "Save" and "Keep".
   - Got: 218 seconds. With only two rules, "Keep" and a "Save" that needs Guest to be on, it takes 8
     seconds for 8 lamps, 36 for 20, and 134 for 40.

7. **A history is missed if it's kept under a lamp's second item.** HA's "Save" turns Lamp off when it
   turns on, and openHAB has "Keep lit". openHAB lists the items `lamp_dim` and then `lamp`, on one
   channel. Only `lamp` has a history, which shows on, off and on, a second apart.
   - Right: an observed loop, as when `lamp` is listed first. NOTES.md says that the items are one
     device, and that every history that can be read is used.
   - Got: a possible loop, with `No history could be found for "Lamp"`.

8. **A read-only item hides its lamp's loop.** With "Save" and "Keep lit", openHAB lists a read-only
   Switch `lamp_view` before `lamp`, on one channel.
   - Right: the loop, since the items are one device, and `lamp` switches it.
   - Got: no loop and exit 0, though lines say that the action "lamp" couldn't be checked and that
     "only one of them can be switched".

9. **A scene's brightness of 0 is read as on.** When Lamp turns on, HA's "Save" applies a scene that has
   `light.lamp: {state: "on", brightness: 0}`, and openHAB has "Keep lit".
   - Right: a loop, since NOTES.md says that a brightness of 0 is off.
   - Got: `Found no loops or conflicts.` and exit 0.

10. **A device that begins a line of a script condition isn't seen.** openHAB's "Porch" turns Fan on when
    Guest turns on, with a script condition of two lines: `var x = 1` and `lamp.state == ON`.
    - Right: for `--device Lamp`, the line about "Porch", as when the second line is indented.
    - Got: the plain `Found no loops or conflicts for "Lamp".`

### For the owner to decide
These look deliberate, but each could mislead support. I saw each of them.
- **Should a device that a loop keeps switching be called fine?** "Save" and "Keep lit" loop on Lamp,
  and also turn Plug off and on. The history shows Plug flashing. `--device Plug` gives the plain
  all-clear, with only "1 other problem doesn't involve it." The ticket's case 4 points that way.
- **Should a conflict be hidden because its rules are in a loop on another device?** If "Save" and
  "Keep lit" also give Fan opposite orders when Motion turns on, `--device Fan` gives the plain all-clear.
- **Should the unused half of an unlinked lamp be called fine?** If `light.lamp` has no identifier, and
  two openHAB rules loop on the item `lamp`, `--device Lamp` gives the plain all-clear.
- **Should a loop of more than 6 steps get a line?** Four lamps follow each other after 3 seconds, and
  the first does the opposite of the last. They flash forever, and the home gets the plain all-clear.
- **Should a light with no identifier get a line when openHAB's rules use only linked devices?** If
  "Save" turns off a room's light that doesn't list its members, and Lamp is in that room, the loop
  with "Keep lit" gets the plain all-clear.
- **Should a script in a group be ignored?** If "Save" turns on a group of Plug and a script that turns
  Lamp off, the loop with "Keep lit" gets the plain all-clear.
- **Should one change in HA's history outweigh openHAB's?** If HA has one change of Lamp, and openHAB has
  the whole loop ten minutes later, the report says that the history "doesn't show every step in order".
- **Should a template that names a schedule be a time limit?** A rule that's kept to the night by
  `{{ is_state('schedule.night', 'on') }}` is a possible conflict with one that runs from 09:00 to 17:00.

## 2027-01-09, a second review, at bce8355
I looked where the first review didn't, again with the built program and a fake of both services. What
I say that a real service does is from memory. I tried:
- About 235,000 random homes with branches, trigger ids, modes and held triggers, most with hours too,
  against a simulator. Where one flickered forever, the program was given the simulated history. In the
  largest batch, 10,287 of 10,360 such homes got an observed loop. I read the shortest of the rest, and
  bugs 3 and 4 and one gap come from such homes. Most of the others have a toggle or overlapping triggers.
- About 52,000 of those homes the other way round, for problems that the simulator never showed. The
  shortest that I read depend on a race, or on something that NOTES.md allows.
- 12,000 rings of devices that copy each other, each flicked once. All 1,221 lasting chases were observed.
- 9,700 homes rewritten to mean the same: reordered, with on and off swapped, at other hours, with idle
  branches, or moved into scripts. Ten changed their count of loops, and the shortest of those have a rule
  that gives one device two orders at once.
- Homes of up to 25 rooms and 150 rules, and wide branches. The slowest took 13 seconds, and the most
  memory was 840 MB. Also compressed replies, an address with a path, odd names and ids, and time zones.

The names and the setting are those of the first review. "Save" turns Lamp off when it turns on, and
openHAB's "Keep lit" turns it on when it turns off, unless they're described otherwise.

### Bugs, worst first
1. **A device is called fine if an unread rule switches it under another entity.** HA also has
   `valve.plug`, on Plug's device and address, as when a plug is shown as a valve. HA's "Shut" calls
   `valve.close_valve` on it when it goes to `open`. openHAB's "Keep" turns Plug on when it turns off.
   - Right: for `--device Plug`, the line about "Shut", by rule 6. Its unread parts are half of Plug's loop.
   - Got: the plain `Found no loops or conflicts for "Plug".` and exit 0. It's the same for an openHAB
     Switch whose address HA has only as a `siren`.

2. **A scene that's reached through its area is lost with no line.** The area `hall` has Plug and the
   scene "Dark", which turns Lamp off. When Lamp turns on, HA's "Save" calls `homeassistant.turn_on` on
   that area. openHAB has "Keep lit".
   - Right: a loop, or by rule 6 a line about the action, as `scene.turn_on` on just that area gets.
   - Got: the plain `Found no loops or conflicts.` and exit 0. It's the same for `scene.turn_on` with
     both that area and another scene's `entity_id`.

3. **A loop that fills the history is said not to be in it.** When Plug turns on, HA's "Wake" waits 60
   seconds, and turns on Plug and then Lamp. When Lamp turns on, openHAB's "Save" turns off Plug and then
   Lamp. In each of 50 minutes, the history has Plug on at :00, Lamp on at :01, Plug off at :02 and Lamp
   off at :03.
   - Right: an observed loop. That's 50 laps of just the four steps that the report prints.
   - Got: a possible loop, and `The history of the last 24 hours doesn't show every step in order.`

4. **So is a slow loop whose rule has `mode: restart`.** When Lamp turns on, HA's "Hold" turns it on at
   100%, waits 30 seconds, and turns it on at 30%. "Save" is in openHAB. Twenty times, the history has
   Lamp on, off a second later, and on again 30 seconds after that.
   - Right: an observed loop, as it is with `single` or `parallel`, or without the first order. Nothing
     restarts "Hold" while it waits.
   - Got: a possible loop through the first order, with no delay, and that the history doesn't show it.

5. **An openHAB trigger whose state is a number is read as any change.** HA's "Follow on" turns Plug on
   when Lamp turns on. openHAB's "Follow off" turns Plug off, on an `ItemStateChangeTrigger` for `lamp`
   with `"state": 0`.
   - Right: no problem, as with `"state": "0"`, or else a line. A command that's a number is read.
   - Got: a conflict and exit 1, with `When "Lamp" turns on, the openHAB rule "Follow off" turns "Plug"
     off.` With `"state": 100` on "Keep lit", and "Save", there's a loop and no line about the trigger.

6. **A loop is "Observed" though the history shows that its rule couldn't run.** HA's "Save" needs Guest
   to be on, and openHAB has "Keep lit". Lamp turns on, off and on, a second apart. HA's history has Guest
   `unavailable` from an hour before, and never on.
   - Right: a possible loop. README.md says that a step doesn't count if the history shows that one of
     its conditions was false, and to HA an unavailable entity isn't `on`.
   - Got: `1. Observed loop across both services`.

7. **A rule that can never run is reported in a conflict.** When Motion turns on, HA's "Air" turns Fan on,
   with the two conditions that Guest is on and that Guest is off, as when someone meant "or". openHAB's
   "Still" turns Fan off when Motion turns on.
   - Right: no conflict, since "Air" never gives its order.
   - Got: a conflict, `if "Guest" is on and "Guest" is off`, exit 1, and the advice to disable "Still",
     which is the one rule that works.

8. **A device condition inside an `or` isn't seen to name its device.** HA's "Air" turns Fan on when Motion
   turns on, under an `or` of two `device` conditions, for Guest and for Plug. Each has a `device_id`, and
   the registry's number as its `entity_id`.
   - Right: for `--device Guest`, the line about "Air", as when Guest's is a `state` condition. By NOTES.md,
     a rule uses a device that it names in a condition that couldn't be read.
   - Got: the plain `Found no loops or conflicts for "Guest".`

9. **One automation with an empty id costs the whole report.** "Save" has `id: ""`, beside "Keep lit".
   - Right: a report, with a line that "Save" couldn't be read, as for an automation with no id.
   - Got: exit 3 and `can't read Home Assistant: "a value in its path is empty …`, though every request
     that was sent succeeded.

### For the owner to decide
Each of these follows from NOTES.md or README.md, but could mislead support. I saw each of them.
- **Should opposite conditions excuse two rules if the first makes the second's true?** When Motion turns
  on, openHAB's "Walk" turns Lamp on if it's off. When Motion has been on for 3 seconds, HA's "Save" turns
  Lamp off if it's on. The history shows that blink, and the home gets the plain all-clear. If "Save" has
  its condition as its first step, the conflict is told.
- **Should a conflict vanish when two automations are merged?** "Hall" turns Lamp on for the trigger
  Motion, and off for the trigger Plug, by their ids. openHAB turns Plug on when Lamp turns on. The history
  shows the blink, and the home gets the plain all-clear. With "Hall" as two automations, it's a conflict.
- **Should two entries with one address in one service get a line?** HA has `switch.lamp` and `light.lamp`
  for one plug that's shown as a light. "Save" uses the light, and an HA "Keep lit" uses the switch. The
  home gets the plain all-clear. So does one with openHAB's items on a bulb's switch and dimmer channels.
- **Should a group of 25 lamps stop the search at one step?** If Guest is off, HA's "Away" turns the group
  off when a member turns on, and openHAB's "Main off" does when one turns off. Lamp is the last member,
  and the history shows "Save" and "Keep lit" looping. That loop isn't told, though two possible problems
  are, with the line about a tangle. The search gives up after 0.1 seconds. A chase is lost in the same
  way, and is found if the group has 20 lamps.
- **Should a loop with fewer rules hide the one that's happening?** When Lamp turns on, HA's "Blink" turns
  it off `if` Guest is off, waits 30 seconds, and turns it on. "Save" is in openHAB. The history has Guest
  on, and 20 laps of the two rules. The report has only a possible loop of "Blink" alone, which it says the
  history doesn't show. Without the `if`, it's an observed loop across both services.
- **Should a loop that works by either branch get a line?** When Plug has been on for 60 seconds, "Cycle"
  turns Lamp on and waits a second `if` Lamp is off, or `else` turns it off, and then turns Plug off.
  "Keep" turns Plug on when it's been off for 60 seconds. That's the plain all-clear, and without the
  one-second wait it's a loop.
- **Should a fight over colour get a line, as one over brightness does?** On any change of Lamp, if it's
  on, one rule sets 2700 K and another 6500 K. The home gets the plain all-clear.
