# Notes

## Open questions
- **Which two services?** SPEC.md doesn't say. We chose Home Assistant and openHAB, since each has
  devices, groups, scenes, rules and a history behind a REST API and a token.
- **What is a step in a history?** openHAB doesn't record when a rule ran, so a step is a device
  changing state. Someone who flicks a switch in just the pattern of a loop looks like that loop.

## What must always hold
1. Two devices are treated as one only if they share an identifier, never because of their names.
2. Rules whose time windows can't overlap are never reported as a conflict.
3. A loop is called observed only if the history shows every step, in order.
4. Disabling the suggested rule breaks the chain that it was suggested for.
5. A home is never called fine on the strength of something that couldn't be read.
6. Nothing in the customer's home is changed, and each token goes only to its own service.
