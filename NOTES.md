# Notes

README.md explains the terms that these use.

## Rules that must always hold

1. A notification from before its hub's latest reset changes nothing.
2. A reset raises the hub's generation, and detaches everything below it.
3. A host's tree is a forest: a device is on at most one port, a port holds at most one device, nothing is below itself, and no port's number is over its hub's declared count.
4. On one port, in one generation, the higher sequence number wins. As long as a host remembers the devices that they name (see "Limits"), notifications in their hubs' current generations reach the same tree in any order, and an upload changes nothing when it's sent again, whatever resets and notifications came between.
5. A device that belongs in the tree is there, in any order of arrival, if its agent keeps to README.md's numbering.
6. A device that a storm took and that stays missing gets exactly one alert, even if the storm never ends. So does one that doesn't return with its hub from a cut, whichever was reported gone first, within `SETTLE_TIME`. One that came back in time gets none.
7. Replugging or moving a hub never loses the alert of a device that's still missing, apart from the limit at the end of README.md's "Numbering".
8. Every open alert is in exactly one listed repair, and acknowledging a repair closes nothing outside it.
9. No alert stays set aside once its hub is back in the tree, even if the acknowledgement and the upload arrive together. Opening it again never gives its device a second alert.
10. Nothing is cleared unless an admin asks, and gives their own password. Clearing takes nothing from its `before` or later, and nothing of another host's. It never changes the open alerts, the listed repairs or the tree, and an id is never used again.
11. An agent changes only its own host, and a retired host's key does nothing.
12. Only a technician who is signed in sees trees, history, alerts or repairs, or acknowledges an alert or a repair. Code that passes an agent as a technician doesn't build.
13. At least one admin always remains.

## Other rules

### Messages and the tree

- A malformed message gets its whole upload a 400, and nothing in it is applied.
- A device that two ports claim is on the one with the higher sequence number. If it then leaves that port, or that port's hub resets, it doesn't return to the other, even if the other's news arrives late or again.
- If an agent uses one number twice, names and port numbers break the tie, and a device beats an empty port.
- Hubs that are reported to be below each other are all left out of the tree until later news breaks the loop. Refusing the last report would lose it when two hubs really swap places.
- A port that's reported to hold a root hub is shown as empty.
- A hub's notifications are kept if they overtake its declaration, and show once it's declared and attached. One for a port that it turns out not to have doesn't show, but still takes its device off an earlier port.

### History and alerts

- The history is timed by each upload's arrival. For it, and for alerts and repairs, a device that one upload brings back and takes away again hasn't returned, and one that it takes away and puts back on the same port hasn't been attached.
- A hub's first return decides whether what left along with it was unplugged on purpose. That stands even if the hub leaves again at once, or if a lower hub that was taken off it returns in a storm later.
- A device only counts as a hub in a cut if it had been declared, or had news of its own, by the time that it left. Only its latest leaving counts.
- An alert is logged when it's raised, and when it opens again. It isn't sent anywhere.
- A device whose alert was cleared while it's missing gets no other, unless it returns and is lost again.

### Hosts and accounts

- Retiring a host ends its storm, raises no more alerts, and frees its name. Alerts and repairs that it already has stay open until they're acknowledged.
- Technicians whom an admin adds aren't admins. To add another admin, start the server with a new `ADMIN_NAME`.
- A removed account's sessions end at once. The hosts' keys that it issued still work, and the alerts that it acknowledged stay so.

## Limits

README.md gives those that matter most to a technician.

- **An agent that numbers each port by itself loses devices that are there.** SPEC.md only compares numbers on one port, so check that the real agents keep to README.md's numbering. With `a` on `root` in generation 0, send `a` on `root` and a disk on `a` in generation 1, both as number 1. The disk shows only if its news comes second, since order can matter for a notification that brings news of a reset. With that numbering, every order ends the same once all of the news is in.
- **An agent that loses its counters freezes its hubs' part of the tree,** even with a new key. All news of a hub is stale until it passes its old generation, and technicians get no sign of that.
- **Order can matter on a busy host.** A host remembers every device that a port still reports. Of the rest, it remembers the 1,000 with the highest numbers that left their ports, and another 1,000 that their own hub's reset took. Old news of any other counts as new.
- **A host that tests hubs fills up for good.** A host may have 20,000 hubs, reported ports and remembered devices in all, not counting the devices that their own hub's reset took. An upload that would pass that gets 409 `host_full`, and even its resets aren't applied. Only the agent is told. A hub's reset frees its ports and the devices last seen on them, but a hub is never forgotten, since its old news would no longer be stale. With seven devices on each, there's room for about 1,270 hubs.
- **Clearing goes by when an alert was set aside.** The alert keeps that `acknowledged_at` and `acknowledged_by` if its device returns, or if it's then acknowledged by itself. It can then be cleared, even if that happened after `before`.
