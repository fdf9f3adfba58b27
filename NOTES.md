# Notes

## Open questions about the spec

- **Whose generation does a notification carry?** It's read as that of the hub which the notification names, since that hub is the parent of the port and its device.
- **Can sequence numbers be compared across ports?** The spec only compares them on one port. But something has to decide when two ports claim one device, and whether news from below a hub is from before its reset or after. So an agent has to number all of its host's notifications from one rising counter, and a hub before what's below it, as README.md says under Numbering. Can the real agents do that? If they number from the bottom up, devices stay out of the tree after a reset. Taking that news would bring back lost devices for an agent that misses a lower hub's reset, since the two send the same messages.
- **How is a reset reported?** By any message that gives a hub a newer generation.
- **Does a reset raise the generations of the hubs below it?** Not here, since only the agent knows their numbers. It should report each of those resets too. If it doesn't, their old devices are still detached, and their late news is ignored if it's numbered before the reset. That fails in one case: such a hub comes back under another parent, while news from before the reset is still on its way. Nothing then shows that the news is old, so it counts until the port's next notification.
- **Should a declaration have a number?** The spec gives it none, so an old one that's sent again can't be told from a correction. The last to arrive wins.
- **When has a storm settled?** After `SETTLE_TIME`, a minute by default, in which none of the host's hubs has reset.
- **How are technicians alerted?** The spec names no mail or pager, so an alert is listed for them, and logged.

## Rules that must always hold

1. A notification from before its hub's latest reset changes nothing.
2. A reset raises the hub's generation, and detaches everything below it.
3. A host's tree is a forest: a device is on at most one port, a port holds at most one device, nothing is below itself, and no port's number is over its hub's declared count.
4. The order of arrival doesn't matter within a generation. On one port the higher sequence number wins, and different ports reach the same tree.
5. A device that a storm took and that stays missing gets one alert. One that came back in time gets none.
6. An agent changes only its own host's tree, and a retired host's key does nothing.
7. Only a technician who is signed in sees trees, history or alerts.
8. An upload changes nothing when it's sent again, whatever resets and notifications came between, as long as its host remembers the devices that it names (below).
9. A device that belongs in the tree is there, in any order of arrival, if its agent keeps to README.md's numbering.

## Other rules

- A device that two ports claim is on the one with the higher sequence number. If it then leaves that port, or that port's hub resets, it doesn't return to the other, even if the other's news arrives late or again.
- A host remembers every device that a port still reports. Of the rest, it remembers the 1,000 with the highest numbers that left their ports, and another 1,000 that their own hub's reset took. Old news of any other counts as new.
- If an agent uses one number twice, names and port numbers break the tie, and a device beats an empty port.
- Hubs that are reported to be below each other are all left out of the tree until later news breaks the loop. Refusing the last report would lose it when two hubs really swap places.
- A port that's reported to hold a root hub is shown as empty.
- A hub's notifications are kept if they overtake its declaration, and show once it's declared and attached. One for a port that it turns out not to have never shows.
- The last declaration of a hub to arrive wins, so a wrong count can be corrected. A repeat of the wrong one undoes that.
- A hub that's unplugged or moved with no reset keeps its devices, which show again when it does. Those that were numbered before a reset of a hub that's now above them, or whose news arrived before a reset of one that was, have to be reported again.
- A malformed message gets its whole upload a 400, and nothing in it is applied.
- A host may have 20,000 hubs, reported ports and remembered devices in all, not counting the devices that their own hub's reset took. An upload that would pass that gets 409 `host_full`. A hub's reset frees its ports and the devices last seen on them.
- The history has each upload's net change, timed by its arrival. So a device that comes and goes in one upload isn't in it. Nothing in it is ever deleted.
- A storm begins when a reset arrives, and each further reset on that host prolongs it. So a hub that never stops resetting holds back its host's alerts.
- When a storm settles, a device that's out of the tree gets an alert if it left during the storm, or up to `SETTLE_TIME` before. So does one that left earlier along with its hub, if that hub is back or gets an alert too. Any other counts as unplugged on purpose.
- Retiring a host ends its storm with no alerts, and frees its name. Alerts that it already has stay open until they're acknowledged.
- An admin can't be removed, and technicians whom an admin adds aren't admins. To add another admin, start the server with a new `ADMIN_NAME`.
