# Notes

## Rules that must always hold

1. A notification from before its hub's latest reset changes nothing.
2. A reset raises the hub's generation, and detaches everything below it.
3. A host's tree is a forest: a device is on at most one port, a port holds at most one device, nothing is below itself, and no port's number is over its hub's declared count.
4. The order of arrival doesn't matter among notifications in their hubs' current generations. On one port the higher sequence number wins, and different ports reach the same tree.
5. A device that a storm took and that stays missing gets exactly one alert, even if the storm never ends. One that came back in time gets none.
6. An agent changes only its own host's tree, and a retired host's key does nothing.
7. Only a technician who is signed in sees trees, history, alerts or repairs.
8. An upload changes nothing when it's sent again, whatever resets and notifications came between, as long as its host remembers the devices that it names (below).
9. A device that belongs in the tree is there, in any order of arrival, if its agent keeps to README.md's numbering.
10. At least one admin always remains.
11. A device that doesn't return with its hub from a power cut gets an alert, whichever was reported gone first, within `SETTLE_TIME`.
12. Every open alert is in exactly one listed repair.
13. No alert stays set aside once its hub is back in the tree, even if the acknowledgement and the upload arrive together.
14. Acknowledging a repair closes nothing outside it, and reopening never gives a device a second alert.
15. Clearing takes nothing from its `before` or later, and nothing of another host's. Open alerts and the tree stay, and an id is never used again.
16. Nothing is cleared unless an admin asks, and gives their own password.
17. Clearing never changes the listed repairs.
18. Replugging or moving a hub never loses the alert of a device that's still missing, apart from the limit at the end of README.md's "Numbering".

## Other rules

- A hub resets with any message that gives it a newer generation, apart from a notification that's refused for its port or device.
- A reset doesn't raise the generations of the hubs below it. If the agent doesn't report their resets too, their old devices are still detached, and their late news is ignored if it's numbered before the reset, wherever their hub is moved to. README.md gives the limit.
- The order of arrival can matter for a notification that brings news of a reset. With `a` on `root` in generation 0, send `root/1=a` and `a/1=disk` in generation 1, both as number 1. The disk shows only if its news comes second. With README.md's numbering, every order ends the same once all of the news is in.
- A device that two ports claim is on the one with the higher sequence number. If it then leaves that port, or that port's hub resets, it doesn't return to the other, even if the other's news arrives late or again.
- A host remembers every device that a port still reports. Of the rest, it remembers the 1,000 with the highest numbers that left their ports, and another 1,000 that their own hub's reset took. Old news of any other counts as new.
- If an agent uses one number twice, names and port numbers break the tie, and a device beats an empty port.
- Hubs that are reported to be below each other are all left out of the tree until later news breaks the loop. Refusing the last report would lose it when two hubs really swap places.
- A port that's reported to hold a root hub is shown as empty.
- A hub's notifications are kept if they overtake its declaration, and show once it's declared and attached. One for a port that it turns out not to have doesn't show, but still takes its device off an earlier port.
- A declaration has no number. The last of a hub's to arrive wins, so a wrong count can be corrected. A repeat of the wrong one undoes that.
- A hub that's unplugged or moved with no reset keeps its devices, which show again when it does. Those that were numbered before a reset of a hub that is or was above them, or whose news arrived before a reset of one that was, have to be reported again.
- So a replugged hub shows its old devices until its reset's news arrives, or their ports'. One that's still missing has its alert closed as returned, and then gets a new one, whose `missing_since` is when it left again.
- A malformed message gets its whole upload a 400, and nothing in it is applied.
- A host may have 20,000 hubs, reported ports and remembered devices in all, not counting the devices that their own hub's reset took. An upload that would pass that gets 409 `host_full`. A hub's reset frees its ports and the devices last seen on them.
- A hub is never forgotten, since its old news would no longer be stale. So a host that sees thousands of different hubs fills up for good.
- The history has each upload's net change, timed by its arrival. So a device that comes and goes in one upload isn't in it. An entry stays until an admin clears it.
- A storm begins when a reset arrives, and settles once `SETTLE_TIME` has passed with no further reset on that host.
- When a storm settles, a device that's out of the tree gets an alert if it left during the storm, or up to `SETTLE_TIME` before. So does one that left earlier along with its hub, if that hub returned from a cut or gets an alert too, and so does a hub that left within `SETTLE_TIME` of one that returned from a cut. Any other counts as unplugged on purpose. So a port that's reported empty after a storm has settled raises no alert, unless its device was in doubt (README.md), or its hub leaves or another storm begins within `SETTLE_TIME`.
- A hub's first return decides whether what left along with it was unplugged on purpose. That stands even if the hub leaves again at once, or if a lower hub that was taken off it returns in a storm later.
- A device only counts as a hub in a cut if it had been declared, or had news of its own, by the time that it left. Only its latest leaving counts.
- Only an upload's net change counts for alerts and repairs. A device that one upload brings back and takes away again hasn't returned, and one that it takes away and puts back on the same port hasn't been attached.
- An alert is listed for technicians, and logged, as is its reopening. It isn't sent anywhere.
- A missing device whose hub is missing too, but has no alert, is a repair of its own, with an empty path.
- An alert stays set aside under the cause that it was acknowledged with, even if a hub further up then goes missing, is acknowledged or returns.
- Alerts are set aside even if their dead hub has been replaced already. They open again whenever a device is next attached on that port, even the same replacement after a flicker.
- An alert that's set aside keeps that `acknowledged_at` and `acknowledged_by` if its device returns, or if it's then acknowledged by itself. It can then be cleared, and clearing goes by that time.
- A device whose alert was cleared while it's missing gets no other, unless it returns and is lost again.
- Retiring a host ends its storm, raises no more alerts, and frees its name. Alerts and repairs that it already has stay open until they're acknowledged.
- Technicians whom an admin adds aren't admins. To add another admin, start the server with a new `ADMIN_NAME`.
- Only another admin can remove an admin, and has to give their own password. The removed account's sessions end at once. The hosts' keys that it issued still work, the alerts that it acknowledged stay so, and its `ADMIN_NAME` doesn't bring it back.
