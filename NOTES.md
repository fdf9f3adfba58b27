# Notes

## Open questions about the spec

- **Whose generation does a notification carry?** It's read as that of the hub which the notification names, since that hub is the parent of the port and its device.
- **Can sequence numbers be compared across ports?** The spec only compares them on one port. But something has to decide when two ports claim one device, and whether news from below a hub is from before its reset or after. So an agent should number all of its host's notifications from one rising counter. Nothing else compares them across ports.
- **How is a reset reported?** By any message that gives a hub a newer generation.
- **Does a reset raise the generations of the hubs below it?** Not here, since only the agent knows their numbers. It should report each of those resets too. If it doesn't, their old devices are still detached, and their late news is ignored if it's numbered before the reset. That fails in one case: such a hub comes back under another parent, while news from before the reset is still on its way. Nothing then shows that the news is old, so it counts until the port's next notification.
- **When has a storm settled?** After a minute in which none of the host's hubs has reset.
- **How are technicians alerted?** The spec names no mail or pager, so an alert is listed for them, and logged.

## Rules that must always hold

1. A notification from before its hub's latest reset changes nothing.
2. A reset raises the hub's generation, and detaches everything below it.
3. A host's tree is a forest: a device is on at most one port, a port holds at most one device, nothing is below itself, and no port's number is over its hub's declared count.
4. The order of arrival doesn't matter within a generation. On one port the higher sequence number wins, and different ports reach the same tree.
5. A device that a storm took and that stays missing gets one alert. One that came back in time gets none.
6. An agent changes only its own host's tree, and a retired host's key does nothing.
7. Only a technician who is signed in sees trees, history or alerts.
