# Reviews

## 2027-01-07, of 66e1fe1

One bug. It was seen on the built server, with `SETTLE_TIME=1s`, as was each gap below. `a/1=c #4 g1` is a notification for port 1 of `a`, with sequence 4 and `parent_generation` 1. With no `g`, that's 0.

### Bug: moving a hub brings back a device that a reset took, and closes its alert

Hub `a` flickers twice, and `probe` doesn't survive the second time. The agent can't report the resets of the lower hub `c`, which README.md allows, and one notification is late. Send these uploads to a new host:

1. Declare `root` (a root), `a` and `c` with 4 ports each, with `root/1=a #1`, `a/1=c #2` and `c/1=probe #3`.
2. Reset `a` to 1, with `a/1=c #4 g1`.
3. Reset `a` to 2, with `a/1=c #6 g2`.
4. `c/1=probe #5`, which was sent between the two resets.
5. Let the storm settle. All of the news is in, the tree is `root`, `a` and `c`, and `probe` has an open alert. That's right.
6. A technician moves `c` to another port: `a/1=(empty) #7 g2` and `root/2=c #8`.

**The right answer:** `probe` stays out of the tree, and its alert stays open. SPEC.md says that a reset detaches everything below it, and nothing has reported `probe` since. NOTES.md says that such late news "is ignored if it's numbered before the reset". Its one exception is a hub that comes back under another parent while news is still on its way, and here none is. With upload 4 sent before upload 3, the program gives this answer.

**What it did:** after upload 6 the tree has `probe` on `c/1`, the history says that it was `attached`, and its alert has a `returned_at`. No alert is open, so a dead device shows as working. It stays so until `c/1` is reported again or a reset takes it.

NOTES.md's line on moved hubs names the devices that have to be reported again, and `probe` is in neither group. But that line doesn't say that a device which a reset took can return.

### Gaps for the owner to decide

README.md or NOTES.md gives each of these, so they aren't counted as bugs. In the first six, a device is missing and no alert is open.

1. **A hub that dies in a long power cut gets no alert.** Hubs `a` and `b` are reported gone from `root`. More than `SETTLE_TIME` later, `a` returns and resets, and `b` doesn't. Neither `b` nor its devices get one.
2. **Clearing can turn "set aside" into "closed for good".** Acknowledge dead hub `a`'s alert by itself, and clear. `disk` and `c`, which were behind it, become repairs of their own. Acknowledge those, and bring `a` back empty: nothing opens again. With no clearing, acknowledging `a`'s repair, `disk`, `c` and `probe` all do. NOTES.md's second open question gives the split, but not this result.
3. **Alerts can stay set aside for ever.** That happens if a dead hub is replaced first and its repair is acknowledged afterward, or if the spare goes on another port. Clearing doesn't take those alerts either.
4. **News that's over `SETTLE_TIME` late loses an alert.** After a long cut, `a`'s reset arrives and the storm settles. Only then does `root/1=a` arrive, without `a`'s disk, which gets no alert. Nor does a device whose port is reported empty just after its storm has settled.
5. **A lower hub that moves while old news is on its way shows a dead device.** It's the bug's input, with `root/2=c #6` in upload 3 and no upload 6. `probe` is in the tree, with no alert.
6. **A hub that's replugged with no reset shows its old devices,** whether or not they're still on it.
7. **Order can matter on a busy host,** though SPEC.md says that it doesn't. Pass 1,200 devices through `root/1`, numbered from 100. Then send `root/1=disk #10` and `root/2=disk #5` as two uploads. In that order the disk is on port 2, since the host has forgotten #10. In the other, it's out of the tree.
8. **An agent that numbers each port by itself loses devices that are there.** Send `a/1=disk #1 g1` and then `root/1=a #1 g1`, and the disk is out of the tree. SPEC.md only compares numbers on one port, so check that the real agents keep to README.md's numbering.
9. **Clearing goes by when an alert was set aside.** If its device returns after `before`, it's still cleared, though it could have opened again until then.

### What else was tried, with no bug found

- 200 hosts of random plugs, storms, and shuffled and repeated uploads, by an agent that reports every reset. Acknowledgements and clearings were mixed in. The trees, history, alerts and repairs were checked against a new model.
- Odd names (`NULL`, quotes, braces, slashes, emoji), the largest numbers, malformed JSON, odd values of `before`, a `before` that equals an entry's `at`, and wrong or missing passwords.
- Strangers, agents' keys and plain technicians on routes that aren't theirs. Issuing keys at once, and during a retirement. An agent's key after its admin changed their password, or was removed.
- Killing the server during a storm, with alerts set aside, and during a clearing, which then cleared nothing.
- A flicker on 200 hosts of 60 devices at once, and a repair of 108,000 alerts. No call took much over 2 s.
- Clearing 3 million entries, with uploads to that host on a second server. It took 4.6 s, and nothing got a 503.

## 2027-01-07, a second review, of f3a7617

One more bug. The code hasn't changed since the review above, so its bug is still open. The notation is the same, and all of this was seen on the built server, with `SETTLE_TIME=1s`.

The bug and the gaps each begin with a new host. Its first upload declares `root` (a root), `a` and `b` with 4 ports each, with `root/1=a #1`, `root/2=b #2` and `a/1=disk #3`.

### Bug: a dead device loses its alert for good when its hub is replugged with no reset

A storm takes hub `a` and its disk. A technician replugs `a`, but the disk is dead. The agent keeps to README.md's numbering, and nothing is late or out of order.

1. Reset `b` to 1, with `root/1=(empty) #4`.
2. Let the storm settle. `a` and `disk` have open alerts, which is right.
3. Upload `root/1=a #5`.
4. At once, upload `a/1=(empty) #6`, as the numbering's third rule asks.

**The right answer:** `disk` has an open alert, either its old one or a new one. A storm took it, and it never came back (SPEC.md, and NOTES.md's rules 5 and 11). NOTES.md lets a replugged hub show its old devices for a while, but says that one that's still missing "has its alert closed as returned, and then gets a new one". If #5 and #6 come in one upload, or #6 comes first, the program keeps the alert open.

**What it did:** the disk is out of the tree, but its only alert has a `returned_at`, and no repair is listed. It gets no new alert, even when a later storm settles. The same happens if `a`'s repair is acknowledged after step 2: the disk's alert is set aside, and never opens again.

This goes beyond gap 6 above, since here the agent does report that the device has gone.

### More gaps for the owner to decide

README.md or NOTES.md gives the rule behind each of these, so they aren't counted as bugs.

10. **Devices that were taken off an unplugged hub get alerts in the next storm, however much later.** Unplug `a` on purpose, and replug it without the disk: `root/1=(empty) #4`, and then `root/1=a #5` with `a/1=(empty) #6`. Wait, and reset `b`. The disk gets an alert.
11. **Those devices pile up with no limit until a storm comes.** One hub was replugged again and again, with 250 new devices each time. After 500,000 devices, one reset of `b` raised an alert for each. After a million, that reset got a 500 for lack of memory each time that it was sent, and `b`'s device stayed in the tree. Clearing the host didn't help. This would be a bug if a real host could see that many between storms.
12. **A device that's plugged in and lost within one upload leaves no alert.** Send `a/2=cam #4` and `a/1=disk #5 g1` together, and `cam` gets none. As two uploads, it does. So an agent that saves up its messages while it's offline can hide a loss.
13. **A host that tests hubs fills up.** After 1,266 different hubs with 7 devices each had passed through one port, the next got 409 `host_full`. So did another hub's reset in the same upload. Only the agent is told, and technicians still see the last hub that was accepted.
14. **An agent that loses its counters freezes its hubs' part of the tree,** even with a new key. With `a` in generation 3, its reset to 1 and `a/1=(empty) #1 g1` are stale. The disk still shows, and technicians get no sign of it.
15. **A wrong declaration drops devices with no alert.** Declaring `root` again without `is_root` empties the tree. And `a/7=cam #4` is refused, so `cam` still doesn't show once `a`'s count is corrected to 7.
16. **Gap 3 has a third way in.** Hub `c` on `a/2` dies, and its repair is acknowledged. Then `a` dies, and so is its repair. Both are replaced, on the same ports. The alert of the device that was on `c` stays set aside, though it's still missing.

### What else was tried, with no bug found

- 180 hosts with two roots, whose hubs died, moved and came back on other ports. Each upload had one message, and they were shuffled and repeated. Every tree matched the real hubs. Where a returning hub's reset was reported, with or without those below it, so did the alerts, and the history added up to the tree. Where it wasn't, as in the bug, 7 hosts of 60 lost an alert.
- Settling, acknowledging and retiring while uploads never paused: 16 at a time to a host of 60 devices, and 4 to one of 6,000. Nothing was held up, and nothing got a 503.
- Cutting the server off from its database for 20 s during a storm. Calls got 503, and the alert came as soon as it was back.
- Upgrading a database from c5bb42c, with open alerts, a storm and a power cut under way.
- Walking the paged lists one item at a time, acknowledging between pages, and odd limits and cursors.
- An admin removing themselves by other spellings of their id, odd names for accounts and hosts, old sessions after a new password, and an `ADMIN_NAME` that a technician has. `GET /technicians` calls a field `shut` that `POST /technicians` calls `disabled`, but nothing here sets it.
- Keys for 1,100 hosts from one admin, and 1,050 keys in turn for one host.
