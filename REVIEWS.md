# Reviews

## 2027-01-07, of 66e1fe1

One bug. It was seen on the built server, with `SETTLE_TIME=1s`, as was each gap below. `a/1=c #4 g1` is a notification for port 1 of `a`, with sequence 4 and `parent_generation` 1. With no `g`, that's 0.

### Bug: moving a hub brings back a device that a reset took, and closes its alert

Hub `a` flickers twice, and `probe` doesn't survive the second time. The agent can't report the resets of the lower hub `c`, which README.md allows, and one notification is late. Send these uploads to a new host:

1. Declare `root` (a root), `a` and `c` with 4 ports each, with `root/1=a #1`, `a/1=c #2` and `c/1=probe #3`.
2. Reset `a` to 1, with `a/1=c #4 g1`.
3. Reset `a` to 2, with `a/1=c #6 g2`.
4. `c/1=probe #5`, which was sent between the two resets.
5. Let the storm settle. All of the news is in, the tree is `root`, `a` and `c`, and `probe` has an open alert. That's right.
6. A technician moves `c` to another port: `a/1=(empty) #7 g2` and `root/2=c #8`.

**The right answer:** `probe` stays out of the tree, and its alert stays open. SPEC.md says that a reset detaches everything below it, and nothing has reported `probe` since. NOTES.md says that such late news "is ignored if it's numbered before the reset". Its one exception is a hub that comes back under another parent while news is still on its way, and here none is. With upload 4 sent before upload 3, the program gives this answer.

**What it did:** after upload 6 the tree has `probe` on `c/1`, the history says that it was `attached`, and its alert has a `returned_at`. No alert is open, so a dead device shows as working. It stays so until `c/1` is reported again or a reset takes it.

NOTES.md's line on moved hubs names the devices that have to be reported again, and `probe` is in neither group. But that line doesn't say that a device which a reset took can return.

### Gaps for the owner to decide

README.md or NOTES.md gives each of these, so they aren't counted as bugs. In the first six, a device is missing and no alert is open.

1. **A hub that dies in a long power cut gets no alert.** Hubs `a` and `b` are reported gone from `root`. More than `SETTLE_TIME` later, `a` returns and resets, and `b` doesn't. Neither `b` nor its devices get one.
2. **Clearing can turn "set aside" into "closed for good".** Acknowledge dead hub `a`'s alert by itself, and clear. `disk` and `c`, which were behind it, become repairs of their own. Acknowledge those, and bring `a` back empty: nothing opens again. With no clearing, acknowledging `a`'s repair, `disk`, `c` and `probe` all do. NOTES.md's second open question gives the split, but not this result.
3. **Alerts can stay set aside for ever.** That happens if a dead hub is replaced first and its repair is acknowledged afterward, or if the spare goes on another port. Clearing doesn't take those alerts either.
4. **News that's over `SETTLE_TIME` late loses an alert.** After a long cut, `a`'s reset arrives and the storm settles. Only then does `root/1=a` arrive, without `a`'s disk, which gets no alert. Nor does a device whose port is reported empty just after its storm has settled.
5. **A lower hub that moves while old news is on its way shows a dead device.** It's the bug's input, with `root/2=c #6` in upload 3 and no upload 6. `probe` is in the tree, with no alert.
6. **A hub that's replugged with no reset shows its old devices,** whether or not they're still on it.
7. **Order can matter on a busy host,** though SPEC.md says that it doesn't. Pass 1,200 devices through `root/1`, numbered from 100. Then send `root/1=disk #10` and `root/2=disk #5` as two uploads. In that order the disk is on port 2, since the host has forgotten #10. In the other, it's out of the tree.
8. **An agent that numbers each port by itself loses devices that are there.** Send `a/1=disk #1 g1` and then `root/1=a #1 g1`, and the disk is out of the tree. SPEC.md only compares numbers on one port, so check that the real agents keep to README.md's numbering.
9. **Clearing goes by when an alert was set aside.** If its device returns after `before`, it's still cleared, though it could have opened again until then.

### What else was tried, with no bug found

- 200 hosts of random plugs, storms, and shuffled and repeated uploads, by an agent that reports every reset. Acknowledgements and clearings were mixed in. The trees, history, alerts and repairs were checked against a new model.
- Odd names (`NULL`, quotes, braces, slashes, emoji), the largest numbers, malformed JSON, odd values of `before`, a `before` that equals an entry's `at`, and wrong or missing passwords.
- Strangers, agents' keys and plain technicians on routes that aren't theirs. Issuing keys at once, and during a retirement. An agent's key after its admin changed their password, or was removed.
- Killing the server during a storm, with alerts set aside, and during a clearing, which then cleared nothing.
- A flicker on 200 hosts of 60 devices at once, and a repair of 108,000 alerts. No call took much over 2 s.
- Clearing 3 million entries, with uploads to that host on a second server. It took 4.6 s, and nothing got a 503.
