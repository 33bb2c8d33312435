# Reviews

## 2027-01-09, at bca5c66: no bug found

### What was tried
- Odd bodies, build numbers and paths, odd contacts and keys, the studio's routes as a stranger and as
  a volunteer, and repeats under an idempotency key.
- 878 drawn histories of 300 steps over HTTP, against a new model written for this review. They had
  recalls, reused numbers, outages, handing back, and changes of catalog and policy. Every round, coverage
  report and deadline agreed. These ran on a copy with its scheduled rounds put off, so that the model
  knew of every round. All else here ran on the program as committed.
- Twelve callers at once, with six kills. A second server on the same data, and a journal that was cut
  short after a clean stop: both are refused. Data from the release before recalls. A clock that was
  a year ahead and then put right.
- The largest sizes, with evenly spread traits, the longest names, and 80,000 testers in turn. A round
  took up to 1.4 s, a recall 0.4 s, and the server 380 MB, or 950 MB with four coverage reports at once.
  That's more than README.md gives for slow/largest.sh.

### For the owner to decide
Each of these follows NOTES.md, and each could hurt someone. Unless it says otherwise, it begins as
the recall ticket's cases do: Asha (phone a), Bala and Chitra have played build 1, and 7 pairs are
tested.

1. **A late report of a recalled build tests the build that reuses its number.** Publish 2, recall it,
   and publish another 2. Asha reports the 2 that she played before the recall, and 3 pairs are tested
   on a build that nobody has played. Should a recalled number be refused for a while, or a report name
   more than the number?
2. **A recall can't be undone, and a repeat can take the good build.** Publish 2, recall it, and
   publish it properly. All three play it. Send the first `DELETE /builds/2` again, with no idempotency
   key. It gets 204, and publishing 2 once more leaves 0 pairs tested, where there were 7.
3. **Recalling the only build can cost active testers their keys.** Recall build 1, and publish nothing
   for 7 days. All three try to report daily, and get 400. They lose their keys, rest for 14 days, and
   lose later ties. Should deadlines wait while there's no build to report?
4. **A tester who falls back to the previous build can keep others from their pairs for good.** Enroll
   Gita (a), set `key_limit` to 6, and publish a build daily that changes phone a. Each day Asha reports
   `could_not_play` on it, and straight afterwards `played` on the one before. She's neither failing nor
   behind. After 14 days her two phone pairs are stale with `"failing":0`, three seats are free, and
   Gita hasn't been invited. Should failing go by the last report of the newest build?
5. **Failures on a recalled build still rule pairs out** (the open question in NOTES.md). On fresh
   data, with `opponents` 1, four volunteers have the same traits. The two who are invited can't play
   build 1. Recall it, and publish a mended one. A round invites nobody, and their three pairs show
   `"failing":2`.
6. **Recalling a build that was played before the upgrade loses earlier coverage.** On the release
   before recalls, all three play build 1 and then build 200. Upgrade, and recall 200. No pair is tested,
   and none shows as stale. If they play 200 only after the upgrade, all 7 come back.
7. **A leaked key can't be taken back.** After `POST /tokens` for Asha, her old token gets 401, and her
   key is still live.

Also seen, and already accepted by the owner: a rest that begins while the clock is a year ahead lasts
over a year, and a name that returns to the catalog brings its coverage back.

## 2027-01-09, at 03195ba: one bug

This review looked where the one above didn't. Whatever needed days to pass or a full disk ran as a
scene, on the committed `main` with a simulated clock and disk. The rest ran on the built program.

### The bug: on a full disk, testers' reports are refused, and then they lose their keys for silence
**Input.** Begin as the recall ticket's cases do, but without Dev. Asha, Bala and Chitra accept and
report playing build 1, five hours apart, in that order. Five hours before Asha's deadline, the disk
runs out of space: `scenarios.main_host().edit_disk(disk => { disk.free_bytes = 0 })`. All three send a
report every hour. Free the space after 18 hours. The studio makes no call meanwhile.

**The right answer.** All three still have their keys. SPEC.md reclaims keys from silent testers, and
these weren't silent (rule 2 in NOTES.md). An outage of over 6 hours isn't meant to count against
anyone, and they do keep their keys if the server is down for those same 18 hours.

**What it did.** Each report got 507, until a scheduled round withdrew that tester's key at its old
deadline: Asha's after 5 hours, Bala's after 10 and Chitra's after 15. From then on they got 409.
Afterwards all three are `resting` for 14 days. NOTES.md's words, "over 6 hours pass between rounds",
are kept to the letter, since those rounds were saved while no report could be.

It also happens in these ways:
- The ticket's three testers report together, and then the disk is full for 8 days. They try daily, and
  the studio calls `POST /rounds` every hour, or every 4 hours. All three lose their keys on day 7. If
  the studio calls it once a day, they keep them.
- Of 42 testers whose deadlines are 4 hours apart, 6 lost their keys on the first day of a full disk.

They keep their keys under `set_disk_fault(:full)`, which fails every write, so that won't show it.
They also keep them in the first case if Dev is enrolled, and waiting for a seat.

### For the owner to decide
Each was seen, and follows NOTES.md. The numbers go on from the list above, and they begin as it does.

8. **An invitee who never accepts can hold a seat and its pairs for good.** Enroll Gita (d), and set
   `key_limit` to 6, so that Dev is invited. Each day he changes his phone to a, and straight back. That
   ends his invitation with no rest, and the next round gives him a new one. After 14 days he's still
   `invited`, Gita is `waiting`, and phone d is untested. Should changing traits count as declining?
9. **A build that's published under a wrong clock upsets who is behind.** Enroll Gita (a). With the
   clock a year ahead, publish build 2, changing phone a, and then put the clock right and set
   `key_limit` to 6. Asha reports build 1 daily. After 30 days her two phone pairs are still stale, and
   Gita hasn't been invited, as she is on day 3 with a right clock. If the clock was a year behind, Gita
   is invited at once. Should a build's time be corrected, as a seat's deadline is?
10. **An outage of under 6 hours can use up a whole invitation.** On fresh data, set `invitation_hours`
    to 4, invite two people, and stop the server at once for 5 hours. When it starts again, both are
    `resting`, and accepting gets 409.
11. **One tester can fill the free seats by changing their hours.** Set `key_limit` to 20, and enroll 20
    more with phone a, one at each hour from 0 to 19. Asha moves to another of those hours before each
    round. Sixteen are invited as her opponents, though they add no pair, and the limit is reached.
    Should such an invitation end when the tester it was for moves on?

### What else was tried, and held
- A scheduled round at the largest sizes, with Devanagari names and mostly 24 hours each. It took about
  1 s, and key checks didn't wait for it. Then 5,000 testers played 20 builds, with a recall, reports
  during rounds, a rewrite of the journal and a kill. The server took up to 340 MB.
- Data from each of the four earlier layouts, after a stop and after a kill, directly and through each
  release in turn. Going back to the older release is refused.
- A flipped bit, a missing file, a linked data folder, and one that was replaced while in use. Damage
  and writes to a replaced folder are refused. After a kill, a journal that's cut inside its last change
  starts without that change. With 64 MB of memory, enrolling too many gets 507.
- Keys and tokens checked on a new connection just after they end, and races of three accepts, of
  policy changes and of one contact's enrolment.
- The volunteers' routes with a studio token, odd policies and hours, empty catalogs, names with NULs or
  that could run together, the highest build number, secrets in the log, and README.md's example.
- Accepting just after a long outage, and scheduled rounds after the clock is set back by minutes or hours.
