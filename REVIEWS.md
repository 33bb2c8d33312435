# Reviews

## 2027-01-09, at bca5c66: no bug found

### What was tried
- Odd bodies, build numbers and paths, odd contacts and keys, the studio's routes as a stranger and as
  a volunteer, and repeats under an idempotency key.
- 878 drawn histories of 300 steps over HTTP, against a new model written for this review. They had
  recalls, reused numbers, outages, handing back, and changes of catalog and policy. Every round, coverage
  report and deadline agreed. These ran on a copy with its scheduled rounds put off, so that the model
  knew of every round. All else here ran on the program as committed.
- Twelve callers at once, with six kills. A second server on the same data, and a journal that was cut
  short after a clean stop: both are refused. Data from the release before recalls. A clock that was
  a year ahead and then put right.
- The largest sizes, with evenly spread traits, the longest names, and 80,000 testers in turn. A round
  took up to 1.4 s, a recall 0.4 s, and the server 380 MB, or 950 MB with four coverage reports at once.
  That's more than README.md gives for slow/largest.sh.

### For the owner to decide
Each of these follows NOTES.md, and each could hurt someone. Unless it says otherwise, it begins as
the recall ticket's cases do: Asha (phone a), Bala and Chitra have played build 1, and 7 pairs are
tested.

1. **A late report of a recalled build tests the build that reuses its number.** Publish 2, recall it,
   and publish another 2. Asha reports the 2 that she played before the recall, and 3 pairs are tested
   on a build that nobody has played. Should a recalled number be refused for a while, or a report name
   more than the number?
2. **A recall can't be undone, and a repeat can take the good build.** Publish 2, recall it, and
   publish it properly. All three play it. Send the first `DELETE /builds/2` again, with no idempotency
   key. It gets 204, and publishing 2 once more leaves 0 pairs tested, where there were 7.
3. **Recalling the only build can cost active testers their keys.** Recall build 1, and publish nothing
   for 7 days. All three try to report daily, and get 400. They lose their keys, rest for 14 days, and
   lose later ties. Should deadlines wait while there's no build to report?
4. **A tester who falls back to the previous build can keep others from their pairs for good.** Enroll
   Gita (a), set `key_limit` to 6, and publish a build daily that changes phone a. Each day Asha reports
   `could_not_play` on it, and straight afterwards `played` on the one before. She's neither failing nor
   behind. After 14 days her two phone pairs are stale with `"failing":0`, three seats are free, and
   Gita hasn't been invited. Should failing go by the last report of the newest build?
5. **Failures on a recalled build still rule pairs out** (the open question in NOTES.md). On fresh
   data, with `opponents` 1, four volunteers have the same traits. The two who are invited can't play
   build 1. Recall it, and publish a mended one. A round invites nobody, and their three pairs show
   `"failing":2`.
6. **Recalling a build that was played before the upgrade loses earlier coverage.** On the release
   before recalls, all three play build 1 and then build 200. Upgrade, and recall 200. No pair is tested,
   and none shows as stale. If they play 200 only after the upgrade, all 7 come back.
7. **A leaked key can't be taken back.** After `POST /tokens` for Asha, her old token gets 401, and her
   key is still live.

Also seen, and already accepted by the owner: a rest that begins while the clock is a year ahead lasts
over a year, and a name that returns to the catalog brings its coverage back.
