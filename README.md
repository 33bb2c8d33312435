# Playtest keys

An HTTP service that hands out a cricket game's limited test keys so that every pair of phone,
language and network gets tested, and reclaims keys from silent testers.

The studio lists the traits that it cares about, enrolls its volunteers and publishes builds. Every
five minutes, a *round* withdraws silent testers' keys and unanswered invitations. It finds opponents
for anyone who has lost theirs and has a key or an uncovered pair. Then it invites whoever adds the
most untested pairs, along with the opponents whom they need. Nobody is invited before the first
build, so enroll people first. The service sends no mail, so the studio passes on volunteers' tokens
and tells them of invitations and requests.

A tester is *finished* once they've reported and have no uncovered pair. Nobody is dropped for that.
But if a round could use more seats than the limit allows, which is its *shortfall*, it asks finished
testers to hand their keys back, as long as the others keep their opponents. Someone who agrees wins
ties for their next invitation. Someone who refuses or doesn't answer keeps their key, and isn't asked
again for 14 days.

A tester is *behind* if they're still reporting old builds 72 hours after one of those was replaced.
Any other who reports `could_not_play` is *failing* until they play that build or a later one. Both
keep their keys, and others are invited for their pairs. Once two failing testers have a pair, it's
only tried again if they share a third trait, and by someone who doesn't. NOTES.md has the exact rules.

The studio can *recall* the newest build, and publish it again properly. Coverage then goes by the
builds that are left. Plays of the recalled build are forgotten, even if its number is used again, and
everyone keeps their key, invitation and deadlines. Someone who couldn't play it stays failing only
while their last report is `could_not_play`. If no build is left, nobody can report, so no key is
withdrawn. The next build then gives every tester at least `silence_days`.

A number means whichever build has it when a report or a recall arrives. So give a different game a
new number, or a late report of the recalled one will count for it. And only repeat a recall under its
`idempotency-key`, which is kept for a day, or it may take a build that has since got that number.

An *outage* is time in which no round runs, because the server is down, or has no disk space or memory
for reports. Nothing is withdrawn during one. Afterwards the deadlines of keys and invitations move by
its length, from the round before it to the round after. For a key, an outage of 6 hours or less is too
short to count. For an invitation, it's only too short if it's also no more than half of the time that
the invitation was given. If a deadline passes in one that's too short, the next round enforces it.

A name that returns to the catalog brings its coverage back, and builds can't name it while it's
out. So if it changed meanwhile, name it in the `changes` of the next build after it returns.

## Running it

    stet build
    STUDIO_TOKENS=studio:a-long-random-secret tmp/main

`STUDIO_TOKENS` is a list of `name:token` pairs, with commas between them. `HOST`, `PORT` and `DATA`
default to 127.0.0.1, 8080 and ./data. Then, in another shell:

    call() { curl -s -X "$2" "127.0.0.1:8080$3" -H "Authorization: Bearer $1" --json "${4:-}"; echo; }
    studio=a-long-random-secret
    call $studio PUT /catalog '{"phones":["Redmi 12"],"languages":["hi","ta"],"networks":["Jio 4G"]}'
    profile='{"phone":"Redmi 12","language":"hi","network":"Jio 4G","hours":[20,21]}'
    for name in asha bala chitra; do
      reply=$(call $studio POST /volunteers "{\"contact\":\"$name@example.com\",\"profile\":$profile}")
    done
    chitra=$(echo "$reply" | sed 's/.*"token":"\([^"]*\)".*/\1/')
    call $studio POST /builds '{"number":1}'
    call $studio POST /rounds
    call $chitra POST /me/key
    call $chitra POST /me/reports '{"build":1,"outcome":"played"}'
    call $studio GET /coverage

## Routes

Bodies are JSON, and tokens are sent as `Authorization: Bearer`. A profile has a `phone`, a
`language` and a `network` from the catalog, and `hours`, from 0 to 23 in India Standard Time.

| The studio | |
|-|-|
| `PUT /catalog` | Sets the `phones` (up to 2,000), `languages` and `networks` (up to 40 of each). |
| `POST /volunteers` | Enrolls a `contact` with a `profile`, and returns their `id` and `token`. There may be 100,000. |
| `POST /tokens` | Replaces the token of a `contact`. |
| `POST /builds` | Publishes a build's `number`. `"changes":{"phones":["Redmi 12"]}` makes only those traits' pairs stale, `"changes":{}` makes none stale, and leaving it out makes all stale. |
| `DELETE /builds/{number}` | Recalls the newest build. An older one gets 409 `not_newest`, and a number that isn't published gets 404 `unknown_build`. |
| `GET`, `PATCH /policy` | `key_limit` (500, and up to 5,000), `opponents` (2, up to 10), `invitation_hours` (48, up to 720), `silence_days` (7, up to 365), `is_paused`, which stops new invitations, and `handback_limit` (100, up to 5,000), the most requests that a round leaves open. A request lasts `invitation_hours`. |
| `POST /rounds` | Runs a round now, and returns the ids whose seats were `withdrawn`, those that it `invited`, those that it newly `asked`, and the `shortfall`. It's 507 while there's no room for reports. |
| `GET /testers` | Everyone who has a key or an invitation, with their contact, deadline, last report, `has_opponents`, `is_finished` and, if they're asked, `hand_back_by`. |
| `GET /coverage` | Every `uncovered` pair, with `is_stale` if it was tested before, and how many `volunteers`, `testers` (with a key or an invitation) and `failing` testers have it. |

| A volunteer | |
|-|-|
| `GET /me` | Their `status` (`waiting`, `invited`, `testing` or `resting`), `until` when, their `key`, the `newest_build` and, if they're asked for the key, `hand_back_by`. |
| `PUT /me/profile` | Describes them again. An invitee who changes more than their hours loses the invitation, and rests for `invitation_hours`. |
| `POST /me/key` | Accepts an invitation, and returns the `key`. |
| `DELETE /me/key` | Declines an invitation, or gives back a key. With an open request, that counts as handing back. |
| `POST /me/handback` | Hands the key back, with no rest. Without an open request, it's 409 `not_asked`. |
| `DELETE /me/handback` | Refuses, and keeps the key. Without an open request, it's 409 `not_asked`. |
| `POST /me/reports` | Reports a `build` and an `outcome`, which is `played` or `could_not_play`. |
| `DELETE /me` | Leaves for good. |

| Anyone | |
|-|-|
| `GET /catalog` | The traits to choose from. |
| `POST /keys/check` | Says whether a `key` `is_live`. The game asks this before it lets someone play. |
| `GET /healthz` | Says that the server is up. |

## What's proved, and what's tested

Proved, for every route and for scheduled rounds:
- Live keys and open invitations together never exceed the limit. `POST /keys/check` says that a key
  is live exactly when a tester holds it, so the limit is also on the keys that work.
- Before a tester's deadline, or while there's no build, only they can end their key: by leaving, by
  giving it back and resting, or by handing it back when asked.
- A new invitation lasts `invitation_hours`. A new key, and each report, gives the tester
  `silence_days`. Nobody else can move such a deadline, except to put it off by the length of an outage,
  to put a key's off to `silence_days` by publishing a build when there was none, or to start its full
  time again if a wrong clock has left it too far off.
- A request to hand a key back is only opened for a tester who has reported. It lasts
  `invitation_hours`, and its deadline never moves.
- A key only comes from accepting one's own open invitation. Whoever loses an invitation, and doesn't
  leave, rests for at least `invitation_hours` or 14 days, whichever is less.
- A play is saved only for the traits of the caller, who has a key, and whose last report says that
  they played that published build. Their traits can't change while they have the key. Every saved
  play is of a build that's still published.
- A published build is never changed, and only the newest can be recalled.
- A recall takes nobody's key, invitation or request, and moves no deadline.

The next rules are proved of the function that does each job. It's only tested that the route or the
round calls that function and uses its answer, and that nothing else undoes its work. But a build, a
number to recall, a profile, a report or a catalog is proved to reach it as it was sent.
- A build is accepted exactly when its number is the highest and the traits that it names are in the
  catalog. It makes stale every pair with one of those traits, and no other. Without `changes`, it
  makes them all stale. If there was no build, each key's deadline becomes `silence_days` from then,
  unless it's later. Otherwise no key or invitation changes.
- A recall works exactly when it names the newest build, and otherwise changes nothing. It forgets all
  saved plays of that build, and no others. Testers whose last report is of the build that's newest
  again are no longer behind, a failure on the recalled build is forgotten, and nothing else about a key
  or an invitation changes. Which error a refusal gives is only tested, and so is that a late report of
  an older build is saved in case of a recall.
- A build that was just published can always be recalled. That leaves the same pairs tested, the same
  plays, catalog and volunteers, and the same people seated and failing, which is all that the coverage
  report is made from. That the report then comes out the same, with its counts, is only tested.
- The coverage report lists a pair exactly when both traits are in the catalog, and no saved play
  with both is of a build that still qualifies. The counts and `is_stale` are only tested.
- Someone is enrolled, or takes new traits, only if all three are in the catalog. An open invitation
  can always be accepted or declined, and a tester can always report a published build.
- A change of profile begins a rest exactly when it ends an invitation. That lasts `invitation_hours`,
  and doesn't count as letting the invitation go unused.
- A round withdraws exactly the keys and invitations whose time is up, but no key while there's no
  build. It doesn't count a gap since the last round of over six hours or, for an invitation, of over
  half its time. So an invitation that had over half its time left at one round outlasts the next.
  Whatever the clock has done, nobody then has longer left than the time that they were given, plus six
  hours.
- A round invites nobody during a pause or while there's no build. Otherwise it considers exactly those
  who have no key or invitation, aren't resting, and have traits in the catalog. Whom it then picks,
  and that it picks anyone at all, is only tested.
- A pair counts in a volunteer's favour unless it's tested, an invitee has it, a tester who is neither
  failing nor behind has it, or two failing testers have ruled it out for that volunteer. So one tester
  who is failing or behind keeps nobody from a pair. Two failing testers with different third traits
  rule it out for everyone.
- Reports of older builds leave a tester who couldn't play either failing or behind. That playing the
  build or a later one ends their failure is only tested.
- A tester's 72 hours run from the earliest time that any old build they've reported was replaced.
  They're behind exactly when their last report came at or after the end of those hours. Reporting the
  newest build clears the old ones. That is proved one report at a time.
- Everyone whom a round invites has an uncovered pair, or shares an hour with someone who has a key
  or with an invitee who has an uncovered pair.
- Nobody is picked twice in a round, and each pick has an hour with enough opponents. That the picking
  is given everyone's real hours and the policy's `opponents` isn't proved, so each invitation is
  checked again as it's saved.
- Just after a round, only finished testers have open requests, and no more of them than the shortfall
  that it reports or `handback_limit`. If they all handed back, every hour that has enough players
  would still have enough. The shortfall itself, and which of those testers are asked, are only tested.
- Asking, cancelling and ending a request change nothing else about a tester's key or its deadline, and
  neither begin a rest nor count as letting a key go unused. An unanswered request counts as a refusal,
  and a cancelled one doesn't. Nobody is asked in the 14 days after a refusal.
- Handing back and refusing work exactly when the caller has an open request, and otherwise change
  nothing. Handing back ends the key with no rest. Refusing keeps the key and its deadline.

Proved about privacy (src/privacy.stet):
- No reply or refusal to a volunteer depends on anyone else's details, key or plays, or on who else
  is enrolled. No request of theirs changes another's details, key or invitation.
- The studio's routes all need a studio token. The public ones show only the catalog, and whether a
  key that the caller already knows is live.
- The proof stops at signing in, at replies that are repeated for an idempotency key, and at the few
  lines of `save` and `show_me` that send its answers, which are all only tested. It says nothing of
  timing. Whether someone is invited or asked does depend on the others, and an id hints at how many
  enrolled earlier.

The proofs assume that the store's tables work as documented, that the data began empty, and that a
request doesn't run out of time or memory. Their deadlines are by the machine's clock. That a seat
lasts for its real time when that clock jumps by days is only tested (src/clock.tests).

Data from an older release holds less. One from before recalls saved only the newest build played with
each phone, language and network. So if you recall a build that was played before that upgrade, those
testers' earlier plays don't come back. And where a release didn't keep track of who is behind or
failing, that goes by a tester's last report.

Checked on every change: every new invitation has enough opponents (the count that this uses is
proved), every key or invitation has a volunteer, and only the studio sets the catalog and the
policy, or publishes or recalls a build.

Only tested: that the most useful people are picked, and in what order of ties, that lost opponents
are replaced for all who need them, the `is_finished` that the studio is shown, that rounds run every
five minutes, that none runs while there's no room for reports, that a policy is saved as it was sent,
and what survives races and crashes.
src/history.tests takes requests and whole rounds through drawn histories of several weeks, with
outages, recalls and changes of policy, and compares each step with a slow model of NOTES.md. The
picking is greedy, so another set of people might cover more.
Whether someone really owns a phone, or really played, is taken on their word.

test/full_size.py runs the built server with 40,000 volunteers and 500 keys, where a round takes about
0.15 s. At the largest sizes (slow/largest.sh), a round takes under a second, and the server up to
300 MB. A recall takes under 0.1 s. Builds are kept unless they're recalled, and rounds, `GET /testers`
and the coverage report read them all. Each thousand that name 1,800 phones add up to 0.15 s to those,
and 140 MB to the server. The numbers of the builds that each phone, language and network played
together are kept too, in case of a recall.

test/full_memory.py fills the built server's memory. A full disk is only tested on a simulated one.
