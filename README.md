# Playtest keys

This HTTP service hands out a cricket game's limited test keys, so that every pair of phone, language
and network gets tested. It invites the volunteers who add the most untested pairs, makes sure that
each has opponents online, and takes keys back from testers who go silent.

## Running it

Build the server and start it:

    stet build
    STUDIO_TOKENS=studio:a-long-random-secret tmp/main

`STUDIO_TOKENS` is a list of `name:token` pairs, with commas between them. `HOST`, `PORT` and `DATA`
default to 127.0.0.1, 8080 and ./data.

Then run this in another shell. The studio lists two phones, enrolls three volunteers who have the
first, publishes a build and invites them. Chitra accepts her key and plays.

    studio=a-long-random-secret
    call() {
      curl -s -w ' %{http_code}\n' -X "$2" "127.0.0.1:8080$3" -H "Authorization: Bearer $1" --json "${4:-}"
    }

    call $studio PUT /catalog '{"phones":["Redmi","Galaxy"],"languages":["hi"],"networks":["Jio"]}'
    profile='{"phone":"Redmi","language":"hi","network":"Jio","hours":[20,21]}'
    for name in asha bala chitra; do
      reply=$(call $studio POST /volunteers "{\"contact\":\"$name@example.com\",\"profile\":$profile}")
    done
    echo "$reply"
    chitra=$(echo "$reply" | sed 's/.*"token":"\([^"]*\)".*/\1/')
    call $studio POST /builds '{"number":1}'
    call $studio POST /rounds
    call $chitra POST /me/key
    call $chitra POST /me/reports '{"build":1,"outcome":"played"}'
    call $studio GET /coverage

It prints each reply with its status. Here `…` stands for an id, a secret or a time. If one of the
server's own rounds gets in first, this one's `invited` is empty.

     204
    {"id":"…","token":"…"} 201
     204
    {"withdrawn":[],"invited":["…","…","…"],"asked":[],"shortfall":0} 200
    {"id":"…","contact":"chitra@example.com","profile":{"phone":"Redmi","language":"hi","network":"Jio","hours":[20,21]},"status":"testing","until":"…","key":"…","newest_build":1} 200
     204
    {"pairs":5,"tested":3,"uncovered":[{"phone":"Galaxy","language":"hi","is_stale":false,"volunteers":0,"testers":0,"failing":0},{"phone":"Galaxy","network":"Jio","is_stale":false,"volunteers":0,"testers":0,"failing":0}]} 200

Asha is invited for her three pairs, and Bala and Chitra as her opponents. Chitra's play tests those
pairs, which leaves the two with the Galaxy uncovered.

## How it works

Every five minutes, a *round* withdraws silent testers' keys and unanswered invitations. It finds
opponents for those who have lost theirs, and then invites whoever adds the most untested pairs.
Nobody is invited before the first build, so enroll people first. The service sends no mail, so the
studio passes on volunteers' tokens, and tells them when they're invited or asked for their key.

A new build makes the pairs that it changes *stale*, so they need testing again. The studio can
*recall* the newest build, and coverage then goes by the builds that are left.

A tester who can't play a build is *failing*, and one who still reports old builds after 72 hours is
*behind*. Both keep their keys, and others are invited for their pairs. A tester who has nothing left
to test is *finished*. When a round could use more seats than the limit allows, it asks finished
testers to hand their keys back, and they may refuse.

NOTES.md has the exact rules.

## Routes

Bodies are JSON, and tokens are sent as `Authorization: Bearer`. A profile has a `phone`, a
`language` and a `network` from the catalog, and `hours`, from 0 to 23 in India Standard Time.

| The studio | |
|-|-|
| `PUT /catalog` | Sets the `phones` (up to 2,000), `languages` and `networks` (up to 40 of each). |
| `POST /volunteers` | Enrolls a `contact` with a `profile`, and returns their `id` and `token`. There may be 100,000. |
| `POST /tokens` | Replaces the token of a `contact`. |
| `POST /builds` | Publishes a build's `number`. `"changes":{"phones":["Redmi 12"]}` makes only those traits' pairs stale, `"changes":{}` makes none stale, and leaving it out makes all stale. |
| `DELETE /builds/{number}` | Recalls the newest build. An older one gets 409 `not_newest`, and a number that isn't published gets 404 `unknown_build`. |
| `GET`, `PATCH /policy` | `key_limit` (500, and up to 5,000), `opponents` (2, up to 10), `invitation_hours` (48, up to 720), `silence_days` (7, up to 365), `is_paused`, which stops new invitations, and `handback_limit` (100, up to 5,000), the most requests that a round leaves open. A request lasts `invitation_hours`. |
| `POST /rounds` | Runs a round now, and returns the ids whose seats were `withdrawn`, those that it `invited`, those that it newly `asked`, and the `shortfall`. It's 507 while the disk or the memory is full. |
| `GET /testers` | Everyone who has a key or an invitation, with their contact, deadline, last report, `has_opponents`, `is_finished` and, if they're asked, `hand_back_by`. |
| `GET /coverage` | Every `uncovered` pair, with `is_stale` if it was tested before, and how many `volunteers`, `testers` (with a key or an invitation) and `failing` testers have it. |

| A volunteer | |
|-|-|
| `GET /me` | Their `status` (`waiting`, `invited`, `testing` or `resting`), `until` when, their `key`, the `newest_build` and, if they're asked for the key, `hand_back_by`. |
| `PUT /me/profile` | Describes them again. An invitee who changes more than their hours loses the invitation, and rests for `invitation_hours`. |
| `POST /me/key` | Accepts an invitation, and returns the `key`. |
| `DELETE /me/key` | Declines an invitation, or gives back a key. With an open request, that counts as handing back. |
| `POST /me/handback` | Hands the key back, with no rest. Without an open request, it's 409 `not_asked`. |
| `DELETE /me/handback` | Refuses, and keeps the key. Without an open request, it's 409 `not_asked`. |
| `POST /me/reports` | Reports a `build` and an `outcome`, which is `played` or `could_not_play`. |
| `DELETE /me` | Leaves for good. |

| Anyone | |
|-|-|
| `GET /catalog` | The traits to choose from. |
| `POST /keys/check` | Says whether a `key` `is_live`. The game asks this before it lets someone play. |
| `GET /healthz` | Says that the server is up. |

## Limits that a studio must know

- **A short outage counts against people.** An outage is time in which no round runs, because the
  server is down or its disk or memory is full. Afterwards the deadlines of keys and invitations move
  by its length, from the round before it to the round after. But an outage of 6 hours or less moves no
  key's deadline, and moves an invitation's only if it took over half of the time that the invitation
  was given. If a deadline passes in an outage that's too short, the next round enforces it.
- **Rounds stop when memory is nearly full.** That happens at 74% of the memory limit, just before
  reports are refused at 75%, and also when the disk can't take another kilobyte. Nobody is invited or
  withdrawn until there's space, though `GET /healthz` still says 200. To raise the limit, restart the
  server with `STET_MEMORY` set, as in `STET_MEMORY=2G`. Without that, the limit is the container's or
  the machine's memory.
- **A build's number means whichever build has it now.** After a recall, give a different game a new
  number, or a late report of the recalled one will count for it. A recall can't be undone. Only repeat
  one under its `idempotency-key`, which is kept for a day, or it may take a build that has since got
  that number.
- **A name that returns to the catalog brings its coverage back.** Builds can't name it while it's out.
  So if it changed meanwhile, name it in the `changes` of the next build after it returns.
- **A leaked key can't be taken back by the studio.** A new token leaves the key as it is. The tester
  has to give it back, or go silent.
- **A wrong clock isn't corrected everywhere.** If a build is published while the clock is ahead,
  testers who stay on older builds are found to be behind that much later, and hold their pairs until
  then. If the clock is behind, they're found too soon. A rest that begins while the clock is ahead
  lasts that much longer.
- **One tester can fill the free seats by changing their hours.** Each time that they move to an empty
  hour, opponents are invited for them, and those invitations stay open when they move on.
- **Data from an older release holds less.** A release from before recalls saved only the newest build
  played with each phone, language and network. If you recall a build that was played before that
  upgrade, those testers' earlier plays don't come back. Where a release didn't keep track of who is
  behind or failing, that goes by a tester's last report. Where it didn't save how long a seat was
  given, a wrong clock isn't corrected until that seat is accepted or reported on.
- **Time and memory grow with the data.** With 40,000 volunteers and 500 keys, a round takes about
  0.15 s. At the largest sizes that the routes allow, a round has taken up to 1.4 s, a recall 0.4 s and
  the server 380 MB, or 950 MB during four coverage reports at once. Builds are kept unless they're
  recalled, along with the numbers of those that were played. Each thousand builds that name 1,800 phones
  add 140 MB, and up to 0.15 s to a round, `GET /testers` and `GET /coverage`.
- **Volunteers are taken at their word,** about what they own and what they played.

## What's proved, and what's tested

These are proved for every route and for scheduled rounds:
- Live keys and open invitations together never exceed the limit, and a key checks as live exactly when
  a tester holds it.
- Before a tester's deadline, or while there's no build, only they can end their key. A recall takes
  nobody's key or invitation, and moves no deadline.
- A new invitation lasts `invitation_hours`, and a key only comes from accepting one's own open
  invitation. Accepting or reporting gives a tester `silence_days`.
- A play is only saved when a tester who has those traits reports playing a published build.
- No volunteer can see or change another's details or key, and the studio's routes need a studio token.
  Signing in, replies that are repeated for an idempotency key, and the few lines that send a reply are
  only tested. The proof doesn't cover timing, or what can be guessed from an id or from being invited
  or asked.

These are proved of the function that does the job. That the route or the schedule uses its answer is
only tested.
- The coverage report lists exactly the catalog's pairs that nobody has played on a qualifying build.
  Its counts and `is_stale` are only tested.
- A build makes stale just the pairs that it changes. Recalling it straight away leaves the same pairs
  tested as before.
- A round withdraws exactly the keys and invitations whose time is up, allowing for outages, and no key
  while there's no build.
- One tester who is failing or behind never stops an untested pair from counting in others' favour.
- A round asks only finished testers for their keys. If they all handed back, every hour that has enough
  players would still have enough.

Every change is checked as it's saved, to see that nobody is invited without opponents, and that only
the studio sets the catalog, the policy and the builds.

The proofs assume that the store works as documented, that the data began empty, and that a request
doesn't run out of time or memory. Their deadlines go by the machine's clock.

The rest is only tested. That includes whom a round picks, the shortfall, that rounds run every five
minutes and stop while the disk or memory is full, and what survives races, crashes and a wrong clock.
The picking is greedy, so another set of people might cover more.

`stet prove --thorough` proves the claims, and `stet test --thorough --scripts` runs the tests. Those in
src/scenes run the whole server on a simulated machine, which is the only place where a full disk is
tried. src/history.tests compares weeks of drawn requests and rounds with a slow model of the rules. The
scripts in test/ run the built server at full size, and slow/largest.sh at the largest sizes.
