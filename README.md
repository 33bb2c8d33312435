# Playtest keys

An HTTP service that hands out a cricket game's limited test keys so that every pair of phone,
language and network gets tested, and reclaims keys from silent testers.

The studio lists the traits that it cares about, enrolls its volunteers and publishes builds. Every
five minutes, a *round* withdraws silent testers' keys and unanswered invitations. It finds opponents
for anyone who has lost theirs, and then invites whoever adds the most untested pairs, along with
the opponents whom they need. Nobody is invited before the first build, so enroll people first.

## Running it

    stet build
    STUDIO_TOKENS=studio:a-long-random-secret tmp/main

`STUDIO_TOKENS` is a list of `name:token` pairs, with commas between them. `HOST`, `PORT` and `DATA`
default to 127.0.0.1, 8080 and ./data. Then, in another shell:

    call() { curl -s -X "$2" "127.0.0.1:8080$3" -H "Authorization: Bearer $1" --json "${4:-}"; echo; }
    studio=a-long-random-secret
    call $studio PUT /catalog '{"phones":["Redmi 12"],"languages":["hi","ta"],"networks":["Jio 4G"]}'
    profile='{"phone":"Redmi 12","language":"hi","network":"Jio 4G","hours":[20,21]}'
    for name in asha bala chitra; do
      reply=$(call $studio POST /volunteers "{\"contact\":\"$name@example.com\",\"profile\":$profile}")
    done
    chitra=$(echo "$reply" | sed 's/.*"token":"\([^"]*\)".*/\1/')
    call $studio POST /builds '{"number":1}'
    call $studio POST /rounds
    call $chitra POST /me/key
    call $chitra POST /me/reports '{"build":1,"outcome":"played"}'
    call $studio GET /coverage

## Routes

Bodies are JSON, and tokens are sent as `Authorization: Bearer`. A profile has a `phone`, a
`language` and a `network` from the catalog, and `hours`, from 0 to 23 in India Standard Time.

| The studio | |
|-|-|
| `PUT /catalog` | Sets the `phones` (up to 2,000), `languages` and `networks` (up to 40 of each). |
| `POST /volunteers` | Enrolls a `contact` with a `profile`, and returns their `id` and `token`. There may be 100,000. |
| `POST /tokens` | Replaces the token of a `contact`. |
| `POST /builds` | Publishes a build's `number`. `"changes":{"phones":["Redmi 12"]}` makes only those traits' pairs stale, `"changes":{}` makes none stale, and leaving it out makes all stale. |
| `GET`, `PATCH /policy` | `key_limit` (500, and up to 5,000), `opponents` (2, up to 10), `invitation_hours` (48, up to 720), `silence_days` (7, up to 365), and `is_paused`, which stops new invitations. |
| `POST /rounds` | Runs a round now, and returns the ids that it `invited` and those whose seats were `withdrawn`. |
| `GET /testers` | Everyone who has a key or an invitation, with their contact, deadline, last report and `has_opponents`. |
| `GET /coverage` | Every `uncovered` pair, with `is_stale` if it was tested before, and how many `volunteers` and `testers` (with a key or an invitation) have it. |

| A volunteer | |
|-|-|
| `GET /me` | Their `status` (`waiting`, `invited`, `testing` or `resting`), `until` when, their `key` and the `newest_build`. |
| `PUT /me/profile` | Describes them again. |
| `POST /me/key` | Accepts an invitation, and returns the `key`. |
| `DELETE /me/key` | Declines an invitation, or gives back a key. |
| `POST /me/reports` | Reports a `build` and an `outcome`, which is `played` or `could_not_play`. |
| `DELETE /me` | Leaves for good. |

| Anyone | |
|-|-|
| `GET /catalog` | The traits to choose from. |
| `POST /keys/check` | Says whether a `key` `is_live`. The game asks this before it lets someone play. |
| `GET /healthz` | Says that the server is up. |

## What's proved, and what's tested

Proved, for every route and for scheduled rounds:
- Live keys and open invitations together never exceed the limit.
- Until a tester's deadline, nothing but their own request can take their key or bring the deadline
  forward. Each report sets that deadline `silence_days` ahead.
- A key only comes from accepting one's own open invitation.
- A play is saved only for the traits of the caller, who has a key, and whose last report says that
  they played that published build. Their traits can't change while they have the key.

Proved of single functions:
- The coverage report lists a pair exactly when both traits are in the catalog, and no saved play
  with both is of a build that still qualifies. The counts beside each pair are only tested.
- The planner picks nobody twice, and gives each pick an hour with enough opponents. That it's
  given the right people's hours isn't proved, so every new invitation is checked again as it's saved.

Checked on every change: a volunteer changes nobody else's profile or seat, and only the studio sets
the catalog, the policy and the builds.

Only tested: that the most useful people are picked (against a slow model), that lost opponents are
replaced, that unused keys and invitations are withdrawn, that requests are saved as they were sent,
that volunteers can't see each other's data, and what survives races and crashes. The picking is
greedy, so another set of people might cover more. Whether someone really owns a phone, or really
played, is taken on their word.

test/full_size.py runs the built server with 40,000 volunteers and 500 keys, where a round takes about
0.1 s. At the largest sizes (slow/largest.sh), a round takes 0.4 s, and the server 240 MB.
