# Notes

## Rules that must always hold
1. Live keys and open invitations together never exceed the limit.
2. An active tester never loses their key, even if they're failing or behind, unless they give it up
   themselves.
3. A pair counts as tested only after a tester who has both traits plays a qualifying build.
4. Every uncovered pair is reported, even one that no volunteer has.
5. Nobody is invited without possible opponents.
6. No volunteer can see or change another's details or key.
7. One tester who can't play the newest build, or is behind, never keeps others from being invited for
   a pair, whichever older builds they play. The exception is a recall of the highest build that they
   couldn't play, which forgets their failures on earlier builds too.
8. A pair that two failing testers with different third traits have counts for no candidate.
9. Only a tester's own answer hands their key back. Being asked, refusing or not answering never takes
   a key, moves its deadline, or counts as letting it go unused.
10. Just after a round, if everyone with an open request handed back, nobody left would lose their
    opponents.
11. Just after a round, only finished testers have open requests, and no more of them than the
    shortfall or `handback_limit`.
12. Publishing a build and recalling it straight away leaves the coverage report as it was.
13. A recall takes nobody's key or invitation, and moves no deadline.
14. Only the studio can recall a build, and every other build stays as it is.
15. Nobody loses a key for silence while reports are refused for lack of room, or there's no build to
    report.
16. A tester who could report, and stays silent, still loses their key.
17. Whoever loses an invitation rests, unless they leave.

## Other rules
- The pairs are phone and language, phone and network, and language and network. Hours only decide
  who can play whom.
- A build qualifies for a pair until a later build changes either of the pair's traits.
- A tester is silent after `silence_days` without a report.
- Someone has enough opponents if `opponents` other people with a key or an invitation all share one
  hour of the day with them.
- Keys that would add nothing stay free. Active testers can't be dropped, so such a key would be
  missing when the next build needs it.
- A pair counts for no candidate if it's tested, or held by an invitee or by a tester who is neither
  failing nor behind. An invitee holds all three of their pairs, from the moment they're picked.
- Once two or more failing testers have a pair, it counts for no candidate. But if they all have the
  same third trait, it still counts for a candidate whose third trait differs.
- A tester who reports `could_not_play` is *failing* until they play that build or a later one, except
  while they're behind. Their plays of older builds still count. A new build doesn't end it, and losing
  the key does. A key from a release that didn't keep track of this starts from its last report.
- Take the reports made with a tester's present key after they last reported the build that was then
  newest, or all of them if they never did. The tester is *behind* if the last of those came 72 hours
  or more after any build in them was replaced, whatever their outcomes. A key from a release that
  didn't keep track of this starts from its last report.
- Failing and behind testers keep their keys and deadlines, and count as opponents.
- Of equally useful volunteers, the one who enrolled first is invited. But someone who handed
  back comes before the others until they're next invited. Otherwise, anyone who has ever let a key or
  an invitation go unused comes after the others.
- Someone who declines, gives back a key with no open request, or lets either go unused isn't invited
  for 14 days.
- Someone who loses their opponents keeps their key or invitation. If they have a key, or a pair that
  `GET /coverage` lists as uncovered, the next round with enough free seats and volunteers finds them
  others. That is so even if failing testers have ruled the pair out. Any other invitee can still
  accept, and counts as an opponent.
- A `could_not_play` report keeps a tester active. It neither covers a pair nor uncovers one.
- A silent tester's key works until a round withdraws it, and a report before then keeps it. An
  invitation can't be accepted once its deadline has come.
- If over 6 hours pass between rounds, as in an outage, the deadline of every key and invitation moves
  by that long. An invitation's also moves by a gap of over half the time that it was given.
- No round runs while reports may be refused for lack of room, so that time is a gap between rounds.
  That's once 74% of the memory limit is in use, or the disk can't take another kilobyte.
- If a wrong clock leaves such a deadline over 6 hours further off than the time that its holder was
  given, the next round starts that time again. A rest isn't corrected, and nor is a seat from a
  release that didn't save that time, until it's accepted or reported on.
- While the clock is behind the last round, a key's `silence_days` count from that round.
- A change of policy doesn't move a deadline that's already set.
- The limit can't be set below the keys and invitations that are out. Pause invitations first.
- A volunteer who has a key can change only their hours. One who is invited loses the invitation if
  they change their phone, language or network, and rests for `invitation_hours`. That doesn't count as
  letting it go unused. No other change of profile begins a rest.
- Removing a name from the catalog stops invitations to those who have it, and takes nobody's key.
- A contact can be enrolled once, ignoring ASCII case. The catalog's names have to match exactly.
- What a volunteer tested still counts after they leave.
- A new build's number is above the newest's, and a build can't be changed while it's published.
- The studio can't take back a key, even one that has leaked. A new token leaves the key as it is.

### Handing keys back
- A tester is *finished* if they've reported with their present key, whatever the outcome, and have no
  pair that `GET /coverage` lists as uncovered.
- The *shortfall* is how far over `key_limit` the keys and invitations would be if another round ran at
  once with no limit, or 0 if they wouldn't be over. So it's 0 during a pause.
- After withdrawing and inviting, every round does this:
  1. It ends each request whose deadline has come. That counts as a refusal, made at that round.
  2. It goes through the finished testers who haven't refused in the last 14 days: first those with an
     open request, then the others, each in order of enrolment. It chooses a tester if, at every one of
     their hours, more than `opponents` other people with a key or an invitation play, leaving out
     those already chosen. It stops at the shortfall or `handback_limit`, whichever is less.
  3. A chosen tester keeps their open request and its deadline, or else gets a new one that lasts
     `invitation_hours`. Every other request is cancelled, which isn't a refusal.
- A request stays open until a round ends it, the tester answers, or their key goes. So it can still be
  answered after its deadline, until the next round.
- Like a rest, a request's deadline and the 14 days after a refusal aren't moved by an outage, a wrong
  clock or a change of policy.
- Someone who is asked is still a tester in every way. Refusing isn't a report.
- Someone who hands back is `waiting` at once, with no rest, and their plays still count.

### Recalling a build
- Only the newest build can be recalled. The one before it is then the newest, and can be recalled in
  its turn. If there's none, nobody is invited.
- While there's no build, rounds withdraw no key, even past its deadline, though invitations run out.
  When one is then published, each key's deadline becomes `silence_days` from then, unless it's later.
- A recalled build's `changes` make nothing stale. Its number is free again, and can't be reported
  until it's published again.
- Plays of a recalled build are forgotten, even if its number is published again. Plays of every other
  build still count, whether they were reported before or after those.
- A release from before recalls saved only the newest build played with each phone, language and
  network. If that build is recalled, the earlier plays that it didn't save can't come back.
- A tester's last report counts as one of the newest build if a recall makes its build the newest
  again. So they aren't behind, and a later build starts their 72 hours afresh. Every other tester's
  72 hours run on as they were.
- A report of a recalled build is still a report. It stays the tester's last, keeps its deadline, and
  counts towards being finished or caught up.
- If the highest build that a tester is failing for is recalled, all their failures so far are
  forgotten. But a last report of `could_not_play` leaves them failing until they report again.
- A number means whichever build has it when a report or a recall arrives.
- Requests to hand back stay too, with their deadlines, until the next round looks at the coverage.
