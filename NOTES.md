# Notes

## Rules that must always hold
1. Live keys and open invitations together never exceed the limit.
2. Unless they give it up themselves, a tester loses their key exactly when they could report and stay
   silent. Being failing or behind, being asked for it, refusing, not answering and a recall never take
   it. Nobody is silent while there's no build, or while reports are refused for lack of space, unless
   that outage is too short to count (README.md).
3. A pair counts as tested only after a tester who has both traits plays a qualifying build.
4. Every uncovered pair is reported, even one that no volunteer has.
5. Nobody is invited without possible opponents.
6. No volunteer can see or change another's details or key.
7. One tester who can't play the newest build, or is behind, never keeps others from being invited for
   a pair, whichever older builds they play. The exception is a recall of the highest build that they
   couldn't play, which forgets their failures on earlier builds too.
8. A pair that two failing testers with different third traits have counts for no candidate.
9. Just after a round, only finished testers have open requests, and no more of them than the
   shortfall or `handback_limit`. If they all handed back, nobody left would lose their opponents.
10. Being asked for a key, refusing or not answering never moves its deadline, or counts as letting it
    go unused.
11. Only the studio can recall a build, and a published build changes in no other way. A recall ends no
    invitation and moves no deadline. Straight after publishing, it leaves the coverage report as it was.
12. Whoever loses an invitation rests, unless they leave.

## Other rules

### Volunteers and the catalog
- A contact can be enrolled once, ignoring ASCII case. The catalog's names have to match exactly.
- A volunteer who has a key can change only their hours. Someone who has no seat can change anything,
  and begins no rest by it.
- Removing a name from the catalog stops invitations to those who have it, and takes nobody's key.

### Coverage
- The pairs are phone and language, phone and network, and language and network. Hours only decide
  who can play whom.
- A new build's number is above the newest's. A build qualifies for a pair until a later build changes
  either of the pair's traits.
- A `could_not_play` report neither covers a pair nor uncovers one.
- A tester's plays still count after they fail, hand back or leave.

### Invitations
- Someone has enough opponents if `opponents` other people with a key or an invitation all share one
  hour of the day with them. Failing and behind testers count.
- A pair counts for no candidate if it's tested, or held by an invitee or by a tester who is neither
  failing nor behind. An invitee holds all three of their pairs, from the moment they're picked.
- If two or more failing testers have a pair, and all have the same third trait, it counts only for a
  candidate whose third trait differs.
- Keys that would add nothing stay free. Active testers can't be dropped, so such a key would be
  missing when the next build needs it.
- Of equally useful volunteers, the one who enrolled first is invited. But someone who handed back
  comes before the others until they're next invited. Otherwise, anyone who has ever let a key or an
  invitation go unused comes after the others. Losing an invitation by changing traits isn't that.
- Someone who declines, gives back a key with no open request, or lets either go unused rests for 14
  days, and isn't invited meanwhile.
- Someone who loses their opponents keeps their key or invitation. If they have a key, or a pair that
  `GET /coverage` lists as uncovered, the next round with enough free seats and volunteers finds them
  others. That is so even if failing testers have ruled the pair out. Any other invitee can still
  accept, and counts as an opponent.
- The limit can't be set below the keys and invitations that are out. Pause invitations first.

### Failing and behind
- A tester who reports `could_not_play` is *failing* until they play that build or a later one, except
  while they're behind. A new build doesn't end it, and losing the key does.
- Take the reports made with a tester's present key after they last reported the build that was then
  newest, or all of them if they never did. The tester is *behind* if the last of those came 72 hours
  or more after any build in them was replaced, whatever their outcomes.

### Deadlines
- A tester is silent after `silence_days` without a report, whatever its outcome. Their key works until
  a round withdraws it, and a report before then keeps it. An invitation can't be accepted once its
  deadline has come.
- While there's no build, rounds withdraw no key, even past its deadline, though invitations run out.
  When one is then published, each key's deadline becomes `silence_days` from then, unless it's later.
- If a wrong clock leaves a key's or an invitation's deadline over 6 hours further off than the time
  that its holder was given, the next round starts that time again.
- While the clock is behind the last round, a key's `silence_days` count from that round.
- A change of policy moves no deadline that's already set. A rest, a request's deadline and the 14 days
  after a refusal aren't moved by an outage or a wrong clock either.

### Handing keys back
- A tester is *finished* if they've reported with their present key, whatever the outcome, and have no
  pair that `GET /coverage` lists as uncovered.
- The *shortfall* is how far over `key_limit` the keys and invitations would be if another round ran at
  once with no limit, or 0 if they wouldn't be over. So it's 0 during a pause.
- After withdrawing and inviting, every round does this:
  1. It ends each request whose deadline has come. That counts as a refusal, made at that round.
  2. It goes through the finished testers who haven't refused in the last 14 days: first those with an
     open request, then the others, each in order of enrolment. It chooses a tester if, at every one of
     their hours, more than `opponents` other people with a key or an invitation play, leaving out
     those already chosen. It stops at the shortfall or `handback_limit`, whichever is less.
  3. A chosen tester keeps their open request and its deadline, or else gets a new one. Every other
     request is cancelled, which isn't a refusal.
- A request stays open until a round ends it, the tester answers, or their key goes. So it can still be
  answered after its deadline, or after a recall, until the next round.
- Someone who is asked is still a tester in every way. Refusing isn't a report.

### Recalling a build
- After a recall, the build before it is the newest, and can be recalled in its turn. If there's none,
  nobody is invited.
- A recalled build's `changes` make nothing stale. Its number is free again, and can't be reported
  until it's published again.
- Plays of a recalled build are forgotten, even if its number is published again. Plays of every other
  build still count, whether they were reported before or after those.
- A report of a recalled build is still a report. It stays the tester's last, and counts towards being
  finished or caught up. If it's `could_not_play`, they're failing until they report again, even though
  the recall forgets their failures (rule 7).
- A tester's last report counts as one of the newest build if a recall makes its build the newest
  again. So they aren't behind, and a later build starts their 72 hours afresh. Every other tester's
  72 hours run on as they were.
