# Notes

## Open questions about the spec
- **Are playing hours one of the paired traits?** Taken as no. The pairs are phone and language,
  phone and network, and language and network. Hours only decide who can play whom.
- **What is a qualifying build?** Each build says which traits it changes, or else changes
  everything. It qualifies for a pair until a later build changes either of the pair's traits.
- **When is a tester silent?** After 7 days without a report. An invitation is open for 48 hours.
  The studio can change both.
- **How many opponents are enough?** Two other people with a key or an invitation, who share one
  hour of the day with the tester. The studio can change the number.
- **Should every key be handed out?** Taken as no. Active testers can't be dropped, so a key given
  to someone who adds nothing would be missing when the next build needs it.
- **Who signs volunteers up?** The studio, which already has them. It also passes on their tokens
  and tells them of invitations, since the service sends no mail.

## Rules that must always hold
1. Live keys and open invitations together never exceed the limit.
2. An active tester never loses their key, unless they give it up themselves.
3. A pair counts as tested only after a tester who has both traits plays a qualifying build.
4. Every uncovered pair is reported, even one that no volunteer has.
5. Nobody is invited without possible opponents.
6. No volunteer can see or change another's details or key.
