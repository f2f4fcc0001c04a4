# Notes

## Open questions
- **Does a reviewer have to be free to count as "available"?** We say no. They have to be on duty, and may be busy or on a break, since the review comes later. Otherwise half the clinic would sit idle.
- **May a coordinator start a return that nobody on duty could review?** We say no. The brief's rule is about suggestions, and we hold every assignment to it.
- **What is the "narrowest" training?** We say the fewest topics, with each topic counting the same.
- **May one volunteer be suggested for two returns at once?** We say no. The return that arrived first gets them, and a later one gets the narrowest of those who are left.

## Rules that always hold
1. Nobody reviews a return they helped prepare, even after it changes hands or is reopened.
2. Anyone who was ever given a return to prepare counts as having helped, for good.
3. A preparer is suggested, or given a return, only if both they and a different volunteer on duty are trained in every topic on it. That other volunteer hasn't helped prepare it.
4. The suggested preparer is free, and has the narrowest training that's enough.
5. A review goes only to someone on duty who is trained in every topic on the return.
6. Nobody finishes preparing a return, or approves one, that has a topic they aren't trained in.
7. A return is done only when it has been prepared and then approved, with no topic added in between.
8. Nobody has two returns at once, and nobody off duty has one.
9. No two open returns have the same ticket number.
10. A return has no personal details: there's nowhere to type any.
11. No return is deleted, and its history is only added to.

### Who may see and do what
- **A visitor** can change nothing, and sees no topics and no names. Nobody joins without an invitation.
- **A volunteer** sees the board, the roster and every return. They check tickets in, take work for themselves, move on the return that they have, and take breaks.
- **A coordinator** can also do those things for anyone. Only a coordinator records training, says who is on duty, changes the list of topics, invites volunteers and sees email addresses.
- **An admin** is a coordinator who also gives out roles.
