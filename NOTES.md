# Notes

## Rules that always hold
1. Nobody reviews a return they helped prepare. Anyone who was ever given it to prepare has helped for good, with it and with any return that it's combined into, even if it changes hands, is reopened, or their address changes. This follows the return and not the client, who may not be recognized when they come back (see README.md's limits).
2. A preparer is suggested, or given a return, only if both they and a different volunteer on duty are trained in every topic on it. That other volunteer hasn't helped prepare it, and may be busy or on a break. Not even a coordinator can start a return without one.
3. The suggested preparer is free, and of those who have time, has the narrowest training that's enough. That's the fewest topics, with each counting the same.
4. A review goes only to someone on duty who is trained in every topic on the return. Nobody finishes preparing a return, or approves one, that has a topic they aren't trained in.
5. A return is done only when it has been prepared and then approved, with no topic added in between.
6. Nobody has two returns at once, and nobody off duty has a return or a leaving time.
7. No two open returns have the same ticket number.
8. A return has no personal details: there's nowhere to type any.
9. No return is deleted, and its history is only added to. Each change to it goes there, with who recorded it.
10. A coordinator who helped prepare a return can't approve it or send it back, even in its reviewer's name. They can still undo its review by adding a topic, by withdrawing and reopening it, or by combining it into another ticket.
11. Only a coordinator takes a topic off a return once work has begun, or reopens one that's done.
12. Every account that can sign in has exactly one place on the roster, and no place has two.
13. Marking someone as having left leaves them no more access than a visitor.
14. Nobody is suggested for work that they haven't time for, and a suggested preparer always leaves a qualified reviewer who stays long enough. Someone without a leaving time counts as staying.
15. The clock never takes anyone off duty, or a return out of their hands.
16. Combining changes both returns or neither, loses no topic, and puts neither client further back in the queue. The return that's combined into the other is closed for good, and doesn't count as done.
17. Saving a dialog never adds or removes a topic or training whose box that person left alone.
18. A return is never given to someone whom the person pressing didn't choose. One that's sent back goes to its last preparer by rule, as below.

### Who may see and do what
- **A visitor** can change nothing, and sees only the waiting room's display. That has the open ticket numbers and their stages, with no topics, names or leaving times. Nobody joins without an invitation.
- **A volunteer** sees the board, the roster, the leaving times, the lengths and every return. They check tickets in, take work for themselves, move on the return that they have, and take breaks. They can also change the topics of a return that nobody has, say that its client has left, and reopen one whose client left.
- **A coordinator** can also do those things for anyone. Only a coordinator records training, says who is on duty and when they leave, sets the lengths, combines tickets, changes the list of topics, invites volunteers and sees email addresses.
- **An admin** is a coordinator who also gives out roles and changes people's addresses.

## Other rules that you'd notice

### Who is next
- Between equally narrow volunteers, one who has already worked on the return goes first, then whoever has gone longest without a return, and then whoever was added to the roster first. That time counts from when the last one left their hands, for any reason, and carries over from day to day. Someone who has never had one has gone longest.
- Nobody is suggested for two returns at once. The one that arrived first gets them, and a later one gets the narrowest of those who are left. Someone on a break isn't suggested.
- Reviewers are suggested in the same way as preparers. A suggestion isn't binding: anyone who passes the rules can be chosen.
- If a button that gives or takes a return changes whom it's for during a press, or in the quarter of a second before, nothing is saved, and the page says so. That includes one that takes the place of a button for someone else.

### Moving a return along
- Whoever has a return can hand it to someone else, or put it back in the queue, where it keeps its place. Going off duty, leaving the clinic, having one's account disabled and ending the day all put it back too.
- A topic that's found midway is always saved, even if nobody on duty is trained in it. A preparer who knows it keeps the return, with a warning if no reviewer is left.
- Someone isn't free while their return must change hands. If nobody is suggested for it, its card and their banner say that putting it back frees them and keeps its place, and whoever may do that gets a button there. It isn't put back by itself.
- A return that's sent back, or gains a topic after preparation, goes to its last preparer if they may take it and their leaving time hasn't come, or else to the queue. They needn't have time, nobody is asked, and it isn't recorded as short of time.
- A reopened return joins the back of the queue, to be prepared and reviewed again.

### Tickets and returning clients
- A ticket number has up to seven digits, so that a Social Security or full phone number doesn't fit. It can be used again once its return is closed.
- Check-in takes the last return that was closed with the typed number, or if that was combined, the one that it ended up in. If that had been started, and its client left less than 12 hours ago, the desk sees its topics, when it was taken off and both numbers, and nothing is saved until it chooses.
- "Different client" makes a new return. "Same client" reopens the earlier one with any further topics that were ticked, under its own number, or the typed one if another open ticket has that. Either is refused if that return has changed since it was shown, or another has been closed with the typed number, but not because the 12 hours have run out meanwhile.
- On a screen of at least 900 by 500 pixels, the waiting room doesn't scroll. Each column's type shrinks as it fills, and it shows at least 30 tickets. If some don't fit, it shows the earliest in the queue, and says how many more there are. A smaller screen lists them all.

### Topics and names
- "Change its topics" and "Edit name and training" apply the boxes that were changed to what's saved at that moment, and the preview and the refusals are about that result. The other boxes follow other people's changes, and so does one that's been put back as it's saved. If two people change the number or the name at once, the second is asked whose to keep.
- A topic can't be retired while an open return has it. A retired one can't be ticked, and doesn't count toward how broad someone's training is, but keeps its box in a form that already has it. A return that's reopened with one still needs two people who are trained in it.
- A new name, of a volunteer or a topic, can't have a line break, or differ from another only in case, extra spaces, invisible characters, or straight and curly apostrophes. Where the spaces fall still counts, since "Dana" and "Dan A" are different people. Names that are already saved keep working, even if they break this rule.

### Accounts
- An invitation in a name that's on the roster goes to that volunteer's place. If two saved names match it, it goes to the one that's spelled exactly so, and is refused if neither is. It's also refused for someone who has left, and says to mark them as having come back, or else to add an initial.
- An address can be invited again only in the same name. To give it to someone else, delete its invitation first.
- Marking someone as having left, even while they're on duty, disables their account or ends their invitation's link, and the screen says so first. It's refused if whoever does it may not disable that account, as with their own. An account that an earlier version left enabled has to be disabled under Accounts.
- That account can't be enabled until they're marked as having come back, and is then enabled under Accounts. An invitation's link stays ended, so invite them again.
- To change someone's address, their account is disabled, and then an admin invites the new address in their name. It gets their place, with its training and its past, and the role that the invitation gives. Any other way is refused, and says how this is done. It takes an admin even if that invitation has been deleted.
- The old account stays disabled for good, and Accounts shows that it was replaced. Its address can't be invited again, unless it was only an invitation and is deleted.

### Combining tickets
- "Combine with another ticket" is in the menu of any open return, and that return is kept. The coordinator picks another open one, at any stage, from the 100 lowest numbers that begin with what's typed. They confirm after seeing both numbers and the topics that will result. It's refused if either has changed since they were shown it.
- The kept return keeps its number, gains the other's topics, even retired ones, and takes the earlier of their two places in the queue. Returns then shows that place's time as when it arrived.
- If it's waiting or being prepared, it stays so, with its clock still running. If it's awaiting review or in review, it's sent back, even if it gains no topic. Its last preparer is the last of its own, and they count as free if they had the other return.
- A coordinator who helped prepare it can't send it back by combining, unless it gains a topic (rule 10). They're told to keep the other ticket, or to ask another coordinator.
- The other leaves the board and the waiting room, and whoever had it is free. Returns and its own screen show it as "Combined into ticket 3", with a link. That's the number that the kept return had then, even if it's since been renumbered or combined in turn.
- Each history records the combining, with the other's number. The kept one's also says which topics it gained.

### Time
- A leaving time is set, changed or cleared for someone on duty, from the Board or from Volunteers. It's entered and shown in the device's time zone, means the next such time by the server's clock, and is refused if that's over 12 hours away. It lasts through breaks and restarts, and once it comes, they're shown as "Due to leave".
- The board points out anyone who came on duty over 12 hours ago. An open board follows the clock within a minute.
- The clinic has two lengths, in whole minutes from 5 to 240, which are set under Volunteers. Preparing starts at 50, and reviewing at 15. A change applies to work under way too.
- Someone has time to review if they stay for the reviewing length from now. They have time to prepare if they stay for the preparing length, and someone else who could review that return stays for both lengths. The full lengths count even for a return that's been begun.
- Leaving exactly on the mark is enough. Now isn't rounded, so someone who leaves at 10:50 has 50 minutes at 10:00, and not a second later.
- "Waiting for" names only those who have time. With a suggested preparer, "can review" names only those who stay for both lengths. While a return is being prepared, and needn't change hands, it names only those who stay for the reviewing length beyond its expected end.
- If a return needs someone, and people on duty could take it now or once they're free but none has time, its card and its preview say "Short of time". They name whoever leaves too soon to take it or to review it, and when. That isn't being stuck, and the ticket can still be checked in.
- Whoever may give or take a return can choose someone who hasn't time, on the return's own screen, which lists them after those who have. They're told who leaves too soon, and nothing is saved until they confirm with "Give anyway", which waives no other rule. Time is judged as the return is given, so the history says "Given short of time" only if it's still short then.
- Work under way is expected to end its stage's length after its holder was given it, or now if that's later. Its card and its holder's banner warn if the holder leaves before then. While it's being prepared, they also warn if it has possible reviewers but none stays for the reviewing length beyond that end. That warning, or "Short of time", takes the place of "can review".
