# Notes

## Rules that always hold
1. Nobody reviews a return they helped prepare, even after it changes hands, is reopened or is combined, or their own address changes. A client who comes back keeps their return only if check-in recognizes them, as below, or someone reopens it.
2. Anyone who was ever given a return to prepare counts as having helped, for good. They also count as having helped with any return that it's combined into.
3. A preparer is suggested, or given a return, only if both they and a different volunteer on duty are trained in every topic on it. That other volunteer hasn't helped prepare it, and may be busy or on a break. Not even a coordinator can start a return without one.
4. The suggested preparer is free, and of those who have time, has the narrowest training that's enough. That's the fewest topics, with each counting the same.
5. A review goes only to someone on duty who is trained in every topic on the return.
6. Nobody finishes preparing a return, or approves one, that has a topic they aren't trained in.
7. A return is done only when it has been prepared and then approved, with no topic added in between.
8. Nobody has two returns at once, and nobody off duty has one.
9. No two open returns have the same ticket number.
10. A return has no personal details: there's nowhere to type any.
11. No return is deleted, and its history is only added to. Each change to it goes there, with who recorded it.
12. A coordinator who helped prepare a return can't approve it or send it back, even in its reviewer's name. They can still add a topic, which sends it back.
13. Only a coordinator takes a topic off a return once work has begun, or reopens one that's done.
14. Every account that can sign in has exactly one place on the roster, and no place has two.
15. Marking someone as having left leaves them no more access than a visitor.
16. Nobody is suggested for work that they haven't time for, and a suggested preparer always leaves a qualified reviewer who stays long enough.
17. The clock never takes anyone off duty, or a return out of their hands.
18. Someone without a leaving time counts as staying, so with no leaving times, the clock and the lengths change no answer about who takes a return.
19. Nobody off duty has a leaving time.
20. Only a coordinator combines tickets, and either both returns change or neither does.
21. Combining loses no topic, and puts neither client further back in the queue.
22. A return that's been combined into another is closed for good, and doesn't count as done.
23. Saving a dialog never adds or removes a topic or training whose box that person left alone.
24. A return is never given to someone whom the person pressing didn't choose. One that's sent back goes to its last preparer by rule, as below.

### Who may see and do what
- **A visitor** can change nothing, and sees only the waiting room's display. That's public, and has the open ticket numbers and their stages, with no topics, names or leaving times. Nobody joins without an invitation.
- **A volunteer** sees the board, the roster, the leaving times, the lengths and every return. They check tickets in, take work for themselves, move on the return that they have, and take breaks.
- **A coordinator** can also do those things for anyone. Only a coordinator records training, says who is on duty and when they leave, sets the lengths, combines tickets, changes the list of topics, invites volunteers and sees email addresses.
- **An admin** is a coordinator who also gives out roles and changes people's addresses.

## Other rules that you'd notice
- Between equally narrow volunteers, one who has already worked on the return goes first, and then whoever has gone longest without a return, and then whoever was added to the roster first.
- Time without a return counts from when the last one left their hands, for any reason, and carries over from day to day. Someone who has never had one has gone longest.
- Nobody is suggested for two returns at once. The one that arrived first gets them, and a later one gets the narrowest of those who are left.
- Reviewers are suggested in the same way as preparers. A suggestion isn't binding: anyone who passes the rules can be chosen.
- If a button that gives or takes a return changes whom it's for during a press, or in the quarter of a second before, nothing is saved, and the page says so. That includes one that takes the place of a button for someone else, in a lane or in the list of who could take it.
- Whoever has a return can hand it to someone else, or put it back in the queue, where it keeps its place.
- Someone isn't free while their return must change hands. If nobody is suggested for it, its card and their banner say that putting it back frees them and keeps its place, and whoever may do that gets a button there. Nothing is put back by itself.
- A topic that's found midway is always saved, even if nobody on duty is trained in it. A preparer who knows it keeps the return, with a warning if no reviewer is left.
- A return that's sent back, or gains a topic after preparation, goes to its last preparer if they may take it and their leaving time hasn't come, or else to the queue. They needn't have time, nobody is asked, and it isn't recorded as short of time.
- Any volunteer can change the topics of a return that nobody has, or say that its client has left.
- "Change its topics" and "Edit name and training" apply the boxes that were changed to what's saved at that moment, without asking. The preview and the refusals are about that result. The other boxes follow other people's changes, and so does one that's been put back as it's saved.
- If two people change a ticket's number, or a volunteer's name, at once, the second is asked whose to keep.
- Any volunteer can reopen a return whose client left. A reopened return joins the back of the queue, to be prepared and reviewed again.
- A check-in looks at the most recently closed return with its number. If that was combined, it looks at the return that it ended up in, through any further combinings. If that had been started, and its client left less than 12 hours ago, the desk sees its topics, when it was taken off and both numbers, and nothing is saved until it chooses. "Different client" makes a new return.
- "Same client" reopens it, with any further topics that were ticked. It has its own number, or the typed one if another open ticket has that.
- Correcting a ticket's number doesn't ask about a returning client. So a client who is back with 7, and is checked in as 77 by mistake, isn't recognized when that's corrected.
- The desk's choice is refused if that return has changed since it was shown, or another has been closed with the typed number. It isn't refused because the 12 hours have run out meanwhile.
- A return can be reopened with a topic that has since been retired. It keeps the topic, so it still needs two people who are trained in it, unless a coordinator takes it off.
- A coordinator who helped prepare a return keeps their other powers over it. They can take a topic off it, or undo its review by adding a topic or by withdrawing and reopening it. Each is in the history.
- There's no limit on open tickets.
- A ticket number has up to seven digits, so that a Social Security or full phone number doesn't fit. It can be used again once its return is closed.
- Someone on a break isn't suggested, but still counts as a possible reviewer.
- Going off duty, leaving the clinic, having one's account disabled and ending the day all put unfinished returns back in the queue.
- Nobody goes off duty by the clock. The board points out anyone who came on duty over 12 hours ago.
- On a screen of at least 900 by 500 pixels, the waiting room doesn't scroll. Each column's type shrinks as it fills, and it shows at least 30 tickets. If some don't fit, it shows the earliest in the queue, and says how many more there are. A smaller screen, such as a phone's, lists them all.
- A volunteer needs no account. An invitation in a name that's on the roster goes to that volunteer's place, and otherwise a name that's already there is refused.
- Marking someone as having left disables their account, or ends their invitation's link, and the screen says so first. They may be on duty at the time. It's refused, and nothing changes, if whoever does it may not disable that account, as with their own.
- An account can't be enabled while its volunteer is marked as having left. "Has come back" doesn't enable it, which is done under Accounts. An invitation's link stays ended, so enable it and then invite them again.
- Someone who was saved as having left with their account still enabled keeps it until it's disabled under Accounts.
- An invitation in the name of someone who has left is refused. It says to mark them as having come back if it's the same person, or else to add an initial.
- To change someone's address, their account is disabled, and then an admin invites the new address in their name. It gets their place, with its training and its past, and the role that the invitation gives. If their account isn't disabled, or a coordinator sends the invitation, it's refused, and says how this is done.
- The old account stays disabled for good, and Accounts shows that it was replaced. Its address can't be invited again, unless it was only an invitation and is deleted.
- If the invitation to a new address is deleted, it still takes an admin to send another.
- An admin who is let back in by a new ADMIN_EMAIL gets a new place with no training, which knows nothing of what they prepared. To get the old one back, they disable its account and invite a further address in its name.
- Names that differ only in case, extra spaces, invisible characters, or straight and curly apostrophes are the same name, for volunteers and for topics. Where the spaces fall still counts, so "JoAnn" and "Jo Ann" are different names, as "Dana" and "Dan A" must be.
- A new name can't have a line break. Names that are already saved keep working, even if they have one, or if two now match.
- If two on the roster match, an invitation goes to the one that's spelled exactly as it is, and is refused if neither is.
- An address can be invited again only in the same name. To give it to someone else, delete its invitation first.
- A topic can't be retired while an open return has it. A retired one can't be ticked, and doesn't count toward how broad someone's training is. It keeps its box in a form that already has it, including a volunteer's training.

### Combining tickets
- "Combine with another ticket" is in the menu of any open return, and that return is kept. The coordinator picks another open one, at any stage, and confirms after seeing both numbers and the topics that will result. The list has the 100 lowest numbers that begin with what's typed.
- The kept return keeps its number, gains the other's topics, even retired ones, and takes the earlier of their two places in the queue. Returns then shows that place's time as when it arrived.
- If it's waiting or being prepared, it stays so, with its clock still running. It may then have to change hands, or be left with no reviewer.
- If it's awaiting review or in review, it's sent back, even if it gains no topic. Its last preparer is the last of its own, and they count as free if they had the other return.
- A coordinator who helped prepare it can't send it back by combining, unless it gains a topic (rule 12). They're told to keep the other ticket, or to ask another coordinator.
- The other leaves the board and the waiting room, and whoever had it is free. Its number can be used again, and check-in asks about it only if the kept return's client has left.
- Returns and its own screen show it as "Combined into ticket 3", with a link to the kept return. That's the number that the kept return had then, even if it's since been renumbered or combined in turn.
- Each history records the combining, with the other's number. The kept one's also says which topics it gained.
- It's refused if the two are the same return, if either is closed, or if either has changed since the coordinator was shown it.

### Time
- A leaving time is set, changed or cleared for someone on duty, from the Board or from Volunteers. It's entered as a time of day in the device's time zone, means the next such time, and is refused if that's over 12 hours away.
- It lasts through breaks and restarts, and every way of going off duty clears it. Once it comes, they're shown as "Due to leave".
- The clinic has two lengths, in whole minutes from 5 to 240, which are set under Volunteers. Preparing starts at 50, and reviewing at 15. A change applies to work under way too.
- Someone has time to review if they stay for the reviewing length from now.
- Someone has time to prepare if they stay for the preparing length from now, and someone else who could review that return stays for both lengths from now. That reviewer may be busy or on a break. The full lengths count even for a return that's been begun.
- Leaving exactly on the mark is enough. Now isn't rounded, so someone who leaves at 10:50 has 50 minutes at 10:00, and not a second later.
- "Waiting for" names only those who have time, and a suggested preparer's "can review" only those who stay for both lengths. An open board follows the clock within a minute.
- While a return is being prepared, and needn't change hands, "can review" names only those who stay for the reviewing length beyond its expected end.
- If a return needs someone, and people on duty could take it now or once they're free but none has time, its card and its preview say "Short of time". They name whoever leaves too soon to take it or to review it, and when. That isn't being stuck, and the ticket can still be checked in.
- Whoever may give or take a return can choose someone who hasn't time, on the return's own screen, which lists them after those who have. They're told who leaves too soon, and nothing is saved until they confirm with "Give anyway". That waives no other rule.
- Time is judged as the return is given, and not as the screen was drawn. The history says "Given short of time" only if it's still short when that's confirmed.
- Work under way is expected to end its stage's length after its holder was given it, or now if that's later. Its card and its holder's banner warn if the holder leaves before then.
- While it's being prepared, they also warn if it has possible reviewers but none stays for the reviewing length beyond that end. That warning, or "Short of time", takes the place of "can review".
