# Reviews

## 2027-01-08, after combining tickets (f27e36d)
I ran the built server, and its page in Chromium at desktop and phone sizes. I tried visitors and volunteers on calls that aren't theirs, repeats, a kill during combinings from 16 desks, a 70-second outage, dialogs whose return changes under them, leaving times in four time zones, changes of address, odd names and numbers, and 20,000 open returns. Some 10,000 random calls by four accounts got no 500. Through them, every suggestion matched a separate model, nobody reviewed their own work, and no combining lost a topic or a place.

In each case below, Ann knows Wages, Bo also Pension, and Cy also Rental. All three are on duty.

### Bugs
1. **Adding one topic can take off another that the person was never shown.**
   - **Input:** Tickets 1 (Wages) and 2 (Pension) are waiting. Ann opens "Change its topics" on 1, and ticks Rental. Meanwhile a coordinator keeps 1 and combines it with 2. Ann presses Save, "Keep mine" and Save.
   - **Right answer:** The ticket has all three topics, or else Ann is told that she'd be taking Pension off. She unticked nothing, and the topics decide who may prepare and review the return.
   - **What it did:** The ticket has Wages and Rental, and its history says that Ann "Took off Pension". The dialog does say "This changed while you were editing", but never what changed. It puts that beside her own tick, Rental, which turns red, and leaves Pension unticked and unmarked.
   - **Also:** A coordinator's dialog does the same to a topic that the preparer has just found. Cy adds Rental, the coordinator adds Pension and keeps theirs, and the card then says "Bo can review". In "Edit name and training", it gives Bo back training that has just been taken from him.
2. **The list for combining denies that an open ticket exists, if its number is typed with leading zeros.**
   - **Input:** Check in ticket 1, and one that's typed as 007, as on a printed roll. Choose "Combine with another ticket" on 1, and type 007.
   - **Right answer:** Ticket 7 is offered. Check-in and the search under Returns both read 007 as 7.
   - **What it did:** It says "No other open ticket has that number."

### For the owner to decide
I saw each of these. They're either named as gaps in README.md or NOTES.md, or could be what you want.

These can let someone review their own work:
- **A couple come back with the combined ticket's number.** Ann is preparing 1, which is combined with 2, and they leave. Ticket 2 is then checked in with no question, Bo prepares it, and Ann is suggested as its reviewer and approves it. The ticket asks for no question, but a couple hold both numbers. Should the desk be asked when the kept return's client has just left?
- **A returning client's number is mistyped.** Ann began 7, whose client comes back, is checked in as 77 and is corrected to 7. Once Bo has prepared it, Ann is suggested as its reviewer.
- **One person gets two places on the roster.** An admin who was let back in as "Admin 2" approved the return that "Admin" prepared. Inviting "Pat O’Neil", with a phone's curly apostrophe, adds an untrained place beside "Pat O'Neil", with no warning. So does "JoAnn" beside "Jo Ann", though NOTES.md says that spacing doesn't count.

The rest:
- **Combining can use up the last reviewer, with no warning and no undo.** Bo and Cy are each preparing a Pension ticket. The confirmation names only the numbers and the topics, and afterward nobody on duty can review the return.
- **A second tap on "Take ticket 1" sends it for review, unprepared.** In the banner, "Send for review" appears in the same spot, and doesn't ask. A tap 0.3 s later is dropped, but one 0.5 s later counts. Ann can't take it back, and nor can a coordinator until it's given to a reviewer.
- **"Can review" names someone who is due to leave,** on a return that must change hands while nobody is free. Di, who also knows Pension, was past her leaving time. The card said "Waiting for Bo or Cy", but "Bo, Cy or Di can review".
- **The warning before someone goes home ignores leaving times.** Ann is preparing, and Bo leaves in five minutes. Taking Cy off duty gives no warning, though no reviewer will be left.
- **On the open question in NOTES.md:** if a coordinator prepared both tickets, with the same topics, and both await review, each way round is refused with "Keep the other ticket". Yet they can combine their own work, in review, into a waiting ticket, which undoes its review with no new topic.
- **Combining can hide the longest wait.** If the later of two waiting tickets is kept, its card and "Longest wait" count from its own check-in.
- **A ticket is hard to find under Returns if topics are named for forms.** With 1099-R and 1095-A among three topics, a search for 9 gave 28 of 40 returns, and ticket 9 was 22nd.
- **There's no limit on open tickets.** The board took 3 s to open with 2,000, and 24 s with 20,000. test/long_queue.py times only the server.
