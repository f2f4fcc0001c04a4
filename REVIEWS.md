# Reviews

## 2027-01-08, after combining tickets (f27e36d)
I ran the built server, and its page in Chromium at desktop and phone sizes. I tried visitors and volunteers on calls that aren't theirs, repeats, a kill during combinings from 16 desks, a 70-second outage, dialogs whose return changes under them, leaving times in four time zones, changes of address, odd names and numbers, and 20,000 open returns. Some 10,000 random calls by four accounts got no 500. Through them, every suggestion matched a separate model, nobody reviewed their own work, and no combining lost a topic or a place.

In each case below, Ann knows Wages, Bo also Pension, and Cy also Rental. All three are on duty.

### Bugs
1. **Adding one topic can take off another that the person was never shown.**
   - **Input:** Tickets 1 (Wages) and 2 (Pension) are waiting. Ann opens "Change its topics" on 1, and ticks Rental. Meanwhile a coordinator keeps 1 and combines it with 2. Ann presses Save, "Keep mine" and Save.
   - **Right answer:** The ticket has all three topics, or else Ann is told that she'd be taking Pension off. She unticked nothing, and the topics decide who may prepare and review the return.
   - **What it did:** The ticket has Wages and Rental, and its history says that Ann "Took off Pension". The dialog does say "This changed while you were editing", but never what changed. It puts that beside her own tick, Rental, which turns red, and leaves Pension unticked and unmarked.
   - **Also:** A coordinator's dialog does the same to a topic that the preparer has just found. Cy adds Rental, the coordinator adds Pension and keeps theirs, and the card then says "Bo can review". In "Edit name and training", it gives Bo back training that has just been taken from him.
2. **The list for combining denies that an open ticket exists, if its number is typed with leading zeros.**
   - **Input:** Check in ticket 1, and one that's typed as 007, as on a printed roll. Choose "Combine with another ticket" on 1, and type 007.
   - **Right answer:** Ticket 7 is offered. Check-in and the search under Returns both read 007 as 7.
   - **What it did:** It says "No other open ticket has that number."

### For the owner to decide
I saw each of these. They're either named as gaps in README.md or NOTES.md, or could be what you want.

These can let someone review their own work:
- **A couple come back with the combined ticket's number.** Ann is preparing 1, which is combined with 2, and they leave. Ticket 2 is then checked in with no question, Bo prepares it, and Ann is suggested as its reviewer and approves it. The ticket asks for no question, but a couple hold both numbers. Should the desk be asked when the kept return's client has just left?
- **A returning client's number is mistyped.** Ann began 7, whose client comes back, is checked in as 77 and is corrected to 7. Once Bo has prepared it, Ann is suggested as its reviewer.
- **One person gets two places on the roster.** An admin who was let back in as "Admin 2" approved the return that "Admin" prepared. Inviting "Pat O’Neil", with a phone's curly apostrophe, adds an untrained place beside "Pat O'Neil", with no warning. So does "JoAnn" beside "Jo Ann", though NOTES.md says that spacing doesn't count.

The rest:
- **Combining can use up the last reviewer, with no warning and no undo.** Bo and Cy are each preparing a Pension ticket. The confirmation names only the numbers and the topics, and afterward nobody on duty can review the return.
- **A second tap on "Take ticket 1" sends it for review, unprepared.** In the banner, "Send for review" appears in the same spot, and doesn't ask. A tap 0.3 s later is dropped, but one 0.5 s later counts. Ann can't take it back, and nor can a coordinator until it's given to a reviewer.
- **"Can review" names someone who is due to leave,** on a return that must change hands while nobody is free. Di, who also knows Pension, was past her leaving time. The card said "Waiting for Bo or Cy", but "Bo, Cy or Di can review".
- **The warning before someone goes home ignores leaving times.** Ann is preparing, and Bo leaves in five minutes. Taking Cy off duty gives no warning, though no reviewer will be left.
- **On the open question in NOTES.md:** if a coordinator prepared both tickets, with the same topics, and both await review, each way round is refused with "Keep the other ticket". Yet they can combine their own work, in review, into a waiting ticket, which undoes its review with no new topic.
- **Combining can hide the longest wait.** If the later of two waiting tickets is kept, its card and "Longest wait" count from its own check-in.
- **A ticket is hard to find under Returns if topics are named for forms.** With 1099-R and 1095-A among three topics, a search for 9 gave 28 of 40 returns, and ticket 9 was 22nd.
- **There's no limit on open tickets.** The board took 3 s to open with 2,000, and 24 s with 20,000. test/long_queue.py times only the server.

## 2027-01-08, a second look (cd5e6f0)
The code hasn't changed since the review above, so I looked elsewhere, with the built server and its page in Chromium. I tried buttons that change as they're pressed, by mouse, touch and keyboard, the waiting room on a wall, tablets, dark mode, other locales, nine tabs at once, and plain HTTP on a local name. For accounts, I tried invitations through a relay that's down or refuses them, old links, a session that ends inside a dialog, a demotion, and restarts with other ADMIN_EMAILs. For the data, I tried files that were cut short, damaged, missing or linked, two servers on one folder, and 10,000 closed returns. All of that held, apart from what's below. I couldn't try `stet deploy docker` or out/backup, or have the release verified, since this toolchain lacks the tools for them.

In each case below, Ann knows Wages, Bo also Pension, and Cy also Rental. They're on duty unless it says otherwise.

### Bugs
1. **Pressing "Give to Ann" can give the return to Bo, who can then never review it.**
   - **Input:** Cy is off duty, and ticket 1 (Wages) is waiting. A coordinator presses "Give to Ann" just as Ann takes a break on her own screen. I had the button change between the press and the release, which were under 50 ms apart, and also 0.1 s before the press. A mouse and a finger did the same.
   - **Right answer:** It goes to Ann or to nobody, since the coordinator never chose Bo. When another ticket's card slides under the pointer, the page rightly says "That changed just as you pressed it, so nothing was done."
   - **What it did:** The history says "Bo began preparing", in the coordinator's name, with no warning. Putting it back doesn't undo that. Once Ann is back, she's refused it, since "That would leave nobody on duty to review it."
2. **The waiting room's display runs off the bottom of a wall screen.**
   - **Input:** Open /waiting-room at 1920 by 1080, with 25 tickets waiting. Or give tickets 482011 to 482017 to seven preparers.
   - **Right answer:** Every open ticket can be seen, or the display says that there are more. Nobody can scroll a screen on the wall, and it's how a client learns that they've been called.
   - **What it did:** A column shows only 15 whole tickets if they have two digits, 10 with three or four, and 5 with six. The rest are below the edge, with only a scroll bar to say so. Ticket 482017 was with a preparer, and was out of sight. At 3840 by 2160, the counts are the same.
3. **"Trained but off duty" leaves out the one person who would get the return moving.**
   - **Input:** Bo is preparing ticket 1 (Pension) when the day is ended. Ann and Cy are then put on duty, and ticket 2 (Pension) is checked in.
   - **Right answer:** Both cards say "Trained but off duty: Bo". Once he's on duty, the board suggests him for 1, with Cy to review.
   - **What it did:** Only 2 says so. Ticket 1 says just "Cy could prepare it, but nobody else on duty could review it", as if there were nobody to call. With Cy off duty too, it names only Cy, who isn't enough. A test in src/shifts.tests expects this, since a preparer can't review, but they can still prepare.
4. **On a phone or tablet, Accounts cuts off addresses and roles.**
   - **Input:** As an admin, open Accounts at 390 or 820 pixels wide. Ann Lee is a coordinator, at ann.lee@example.com, and Robert Johnson is a volunteer, at robert.johnson@example.com.
   - **Right answer:** Each address can be read, with its role and whether it's invited or disabled. It's the only place where a mistyped address shows.
   - **What it did:** The phone shows "ann.lee@example.…", and the tablet "robert.johnson@example.co…", with nothing after them.

### For the owner to decide
I saw each of these, and none is in the list above.

These can let someone review their own work, or a part go unreviewed:
- **A client comes back with a new number, or after their return was approved.** Ann began 7, whose client left and came back as 8. Or she prepared 7, which was approved, and its client is back at once with 7. The desk is asked nothing, and once Bo has prepared the new return, Ann is suggested as its reviewer. Only reopening the old one under Returns prevents it.
- **A coordinator can take a topic off their own finished work.** Bo, a coordinator, prepared Wages and Pension, and Cy went home. Bo unticked Pension, the return stayed ready for review, and Ann approved it. The history does record it.

The rest:
- **One reviewer's last minutes are promised to several returns.** With both lengths at 5 minutes, Bo leaves in 10½, Cy is off duty, and Di knows only Pension. Ann is suggested for 1 (Wages) and Di for 2 (Pension), and both cards say "Bo can review" until they're prepared. He has time for one review, so 2 ends up "Short of time", although every suggestion was followed.
- **Renaming rewrites the history.** After Ann was renamed Zed, and Wages was renamed Military, a return that was already done said "Checked in with Military" and "Zed began preparing". Nothing records a renaming, or warns against reusing a place or a topic.
- **"Take Ann off duty?" goes stale.** It said that ticket 1 would go back in the queue. While it was open, 1 was finished and she was given 2, and confirming put 2 back.
- **Disabling an account doesn't ask.** One press took Cy off duty and put his return back in the queue, where it was stuck. Going home and leaving the clinic both warn first.
- **"End the day" is refused once if another coordinator has changed who is on duty,** even though the board already showed that before it was pressed. The question closes, a toast says that it wasn't saved, and everyone stays on duty until it's pressed again.
- **Putting a ticket back resets its wait.** If it's given out by mistake and put back, it keeps its place, but its card and "Longest wait" say 0 min.
- **Invitations can go astray unnoticed.** One that the relay refused is still shown as "invited", and only the server's log says otherwise. The mail names neither the clinic nor who sent it. Inviting a coordinator again before they accept makes them a volunteer, unless the role is picked again.
- **Searching Returns for "Ticket 7" finds nothing,** though that's how the row reads. A search for 7 works.
- **A data file that's been cut short still starts, even with DATA_THERE=1.** Cut in half, it had none of its 20 tickets, and only the server's log warned of it. That's how Stet's store recovers from a crash. With that file damaged or missing, the server refused to start.
