# The Right Volunteer Next

A work board for a library's tax clinic, written in Stet. A return is just a ticket number and some topics. For each one, the board suggests the free volunteer with the narrowest training that's enough, as long as someone else on duty could review it, and both stay long enough. If another topic turns up midway, it says whether the return must change hands. NOTES.md has the rules.

## Starting it
It needs Node 22.15 or later.

    ADMIN_EMAIL=you@example.com ADMIN_PASSWORD=choose-a-password stet run --watch

Open http://127.0.0.1:8081 and sign in with those. Then:
1. Under **Topics**, start with the usual ten, or add your own.
2. Under **Volunteers**, change "Admin" to your name, add the others with their training, and put them on duty. Set a leaving time for anyone whose shift ends, there or on the Board. The lengths that are allowed for preparing and reviewing are below the list.
3. On the **Board**, check in a ticket.
4. Under **Accounts**, invite whoever wants to work from their own screen. `stet run` prints the mail that it would send. Any admin can demote or disable the others. To change someone's address, disable their account, and as an admin invite the new address in the same name.

If a couple took a ticket each and are filing jointly, a coordinator chooses **Combine with another ticket** in the menu of the one to keep.

**Returns** lists every return with its history. Clients can follow their numbers at /waiting-room, without an account.

## What's proved and what's tested
The proofs are about the server, and take Stet's word for how its store works and who is signed in. They know a person only by their place on the roster, and a client only by their return, so see "What it can't know" too. Below, a coordinator includes an admin.

### Proved of every change that anyone makes
`stet prove --thorough` proves these, and each is also checked as a change is saved (src/state.stet). They say what can't be saved. That a fair request is accepted, and that an unfair one is told why, is only tested.

**Preparing and reviewing**
- Nobody is the reviewer of a return that they were ever given to prepare.
- Nor can they approve it or send it back in its reviewer's name, even as a coordinator. They can still undo its review, by adding a topic, by withdrawing and reopening it, or by combining it into another ticket.
- A return is given only to someone on duty who is trained in all its topics. That they aren't on a break is only tested.
- It's given to a preparer only if someone else on duty, who hasn't helped prepare it, is trained in them too.
- A return reaches review only from a preparer who is trained in all of it, and leaves review if a topic is added. It's done only after review by someone who is trained in all of it.
- Someone's time without a return counts from when the last one left their hands.

**A return's record**
- No return is deleted, and its history and its preparers are only added to.
- Each change to its stage, holder, number or topics adds to its history, ending with an entry in the name of whoever made it. What the entries say is only tested.
- A return gains only topics from the clinic's list. That it always has at least one is only tested.

**What only a coordinator does**
- They alone change training, the list of topics, the lengths, who is on duty, and when they leave.
- They alone take a topic off a return that's been started, reopen one that's done, or change one that someone else has.
- They alone give a return from the queue to someone else. But if anyone adds a topic to one that awaits review, it can go back to its last preparer.
- They alone combine tickets.

**Combining**
- Both returns were open. One is closed for good, and in the same change the other, which is kept, gets an entry in its history.
- The kept one keeps its number, and is then waiting or being prepared. Who has it is only tested.
- It has every topic and every preparer of both. That it gains nothing more is only tested.
- Its place in the queue is no later than either's. The order of returns that arrived in the same millisecond is only tested, and so is keeping a place through other changes.

**The roster**
- Nobody is removed from the roster, and no single change moves an account from one place on it to another. That an invitation goes to the right place is only tested.
- Only an admin swaps someone's account for another, and the old one is recorded for good as replaced. That it has to be disabled first is only tested, and so is who may invite someone whose invitation was deleted.
- Someone who has left is given no account.
- Nobody off duty has a leaving time. That a break keeps it, and that it's within 12 hours, are only tested.

### Proved of particular steps
What the page asks at each of these, and that it sends the answer that was given, is only tested.
- **Checking in** (src/intake.stet). Take the last return to be closed with that number, or if it was combined, the one that it ended up in. If that had been started, and its client left less than 12 hours ago, an ordinary check-in is refused, so the desk has to say whether they're back. The proof leaves out two returns that closed in the same millisecond. That no other check-in is asked about, and what each answer does, are only tested.
- **Changing topics or training** (src/intake.stet and roster.stet). If a save is accepted, the boxes that it lists as ticked or unticked are saved so, and every other topic stays as it was just before. That the dialog lists just the boxes that were changed is only tested.
- **Giving a return** (src/work.stet). Without "Give anyway", it's saved only after a check that the person who was chosen has time at that moment. The check is proved too, but that it's handed the saved leaving times and lengths is only tested. So are who is named as leaving too soon, and where a return goes when it's sent back, which skips the check. The compiler checks that the page gives returns out by just one kind of button (site/src/give_button.stet). That this ignores a press as it changes whom it's for is only tested.
- **Combining** (src/combining.stet). It's refused if either return has changed since the page read it. If it's accepted, the one that was picked is closed as combined into the kept one.
- **Enabling an account** (src/people.stet). No account is enabled without a check. That the check refuses someone who has left, and an account that was replaced, is only tested.

### Proved of the board
These are about working out the cards (src/matching.stet, timing.stet and cards.stet). They're worded in src/meanings.stet, which calls none of that code.
- The board starts from what's saved: the roster, when each person last had a return, the lengths, the unretired topics, and every open return in queue order. That no return or topic is listed twice is only tested.
- A return gets a suggestion only if it's in a queue or must change hands. Whoever is suggested is free and qualified, has time, and isn't suggested for another. A suggested preparer leaves a reviewer who stays for both lengths.
- Of those who qualify and aren't suggested for an earlier return, it gets whoever knows the fewest topics, then someone who has worked on it, and then whoever has gone longest without a return. It goes without only if there's nobody. That the roster's order settles a full tie is only tested.
- A card says "must change hands" exactly when its holder isn't trained in one of its topics, and names just those topics.
- A card that needs someone says exactly one of four things: who is next, whom it waits for, that it's short of time, or that it's stuck.
- It's stuck exactly when nobody on duty may take it, even once they're free. It's short of time exactly when someone could, but none of them has time.
- Anyone whom a card waits for has time, though they may be held up by a return of their own.
- Anyone whom a card says "can review" is qualified. With a suggested preparer, it names at least one, and each stays for both lengths. While a return is being prepared, each stays long enough to review it after its expected end. But if it must change hands and nobody is suggested, the card may name someone who leaves too soon.
- A card warns exactly when its holder leaves before it's expected to end. It also warns exactly when it's being prepared and has possible reviewers, but none stays to review it. That the expected end counts from when its holder was given it is only tested.
- With no leaving times, everyone has time, and no card is short of time or has either warning.

The proofs stop at the cards. These are only tested:
- that a card's lists leave nobody out, why it says it's stuck, and the names and times in "Short of time" and in a warning
- looking up the names of topics and people, sending the cards to the page, and all that the page draws
- the preview in a dialog, and the warning before someone goes home
- which buttons a card offers, such as "Put it back". It's proved that the permission check behind them refuses a volunteer every step on someone else's return, and refuses anyone the review of their own work.

### Checked as changes are saved
These aren't proved: no two open returns share a ticket, nobody has two returns, nobody goes off duty with one, no volunteer or topic is given a name that's taken or has a line break, no account has two places, a replaced account stays disabled, and marking someone as having left disables their account. Nor is it proved that each row is saved under its own id, which is checked when a volunteer or a return is looked up.

### Only tested
`stet test --thorough --scripts` tests the rest, including the rules on retired topics, what's kept from visitors and volunteers, which spellings are the same name, that the waiting room fits a wall screen, turning a time of day into a moment, that an open board follows the clock, that the clock takes nobody off duty and no return from them, and races, lost replies and crashes. The tests of layout and of touch need Chromium.

In src/random_day.tests, seven people with overlapping training work, and try what they shouldn't, for thousands of turns, while tickets are combined, leaving times and lengths change, and the clock moves on. After each, the server's answer, the board and the ranking of volunteers have to match src/notepad.tests, a plain model of NOTES.md. To try more days, run `stet test src/random_day.tests --for 5m`.

In src/enrolling.tests, people are invited, change address, leave and come back, in any order. After each step, the accounts have to match a plain ledger, and whoever can sign in has to arrive at a place of their own. src/access.tests tries the routes as someone who has just left.

test/long_queue.py, which needs Python 3.9 or later, runs the built server with 20,000 open returns and 40 volunteers on duty. Each call has to answer within 10 seconds, even with everyone short of time. It doesn't time the page. test/old_data.py starts it on data that was saved before there were leaving times, and combines two of its returns. test/old_names.py does so on names that would now be refused.

### What it can't know
- Check-in asks about a client who comes back in less than 12 hours with their return's number, or that of a ticket that was combined into it. A client with another number, or who comes back later, isn't recognized, and nor is one whose number has since been closed by someone else. So reopen their return under **Returns**. Correcting a ticket's number doesn't ask either.
- The clinic has no time zone of its own. A leaving time is entered and shown in each device's, and judged by the server's clock.
- It can't know that two names on the roster are one person. Case, extra spaces and the shape of an apostrophe don't count, but "JoAnn" and "Jo Ann" are different names, as "Dana" and "Dan A" must be. Two places that were already saved with matching names stay separate.
- An admin who is let back in by a new ADMIN_EMAIL gets a new place, which knows nothing of what they prepared. To work on returns, they should get their old place back, as NOTES.md says.

## The code
- src/tax_return.stet, volunteer.stet and topic.stet are the saved rows, and state.stet and rules.stet have the rules for changing them.
- src/access.stet and permissions.stet say who may see and do what. The tables are private to the module that access.stet is part of.
- src/combining.stet makes one return of two.
- src/enrolling.stet ties each account to its place on the roster.
- src/matching.stet chooses the next volunteer, timing.stet says who has time, and hold_ups.stet says why there's none. The files that routes.stet lists export what the page calls.
- site/src/ is the page, and share/ is for both sides. Most scenes start from the clinic in src/helpers/clinic.tests.

The page uses Stet's look, data_table, combobox, dialog, menus, toasts, avatar and icons. It leaves out these parts:
- **sortable,** since the order of the cards is the order of arrival, and a move between lanes has to name a volunteer.
- **combobox's MultiSelect,** since intake means going down the whole list of topics, which checkboxes keep in view.
- **relative_time,** since the board shows how long something has taken, as in "1 h 20 min", and not when it was.

## Putting it online
Stet's pages are experimental, and `stet doc KNOWN.pages` lists their known bugs.

For a hosting service, run `stet release --verify --target x86_64-linux-gnu` and then `stet deploy docker`, which adds a Dockerfile and out/backup. Ship everything in out/, and give it these settings. `stet doc DEPLOY BACKUPS` has the rest.
- HOST=0.0.0.0 serves other machines, and PORT is 8080 by default. HOSTS lists the names that people call it by, separated by commas, such as notes.example.com or a router's nas.lan or nas.fritz.box. The server refuses any other, apart from an address or a local name such as localhost.
- STET_BEHIND_PROXY=https says that a proxy in front of it handles TLS. With no proxy, as on a local network, set it to `none`. Passwords and cookies then travel unencrypted.
- DATA is the folder that it saves in, which has to be on a disk that lasts. After the first start, set DATA_THERE=1, so that it won't start empty if that disk is missing. Back it up with `out/backup --from FOLDER --to NEW_FOLDER`, and never with cp.
- ADMIN_EMAIL and ADMIN_PASSWORD add an admin. Use an address that's yours, since its mail can reset the password. If no admin can sign in, a new address adds another, who is on the roster as "Admin 2" if "Admin" is taken.
- SMTP is the mail relay's HOST:PORT, and SMTP_LOGIN is user:password@HOST if it needs a login. MAIL_FROM is the sender's address, and SITE_URL is where a mail's links lead.
