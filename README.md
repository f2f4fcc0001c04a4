# The Right Volunteer Next

A work board for a library's tax clinic, written in Stet. A return is just a ticket number and some topics. For each one, the board suggests the free volunteer with the narrowest training that's enough, as long as someone else on duty could review it, and both stay long enough. If another topic turns up midway, it says whether the return must change hands. NOTES.md has the rules, and the open questions.

## Starting it
It needs Node 22.15 or later.

    ADMIN_EMAIL=you@example.com ADMIN_PASSWORD=choose-a-password stet run --watch

Open http://127.0.0.1:8081 and sign in with those. Then:
1. Under **Topics**, start with the usual ten, or add your own.
2. Under **Volunteers**, change "Admin" to your name, add the others with their training, and put them on duty. Set a leaving time for anyone whose shift ends, there or on the Board. The lengths that are allowed for preparing and reviewing are below the list.
3. On the **Board**, check in a ticket.
4. Under **Accounts**, invite whoever wants to work from their own screen. `stet run` prints the mail that it would send. Any admin can demote or disable the others. To change someone's address, disable their account, and as an admin invite the new address in the same name.

If a couple took a ticket each and are filing jointly, a coordinator chooses **Combine with another ticket** in the menu of the one to keep.

**Returns** lists every return with its history. Clients can follow their numbers at /waiting-room, without an account.

## What's proved and what's tested
### Proved of every mutation
`stet prove --thorough` proves these, and each is also checked as a change is saved (src/state.stet):
- Nobody is the reviewer of a return that they were ever given to prepare. Nor can they approve it or send it back in its reviewer's name, even as a coordinator. They can still add a topic, which sends it back.
- A return is given only to someone on duty who is trained in all its topics. It's given to a preparer only if someone else on duty, who hasn't helped prepare it, is trained in them too.
- A return reaches review only from a preparer who is trained in all of it, and leaves review if a topic is added. It's done only after review by someone who is trained in all of it.
- No return is deleted, and its history and its preparers are only added to. Each change to its stage, holder, number or topics adds to its history, with a last entry in the caller's name. What the entries say is only tested.
- A return gains only topics from the clinic's list.
- Nobody is removed from the roster, and no single change moves an account from one place on it to another. That an invitation goes to the right place is only tested.
- Only an admin's change swaps the account at a place for another, and the old one is then recorded for good as replaced. That it had to be disabled first is only tested, and so is who may invite someone after their invitation has been deleted.
- The place of someone who has left is given no account.
- Whenever a return leaves someone's hands, their rest is counted from that moment.
- Only a coordinator or an admin changes training, the list of topics, the lengths, who is on duty, or when they leave.
- Nobody off duty has a leaving time. That a break keeps it, and that it's within 12 hours, are only tested.
- Only a coordinator or an admin takes a topic off a return that's been started, reopens one that's done, changes one that someone else has, or gives one from the queue to someone else. The exception is a return awaiting review, which can go back to its last preparer when anyone adds a topic.
- Only a coordinator or an admin closes a return as combined, and it then stays so.
- A return is closed as combined only in a change that also adds to the kept return's history. Both were open, and the kept one keeps its number and is then waiting or being prepared. It has every topic and every preparer of both, and a place in the queue that's no later than either's. That it gains nothing more, who then has it, and how places that share a millisecond are ordered, are only tested.

These say what can't be saved. That a fair request is accepted, and that an unfair one is told why, is only tested. So is that a return has at least one topic, that it keeps its place in the queue through other changes, and that it isn't given to someone on a break.

### Proved of single calls
- A check-in with no choice saves nothing if the last return to be closed with its number had been started, and lost its client less than 12 hours ago (src/intake.stet). That leaves out two returns that closed in the same millisecond. That no other check-in is asked about, and what each choice does, are only tested.
- A return isn't given without "Give anyway" unless its taker has time for it at that moment (src/work.stet). That leaves out one that's sent back to its last preparer. Where that one goes, who is named as leaving too soon, and what the history says, are only tested.
- A combining is saved only if both returns are at the revisions that its caller sent, and it then closes the other as combined into the kept one (src/combining.stet). That the page sends the revisions that it asked about, and shows the topics that will result, is only tested.
- The app enables an account in just one place, and only after `check_may_enable` has passed it (src/people.stet). That this refuses someone who has left, and an account that was replaced, is only tested.

### Proved of the board
These are claims on the functions that work out the cards, in the words of src/meanings.stet, which calls none of that code:
- The board starts from the saved roster, rests, lengths and unretired topics, and from every open return, in order of their places in the queue (src/access.stet). That none of those returns or topics is listed twice is only tested.
- A return gets a suggestion only if it's in a queue or must change hands. Whoever is suggested is free and qualified, and has time for it, and a suggested preparer leaves a reviewer who stays for both lengths. Nobody is suggested twice (src/matching.stet).
- Of those who may take it, have time and aren't suggested for an earlier return, it gets whoever knows the fewest topics, then someone who has worked on it, and then whoever has rested longest. It goes without only if there's nobody. That the roster's order settles what's left is only tested.
- A card says "must change hands" exactly when its holder isn't trained in one of its topics, and names just those topics (src/cards.stet).
- An open return's card says that it's stuck exactly when nobody on duty may take it, even once they're free. The reason that it gives, and the warning before someone goes home, are only tested. A card that isn't stuck may still wait for someone who is held up too. That it then offers to be put back is only tested.
- On the board, a card that needs someone says exactly one of who is next, whom it waits for, that it's short of time, and that it's stuck. It's short of time exactly when someone on duty could take it, now or once they're free, but none has time. Whom it then names, and their times, are only tested.
- Anyone whom a card waits for has time, and anyone whom it names as a reviewer is qualified. On the board, a suggested preparer's card names at least one reviewer, and only those who stay for both lengths. The card of a return that's being prepared, and needn't change hands, names only those who stay for the reviewing length beyond its expected end. That any of these lists names them all is only tested.
- A card warns exactly when its holder leaves before it's expected to end, and exactly when it's being prepared and has possible reviewers, none of whom stays to review it (src/timing.stet). That the end counts from when its holder was given it, and the names and times in a warning, are only tested.
- With no leaving times, whoever may take a return has time for it, every qualified reviewer stays long enough, and no card is short of time or has either warning (src/meanings.stet).

The proofs stop at the cards. The queries that call those functions, looking up the names of topics and people, the preview's trial change and all that the page draws are only tested. So is which buttons a card offers, though it's proved that the permission check refuses a volunteer every step on someone else's return, and refuses anyone the review of their own work. The proofs take Stet's word for how its store works and who is signed in.

### Checked as changes are saved
These aren't proved: no two open returns share a ticket, nobody has two returns, nobody goes off duty with one, nobody is given a name that's already on the roster, no account has two places, a replaced account stays disabled, and marking someone as having left disables their account. Nor is it proved that each row is saved under its own id, which is checked when a volunteer or a return is looked up.

### Only tested
`stet test --thorough --scripts` tests the rest, including the rules on retired topics, what's kept from visitors and volunteers, turning a time of day into a moment, that an open board follows the clock, that the clock takes nobody off duty and no return from them, and races, lost replies and crashes.

In src/random_day.tests, seven people with overlapping training work, and try what they shouldn't, for thousands of turns, while tickets are combined, leaving times and lengths change, and the clock moves on. After each, the server's answer, the board and the ranking of volunteers have to match src/notepad.tests, a plain model of NOTES.md. To try more days, run `stet test src/random_day.tests --for 5m`.

In src/enrolling.tests, people are invited, change address, leave and come back, in any order. After each step, the accounts have to match a plain ledger, and whoever can sign in has to arrive at a place of their own. src/access.tests tries the routes as someone who has just left.

test/long_queue.py, which needs Python 3.9 or later, runs the built server with 20,000 open returns and 40 volunteers on duty. Each call has to answer within 10 seconds, even with everyone short of time. test/old_data.py starts it on data that was saved before there were leaving times, and combines two of its returns.

### What it can't know
- Check-in asks about a client who comes back with the same number in less than 12 hours. A client with another number, or who comes back later, isn't recognized, and nor is one who has the number of a ticket that was combined into theirs. So reopen their return under **Returns**. Correcting a ticket's number doesn't ask either.
- The clinic has no time zone of its own. A leaving time is entered and shown in each device's, and judged by the server's clock.
- It can't know that two names on the roster are one person. That includes an admin who is let back in by a new ADMIN_EMAIL, whose new place knows nothing of what they prepared. To work on returns, they should get their old place back, as NOTES.md says.

## The code
- src/tax_return.stet, volunteer.stet and topic.stet are the saved rows, and state.stet and rules.stet have the rules for changing them.
- src/access.stet and permissions.stet say who may see and do what. The tables are private to the module that access.stet is part of.
- src/combining.stet makes one return of two.
- src/enrolling.stet ties each account to its place on the roster.
- src/matching.stet chooses the next volunteer, timing.stet says who has time, and hold_ups.stet says why there's none. The files that routes.stet lists export what the page calls.
- site/src/ is the page, and share/ is for both sides. Most scenes start from the clinic in src/clinic.tests.

The page uses Stet's look, data_table, combobox, dialog, menus, toasts, avatar and icons. It leaves out these parts:
- **sortable,** since the order of the cards is the order of arrival, and a move between lanes has to name a volunteer.
- **combobox's MultiSelect,** since intake means going down the whole list of topics, which checkboxes keep in view.
- **relative_time,** since the board shows how long something has taken, as in "1 h 20 min", and not when it was.

## Putting it online
Stet's pages are experimental, and `stet doc KNOWN.pages` lists their known bugs.

For a hosting service, run `stet release --verify --target x86_64-linux-gnu` and then `stet deploy docker`, which adds a Dockerfile and out/backup. Ship everything in out/, and give it these settings. `stet doc DEPLOY BACKUPS` has the rest.
- HOST=0.0.0.0 serves other machines, and PORT is 8080 by default. HOSTS lists the names that people call it by, separated by commas, such as notes.example.com or a router's nas.lan or nas.fritz.box. The server refuses any other, apart from an address or a local name such as localhost.
- STET_BEHIND_PROXY=https says that a proxy in front of it handles TLS. With no proxy, as on a local network, set it to `none`. Passwords and cookies then travel unencrypted.
- DATA is the folder that it saves in, which has to be on a disk that lasts. After the first start, set DATA_THERE=1, so that it won't start empty if that disk is missing. Back it up with `out/backup --from FOLDER --to NEW_FOLDER`, and never with cp.
- ADMIN_EMAIL and ADMIN_PASSWORD add an admin. Use an address that's yours, since its mail can reset the password. If no admin can sign in, a new address adds another, who is on the roster as "Admin 2" if "Admin" is taken.
- SMTP is the mail relay's HOST:PORT, and SMTP_LOGIN is user:password@HOST if it needs a login. MAIL_FROM is the sender's address, and SITE_URL is where a mail's links lead.
