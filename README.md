# The Right Volunteer Next

A work board for a library's tax clinic, written in Stet. A return is just a ticket number and some topics. For each one, the board suggests the free volunteer with the narrowest training that's enough, as long as someone else on duty could review it. If another topic turns up midway, it says whether the return must change hands. NOTES.md has the rules, and the open questions.

## Starting it
It needs Node 22.15 or later.

    ADMIN_EMAIL=you@example.com ADMIN_PASSWORD=choose-a-password stet run --watch

Open http://127.0.0.1:8081 and sign in with those. Then:
1. Under **Topics**, start with the usual ten, or add your own.
2. Under **Volunteers**, change "Admin" to your name, add the others with their training, and put them on duty.
3. On the **Board**, check in a ticket.
4. Under **Accounts**, invite whoever wants to work from their own screen. `stet run` prints the mail that it would send. Any admin can demote or disable the others.

**Returns** lists every return with its history. Clients can follow their numbers at /waiting-room, without an account.

## What's proved and what's tested
`stet prove --thorough` proves these of every mutation, and each is also checked as a change is saved (src/state.stet):
- Nobody is the reviewer of a return that they were ever given to prepare.
- A return is given only to someone on duty who is trained in all its topics. It's given to a preparer only if someone else on duty, who hasn't helped prepare it, is trained in them too.
- A return reaches review only from a preparer who is trained in all of it, and leaves review if a topic is added. It's done only after review by someone who is trained in all of it.
- No return is deleted, and its history and its preparers are only added to.
- Only a coordinator or an admin changes training, the list of topics, or who is on duty.

It also proves these of single functions:
- Given the roster and the open returns, each suggestion is someone free and qualified, and a suggested preparer leaves a reviewer. Nobody is suggested twice. Of those who aren't suggested for an earlier return, nobody narrower is passed over, and a return that needs someone goes without only if none of them may take it (src/matching.stet). Reading and ordering those rows, deciding which returns need someone, counting someone's topics and breaking ties are only tested.
- The permission check refuses a volunteer any step on a return that someone else has, and refuses anyone the recording of a review of their own work (src/access.stet). That each mutation asks it is only tested.

Three rules aren't proved, but are checked as changes are saved: no two open returns share a ticket, nobody has two returns, and nobody goes off duty with one.

The rest is only tested, by `stet test --thorough --scripts`. That includes all that the page shows, what's kept from visitors and volunteers, and races, lost replies and crashes. The app can't know that two names on the roster are one person, or that a new ticket is an old return, so reopen a returning client's return.

## The code
- src/tax_return.stet, volunteer.stet and topic.stet are the saved rows, and state.stet and rules.stet have the rules for changing them.
- src/access.stet and permissions.stet say who may see and do what. The tables are private to the module that access.stet is part of.
- src/matching.stet chooses the next volunteer, and hold_ups.stet says why there's none. The files that routes.stet lists export what the page calls.
- site/src/ is the page, and share/ is for both sides. Most scenes start from the clinic in src/clinic.tests.

The page uses Stet's look, data_table, dialog, menus, toasts, avatar and icons. It leaves out these parts:
- **sortable,** since the order of the cards is the order of arrival, and a move between lanes has to name a volunteer.
- **combobox's MultiSelect,** since intake means going down the whole list of topics, which checkboxes keep in view.
- **relative_time,** since the board shows how long something has taken, as in "1 h 20 min", and not when it was.

## Putting it online
Stet's pages are experimental, and `stet doc KNOWN.pages` lists their known bugs.

For a hosting service, run `stet release --verify --target x86_64-linux-gnu` and then `stet deploy docker`, which adds a Dockerfile and out/backup. Ship everything in out/, and give it these settings. `stet doc DEPLOY BACKUPS` has the rest.
- HOST=0.0.0.0 serves other machines, and PORT is 8080 by default. HOSTS lists the names that people call it by, separated by commas, such as notes.example.com or a router's nas.lan or nas.fritz.box. The server refuses any other, apart from an address or a local name such as localhost.
- STET_BEHIND_PROXY=https says that a proxy in front of it handles TLS. With no proxy, as on a local network, set it to `none`. Passwords and cookies then travel unencrypted.
- DATA is the folder that it saves in, which has to be on a disk that lasts. After the first start, set DATA_THERE=1, so that it won't start empty if that disk is missing. Back it up with `out/backup --from FOLDER --to NEW_FOLDER`, and never with cp.
- ADMIN_EMAIL and ADMIN_PASSWORD add an admin. Use an address that's yours, since its mail can reset the password. If no admin can sign in, a new address adds another.
- SMTP is the mail relay's HOST:PORT, and SMTP_LOGIN is user:password@HOST if it needs a login. MAIL_FROM is the sender's address, and SITE_URL is where a mail's links lead.
