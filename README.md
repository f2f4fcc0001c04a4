# The Right Volunteer Next

This is a work board for a library's tax clinic. Each client's return is just a ticket number and some topics, with no personal details. One volunteer prepares it, and another reviews it.

For each waiting return, the board suggests the free volunteer with the narrowest training that's enough, as long as someone else on duty could review it, and both stay long enough. If another topic turns up midway, it says whether the return must change hands. It's a web app written in Stet, and NOTES.md has the clinic's rules.

## Running it
You need Stet, and Node 22.15 or later. Start it from this folder:

    ADMIN_EMAIL=you@example.com ADMIN_PASSWORD=choose-a-password stet run --watch

Open http://127.0.0.1:8081, and sign in with that address and password. Then take one return from check-in to approval:

1. Under **Topics**, press **Start with the usual ten**.
2. Under **Volunteers**, press **Add a volunteer**, type Ann, tick Wages and press **Add to the roster**. Add Bo in the same way, with Wages and Retirement. Turn on both of their switches under **Duty**.
3. On the **Board**, press **Check in a ticket**, type 7, tick Wages and press **Check in**. The card suggests Ann, since her training is narrower, and says "Bo can review".
4. Press **Give to Ann**, and then **Send for review**. The card now suggests Bo.
5. Press **Give to Bo**, then **Approve**, and then **Yes, it's done**.
6. Under **Returns**, ticket 7 is done, with Ann as its preparer and Bo as its reviewer.

Volunteers need no account, but you can invite them under **Accounts** to work from their own screens. `stet run` prints the mail that it would send. Any admin can demote or disable the others. Clients can follow their numbers at /waiting-room without signing in.

## What's proved
`stet prove --thorough` proves these things about the server, and some smaller ones. The proofs take Stet's word for how its store works and who is signed in. They know a person only by their place on the roster, and a client only by their return.

These hold of every change that's saved:
- Nobody is the reviewer of a return that they were ever given to prepare, or approves it in its reviewer's name.
- A return is given only to someone on duty who is trained in all its topics. It goes to a preparer only if someone else on duty, who hasn't helped prepare it, is trained in them too.
- A return is done only after a trained preparer has finished it and a trained reviewer has approved it.
- No return is deleted, and its history is only added to. Combining two tickets loses no topic and no preparer.
- Only a coordinator or an admin combines tickets, or changes training, the list of topics or who is on duty.

These hold of the cards that the server works out for the board:
- Whoever is suggested is free and qualified, has time, and isn't suggested for another return. Of all such people who aren't suggested for an earlier return, they know the fewest topics.
- A suggested preparer leaves a reviewer who stays long enough.
- A card says "must change hands" exactly when its holder isn't trained in one of its topics.
- A card that needs someone says just one of four things: who is next, whom it waits for, that it's short of time, or that it's stuck.

## What's only tested
`stet test --thorough --scripts` runs the tests, which need Chromium and Python 3.9 or later. Count anything that isn't listed above as only tested. That includes all that the page shows and sends, that a fair request is accepted, what's kept from visitors, which spellings are the same name, and what happens after a race, a lost reply or a crash.

Some rules aren't proved, but are checked on every save. For example, no two open returns share a ticket, nobody has two returns, and no new name is already taken.

The broadest test, src/random_day.tests, has seven people work for thousands of turns, and compares each answer with a plain model of the rules. The scripts in test/ run the built server with 20,000 open returns, and on data that earlier versions saved.

## Limits
These three bugs are still open:
- The list for combining tickets doesn't find ticket 7 if you type 007.
- "Trained but off duty" leaves out someone who helped prepare the return earlier, though they could still prepare it.
- On a phone or a tablet, Accounts cuts off addresses and roles.

These can let someone review their own work, or leave a part unreviewed:
- Check-in looks only at the last return that was closed with a number. So a client isn't recognized if someone else's return has been closed with their number since, even one of a couple whose tickets were combined. Nor are they if they bring a new number, come back after 12 hours or after approval, or have a mistyped number corrected. Reopen their return under **Returns** instead.
- The program can't tell that two places on the roster, such as "JoAnn" and "Jo Ann", are one person. An admin who is let back in by a new ADMIN_EMAIL also gets a new place. To get the old one back, they disable its account and invite a further address in its name.
- A coordinator can take a topic off their own finished work before it's reviewed. The history records that.

You may also meet these:
- Nothing warns you that combining tickets will use up the last reviewer, or that disabling an account puts its return back in the queue. A slow second tap on "Take ticket" can land on "Send for review".
- The warning before someone goes home ignores leaving times, and isn't updated while it's open. "End the day" may need a second press if someone has just come or gone.
- One reviewer's last minutes can be promised to several returns. A card that must change hands, and has no suggestion, can name a reviewer who leaves too soon.
- A ticket's wait starts again when it's put back, and combining keeps only the kept ticket's wait.
- Renaming a volunteer or a topic also renames them in every history.
- Under **Returns**, search for 7 and not "Ticket 7". A number also matches topics with names like 1099-R.
- An invitation that the mail relay refused still shows as "invited". Inviting someone again makes them a volunteer, unless you pick their role again.
- There's no limit on open tickets, but the board takes about 3 seconds to open with 2,000.

## The code
The server is in src/, the page is in site/src/, and share/ is for both. In src/:
- tax_return.stet, volunteer.stet and topic.stet are the saved rows, and state.stet and rules.stet have the rules for changing them.
- access.stet and permissions.stet say who may see and do what.
- The files that routes.stet lists export what the page calls. intake.stet checks tickets in, and its parts are returning.stet, amending.stet and previews.stet. work.stet moves a return along, and combining.stet makes one return of two.
- matching.stet chooses the next volunteer, timing.stet says who has time, hold_ups.stet says why there's nobody, and cards.stet puts all that on a card.
- enrolling.stet ties each account to its place on the roster, and spelling.stet checks new names.
- meanings.stet and promises.stet word what's proved, and notepad.tests is the plain model.
- helpers/ has what the tests share.

The page uses Stet's look, data_table, combobox, dialog, menus, toasts, avatar and icons. It leaves out these parts:
- **sortable,** since the order of the cards is the order of arrival, and a move between lanes has to name a volunteer.
- **combobox's MultiSelect,** since intake means going down the whole list of topics, which checkboxes keep in view.
- **relative_time,** since the board shows how long something has taken, as in "1 h 20 min", and not when it was.

## Putting it online
Stet's support for web pages is still experimental.

For a hosting service, run `stet release --verify --target x86_64-linux-gnu` and then `stet deploy docker`, which adds a Dockerfile and out/backup. `stet help deploy` lists the other ways. Ship everything in out/, and give it these settings.
- HOST=0.0.0.0 serves other machines, and PORT is 8080 by default. HOSTS lists the names that people call it by, separated by commas, such as notes.example.com or a router's nas.lan or nas.fritz.box. The server refuses any other, apart from an address or a local name such as localhost.
- STET_BEHIND_PROXY=https says that a proxy in front of it handles TLS. With no proxy, as on a local network, set it to `none`. Passwords and cookies then travel unencrypted.
- DATA is the folder that it saves in, which has to be on a disk that lasts. After the first start, set DATA_THERE=1, so that it won't start empty if that disk is missing. Back it up with `out/backup --from FOLDER --to NEW_FOLDER`, and never with cp. If its data file has been cut short, the server still starts with what's left, and only its log says so.
- ADMIN_EMAIL and ADMIN_PASSWORD add an admin. Use an address that's yours, since its mail can reset the password. If no admin can sign in, a new address adds another, who is on the roster as "Admin 2" if "Admin" is taken.
- SMTP is the mail relay's HOST:PORT, and SMTP_LOGIN is user:password@HOST if it needs a login. MAIL_FROM is the sender's address, and SITE_URL is where a mail's links lead.
