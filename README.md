# Survey Rides That Connect

A board for counting passengers on Delhi's buses. A route planner lists the trips that need counts, and sees the gaps by route. A surveyor says where and when they can start and when they must finish, and is offered a day in which each ride leaves from where the last one ends. They claim it whole, tally passengers on their phone, and mark any ride that they miss.

NOTES.md has the rules and the open questions.

## Starting it
This needs Stet, and Node 22.15 or later.

    ADMIN_EMAIL=you@example.com ADMIN_PASSWORD=a-long-password stet run --watch

1. Sign in at http://127.0.0.1:8081. The admin is a planner.
2. Under Trips, choose tomorrow, then Import, and paste a timetable or press "Fill in a sample". The changing time is under Terminals.
3. Invite surveyors from the Roster. Nobody can join without an invitation, and `stet run` prints the mail. To try a day yourself, choose "Plan a day" in the menu under your name.

Admins give out roles, and can demote or disable each other.

## What's proved, and what's tested
`stet prove --thorough` and `stet test --thorough --scripts` check all of this.

**Proved of the function that builds a day,** for any list of trips:
- The day starts at the surveyor's terminal and stays within their hours. Each later ride leaves from where the last one ends, after the changing time, so no two overlap.
- Each ride is the earliest in the list that they can catch, and the day only ends when there's none left.

Giving it just the unclaimed trips, breaking ties and converting Delhi's times are only tested.

**Proved of every mutation:**
- Only a planner changes trips, terminals or the changing time, and nobody changes or removes a claimed trip.
- Nobody claims a day for someone else. Only its surveyor or a planner cuts it short, and it only loses rides from its end, before they leave.
- Only a ride's surveyor reports on it, once it has left, and no report is removed.

These say what can't be saved. That a fair request is accepted is only tested, and so is the index that finds who holds a trip. The proofs trust Stet's store.

**Checked on every save, and tested, but not proved:**
- Two surveyors never hold the same trip, since the store has a unique index of them.
- A day is saved whole, as one row whose type requires it to connect. It's made of listed trips that haven't left, with the planner's changing time.
- A surveyor's days don't overlap, and a second chain on one date can only be claimed from where the first ends. Missed rides don't count.

**Privacy.** The compiler checks that only src/access.stet and the store's rules can open a saved day or report, and it's proved that the former only does so for its owner or a planner. Working out who is asking is only tested, as is that no reply gives one away by other means.

**Only tested:** the screens and their figures, the import and the download, and what happens with simultaneous claims, stale screens, lost replies, crashes and restarts. test/busy_day.sh runs the built server with 5,000 trips on one date.

## Reading the code
Start with share/chain.stet, which builds a day. src/state.stet and src/day.stet have what's saved and its rules, and src/access.stet says who may see it. The other files in src/ export what the screens in site/src/ call.

The page uses Stet's look, data table, dialogs, menus, toasts, tooltips, combobox, file button and icons. It leaves out `widgets/tabs`, since each screen has its own address and the row of dates pages through weeks. The starting terminal is a plain select and not a `SearchableSelect`, which suits a phone. The timeline and the itinerary are drawn by hand, since Stet has no chart.

## Putting it online
Stet's pages are experimental, and `stet doc KNOWN.pages` lists their known bugs.

For a hosting service, run `stet release --verify --target x86_64-linux-gnu` and then `stet deploy docker`, which adds a Dockerfile and out/backup. Ship everything in out/, and give it these settings. `stet doc DEPLOY BACKUPS` has the rest.
- HOST=0.0.0.0 serves other machines, and PORT is 8080 by default. HOSTS lists the names that people call it by, separated by commas, such as notes.example.com or a router's nas.lan or nas.fritz.box. The server refuses any other, apart from an address or a local name such as localhost.
- STET_BEHIND_PROXY=https says that a proxy in front of it handles TLS. With no proxy, as on a local network, set it to `none`. Passwords and cookies then travel unencrypted.
- DATA is the folder that it saves in, which has to be on a disk that lasts. After the first start, set DATA_THERE=1, so that it won't start empty if that disk is missing. Back it up with `out/backup --from FOLDER --to NEW_FOLDER`, and never with cp.
- ADMIN_EMAIL and ADMIN_PASSWORD add an admin. Use an address that's yours, since its mail can reset the password. If no admin can sign in, a new address adds another.
- SMTP is the mail relay's HOST:PORT, and SMTP_LOGIN is user:password@HOST if it needs a login. MAIL_FROM is the sender's address, and SITE_URL is where a mail's links lead.
