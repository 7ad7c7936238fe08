# Survey Rides That Connect

A board for counting passengers on Delhi's buses. A route planner lists the trips that need counts, and sees the gaps by route. A surveyor says where and when they can start and when they must finish, and is offered a day in which each ride leaves from where the last one ends. They may also wish for a terminal to finish at, and for a break. They claim the day whole, tally passengers on their phone, and mark any ride that they miss. If they can't make it, the planner can hand their rides to a colleague.

NOTES.md has the rules and the open questions.

## Starting it
This needs Stet, and Node 22.15 or later.

    ADMIN_EMAIL=you@example.com ADMIN_PASSWORD=a-long-password stet run --watch

1. Sign in at http://127.0.0.1:8081. The admin is a planner.
2. Under Trips, choose tomorrow, then Import, and paste a timetable or press "Fill in a sample". The changing time is under Terminals.
3. Invite surveyors from the Roster. Nobody can join without an invitation, and `stet run` prints the mail. To try a day yourself, choose "Plan a day" in the menu under your name.

In an import, each trip has to be on one line. One that runs over a line's end refuses the whole import, which names the line where it begins. That includes a quoted name with a line break in it, and a ditto mark ("), which opens a quotation. A heading may have a wrapped cell, and a quoted name may have commas.

Admins give out roles, and can demote or disable each other.

## What's proved, and what's tested
`stet prove --thorough` and `stet test --thorough --scripts` check all of this.

**Proved of the day that's offered, and of the one that's claimed,** against every trip in the store:
- It's made of listed trips that nobody holds and that haven't left. It starts at the surveyor's terminal and stays within their hours. Each later ride leaves from where the last one ends, after the planner's changing time, so no two overlap.
- With no wishes, each ride is the earliest such trip that they can catch, and the day only ends when there's none left. A tie goes to the first to arrive, and then to the trip with the lower id.
- It ends at the terminal that was asked for, and has room for the break. If any chain of such trips keeps the wishes, a day is offered. Each ride is the earliest that leaves a way to keep them, and the day only ends when there's none.
- A break is accepted just when it's 15 to 360 minutes long, and its two times are within their hours and leave room for it. Otherwise no day is offered, and a reason is given.
- The break is at the earliest time that fits, and overlaps none of the day's rides. The offer shows it only if it's between two rides, and always does then.
- A claim that succeeds adds one day, with all of the rides that were shown and no others, the break that was shown and the wishes that were sent. It changes no other day.
- If a claimed day's break is before its first ride, it overlaps no ride that the surveyor already holds and hasn't missed. Nothing keeps a break after the last ride off their other days' buses, or any break off rides that they get later.

All of this is about the hours and wishes that the page sends. That those are the ones that the surveyor last entered is only tested, for every control on the Plan screen, on a slow network and offline.

That the trip with the lower id was listed first is only tested. So are the rest of an offer (its default date, the wording and order of its refusals, the number of rides without the wishes, the other starts and the later finish), and that Delhi is 5½ hours ahead of UTC.

**Proved of a hand-over that succeeds:**
- The rides that the planner saw, and no others, move from the end of one day to a new day, which is marked as handed over.
- The new day belongs to the person who was chosen, who isn't the old holder and isn't disabled.
- The old holder's day has the reason, after all of its earlier ones. That's proved of a take-back too.
- No other day changes, and the same trips are held afterward as before.

That those rides still match the timetable, and are in no other day, is checked on every call.

**Proved of a report that's accepted:** it's saved as it was sent, and no other report changes. It's also proved that a surveyor's first report on a ride that has left is accepted, however late it is.

**Proved of the trips that a planner is sent for a date:** none is left out, and each has the report that was saved. From 24 hours after a trip's arrival, it either has a count or is marked as a gap, and never both. From then on, and no sooner, a held ride with no report is overdue. Which trips are gaps before then is only tested, and that includes the unclaimed ones that haven't left. So are the times, terminals and surveyor's name that are shown, grouping the gaps by route, the totals, the date to list them again on, and the statuses on the Roster and under My rides.

**Proved of every change that the server saves,** even by code that's added later:
- No trip is ever in two days, so two surveyors never hold the same one.
- A new day is made of listed trips that haven't left, with the planner's changing time, and it keeps its wishes.
- Nobody gets a day that they didn't claim, unless a planner hands it over. It then has just the rides that someone else's day loses in the same change, and none of that day's wishes or reasons.
- Nobody is due on two buses at once. Between any two rides in different days of theirs, there's at least the changing time that each day was claimed with. Missed rides don't count.
- Two chains are one day's work if they're on the same date, or less than 3 hours apart. The second is only added once the rides in the first have left, and it starts where the last of them ends, again leaving out missed ones.
- A ride that was marked missed can only be changed to counted if its surveyor's chains then don't overlap, and that day's work still connects. It needn't connect where another missed ride would have made the link.
- Only its surveyor or a planner cuts a day short, and it only loses rides from its end, before they leave. Its holder, its date, its wishes and its changing time stay as they were, even if no ride is left. That leaves room for its break, and doesn't move one that's still between two rides.
- For as long as a day is saved, it keeps every reason that it has been given, in order.
- Only a ride's surveyor reports on it, once it has left, and no report is removed.
- Only a planner changes trips, terminals or the changing time, and nobody changes or removes a claimed trip.

**Where those proofs stop:**
- They say what can't be saved. That a fair claim, hand-over, give-back or correction is accepted is only tested, though it's proved that the checks between a surveyor's chains refuse nothing without cause.
- The rule of one date, or less than 3 hours apart, is proved for a chain that comes after one that's held. It's only tested that someone who holds an afternoon can't add that morning, and that correcting a miss follows the same rule. For those, the claims trust the code's own `Day.adjoins` and `Day.precedes`.
- Chains are proved to connect when one is added and when a miss is undone. That they stay connected through any series of changes is only tested.
- They trust Stet's store, and its word for who is calling and when. They don't cover rows that an earlier release saved, though the store won't start if a trip is in two days.

**Checked on every save, and tested, but not proved:** a trip's terminals exist, a terminal is only added with a trip, terminals' names differ, a route leaves a terminal once in any minute, and a new day isn't slipped in between two rides of another that its surveyor holds.

**Tested against a plain model.** src/mixed.tests draws long mixes of claims, give-backs, take-backs, hand-overs, reports, corrections, timetable changes and waits, across midnight and a restart. The server has to accept just what src/model.tests does, and show the same offers, holders, dates, reasons, breaks, statuses, counts, Rosters and warnings. Each mix runs on until no count can still be due. src/drawn_days.tests compares days with wishes, and their later finishes, with that model, which tries every chain.

**Privacy.** The compiler checks that only src/access.stet and the store's rules can open a saved day or report. It's proved that src/access.stet only opens one for its owner or a planner, and never takes a surveyor for a planner. That a surveyor can't learn who holds a trip is only tested. So are signing in, keeping surveyors out of the planners' calls, and that no reply gives away a day or a report by other means.

**Only tested:** the screens and their figures, when a tally opens and that it stays on the phone, the date, reasons, wishes, break and warnings that they show of a claimed day, that a reason from an earlier release is kept, which dates' Rosters a chain is on, the choice of colleagues, that a hand-over sends no mail, that an invitee who holds rides isn't deleted, the number in the rename warning, the import and the download, and what happens with simultaneous claims, hand-overs and corrections, stale screens, lost replies, crashes and restarts. test/busy_day.sh runs the built server with 5,000 trips on one date, and checks that an offer with wishes comes within a second.

## Reading the code
Start with share/chain.stet, which says what a day is. share/wishes.stet places its break, and share/ways.stet finds its rides. src/state.stet and src/day.stet have what's saved and its rules, and src/access.stet says who may see it. src/schedule.stet fits one surveyor's chains together, and src/promises.stet says what's proved of all the days. The other files in src/ export what the screens in site/src/ call.

The page uses Stet's look, data table, dialogs, menus, toasts, tooltips, combobox, file button and icons. It leaves out `widgets/tabs`, since each screen has its own address and the row of dates pages through weeks. Each terminal on the Plan screen is a plain select and not a `SearchableSelect`, which suits a phone. So is the colleague in a hand-over, since a crew is few enough to see at once. The timeline and the itinerary are drawn by hand, since Stet has no chart.

## Putting it online
Stet's pages are experimental, and `stet doc KNOWN.pages` lists their known bugs.

For a hosting service, run `stet release --verify --target x86_64-linux-gnu` and then `stet deploy docker`, which adds a Dockerfile and out/backup. Ship everything in out/, and give it these settings. `stet doc DEPLOY BACKUPS` has the rest.
- HOST=0.0.0.0 serves other machines, and PORT is 8080 by default. HOSTS lists the names that people call it by, separated by commas, such as notes.example.com or a router's nas.lan or nas.fritz.box. The server refuses any other, apart from an address or a local name such as localhost.
- STET_BEHIND_PROXY=https says that a proxy in front of it handles TLS. With no proxy, as on a local network, set it to `none`. Passwords and cookies then travel unencrypted.
- DATA is the folder that it saves in, which has to be on a disk that lasts. After the first start, set DATA_THERE=1, so that it won't start empty if that disk is missing. Back it up with `out/backup --from FOLDER --to NEW_FOLDER`, and never with cp.
- ADMIN_EMAIL and ADMIN_PASSWORD add an admin. Use an address that's yours, since its mail can reset the password. If no admin can sign in, a new address adds another.
- SMTP is the mail relay's HOST:PORT, and SMTP_LOGIN is user:password@HOST if it needs a login. MAIL_FROM is the sender's address, and SITE_URL is where a mail's links lead.
