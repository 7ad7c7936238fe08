# Survey Rides That Connect

This is a web app for counting passengers on Delhi's buses. A route planner lists the trips that need counts. A surveyor says where and when they can work, and is offered a day in which each ride leaves from where the last one ends. They may also wish for a terminal to finish at, and for a break. They claim the day whole, and then send a count for each ride or mark it missed. The planner sees the gaps on each route, and can take rides back or hand them to a colleague.

## Planning a first day
You need Stet, and Node 22.15 or later. Start the app from this folder:

    ADMIN_EMAIL=you@example.com ADMIN_PASSWORD=a-long-password stet run --watch

1. Open http://127.0.0.1:8081, and sign in with that address and password. You're an admin, so you can both list trips and ride them.
2. Open **Trips**, choose the date after "Today", press **Import**, and paste these lines. Each has a route, where and when it leaves, and where and when it arrives.

       534, Anand Vihar, 07:00, Mehrauli, 08:30
       534, Mehrauli, 08:35, Anand Vihar, 10:05
       502, Mehrauli, 08:40, Mori Gate, 10:00
       131, Mori Gate, 10:10, Narela, 11:30
       473, Anand Vihar, 14:10, Badarpur, 15:20

   The preview says "5 trips to import. New terminals: Anand Vihar, Badarpur, Mehrauli, Mori Gate, Narela." Press **Import trips**, and the page says "Added 5 trips."
3. Choose **Plan a day** in the menu under your name, and set **I can start at** to Anand Vihar. You're offered "3 rides, ending at Narela at 11:30", which are the 07:00, the 08:40 and the 10:10. The 08:35 is passed over, since you need 10 minutes to change buses.
4. Press **Claim this day**. The page says "The day is yours.", and shows it under My rides.
5. Open **Gaps**, and choose the same date. It shows that 2 of 5 trips are unclaimed. Route 473 has "1 gap in 1", route 534 has "1 gap in 2", and routes 131 and 502 have "No gaps". Press route 534 to see its gap, which is "08:35 Mehrauli to Anand Vihar".

Invite your surveyors from the Roster, since nobody can join otherwise. Under `stet run`, their mail is printed and not sent. The changing time is set under Terminals.

## What's proved, and what's only tested
`stet prove --thorough` proves these rules:
- A day that's offered or claimed is made of listed trips that nobody holds and that haven't left. It starts at the surveyor's terminal, stays within their hours and keeps their wishes. Each later ride leaves from where the last one ends, after the changing time.
- Each ride is the earliest that leaves a way to keep those wishes. If the hours and the break are valid, and any chain would do, a day is offered.
- A claim that succeeds saves just the day that the page says it showed. A hand-over moves just the rides that the page names, and changes no other day.
- No trip is ever in two days, and nobody is due on two buses at once, leaving out rides that they missed.
- A claimed day only loses rides from its end, before they leave. It keeps its date and the planners' reasons for as long as it's saved.
- Only a planner changes the timetable, and nobody changes a claimed trip. Only a ride's surveyor reports on it, once it has left, and no report is removed.
- From 24 hours after a trip arrives, the planner is sent it either with a count or marked as a gap, and never both.
- The code that decides who sees a saved day or report only opens it for its owner or a planner.

The proofs trust Stet's store, and its word for who is calling and when. They don't cover rows that an earlier release saved. A few more rules are checked on every call but not proved, such as that a trip's terminals exist, that handed rides still match the timetable, and that a day isn't slipped in between two rides of another.

These are only tested, by `stet test --thorough --scripts`:
- Everything on the screens is only tested, including that the page sends what was last entered. So are the import, the download, signing in, and that no reply gives away who holds a trip.
- So are the other starts and the later finish in an offer, the wording of refusals, and which trips are gaps before their 24 hours are up.
- So is that a fair claim, hand-over or correction is accepted, and that a surveyor's chains stay connected through any series of changes. Long random runs compare the server with a plain model of these rules.
- So are simultaneous claims, lost replies, crashes and restarts, and that an offer among 5,000 trips comes within a second.

## Known limits
- **A press may have to be repeated.** Cutting one day short twice in a row, or claiming again after losing a race, is refused once as having changed.
- **The Plan screen can mislead.** A blank "Must finish by" means 16:00. With no wishes, a later finish that would add a ride isn't always suggested.
- **A break isn't always real time off.** It can be placed in the past, or fall on a bus in another of the surveyor's days.
- **One date is one day's work.** Someone who holds an afternoon can't add that morning, though the refusal tells them to wait. Two night shifts whose first rides share a date have to connect.
- **A hand-over is blunt.** It ignores the colleague's hours and wishes, and can stop them from correcting a miss. Part of a day can't be handed straight back, and raising the changing time can stop a day from being handed over.
- **An import refuses some good text:** lines that end in a carriage return alone, a paste from a spreadsheet whose first row has five commas, and a very long file. One of 5,000 lines goes in, but one of 16,000 has to be split.
- **An import lets some mistakes by.** A corrected trip with the same route, terminal and departure is skipped as already listed. A curly ditto mark (”), or one that a spreadsheet has escaped, is a name like any other.
- **Lost trips need care.** They can be listed again twice with no warning, and editing one's date erases its gap. If the dialog for today's is open at midnight, it copies the new date's instead.
- **People with the same name** can't be told apart on the Roster or in the download, and can't be renamed once they've joined.
- **Going back to a release that kept only one reason for a day needs a backup** from before the upgrade.

## Working on it
NOTES.md has the rules, and AGENTS.md says where the code and the tests are.

The page uses Stet's look, data table, dialogs, menus, toasts, tooltips, combobox, file button and icons. It leaves out `widgets/tabs`, since each screen has its own address and the row of dates pages through weeks. It chooses terminals and colleagues with a plain select and not a `SearchableSelect`, since that suits a phone and a small crew. The timeline and the itinerary are drawn by hand, since Stet has no chart.

## Putting it online
Stet's pages are experimental, and `stet doc KNOWN.pages` lists their known bugs.

For a hosting service, run `stet release --verify --target x86_64-linux-gnu` and then `stet deploy docker`, which adds a Dockerfile and out/backup. Ship everything in out/, and give it these settings. `stet doc DEPLOY BACKUPS` has the rest.
- HOST=0.0.0.0 serves other machines, and PORT is 8080 by default. HOSTS lists the names that people call it by, separated by commas, such as notes.example.com or a router's nas.lan or nas.fritz.box. The server refuses any other, apart from an address or a local name such as localhost.
- STET_BEHIND_PROXY=https says that a proxy in front of it handles TLS. With no proxy, as on a local network, set it to `none`. Passwords and cookies then travel unencrypted.
- DATA is the folder that it saves in, which has to be on a disk that lasts. After the first start, set DATA_THERE=1, so that it won't start empty if that disk is missing. Back it up with `out/backup --from FOLDER --to NEW_FOLDER`, and never with cp.
- ADMIN_EMAIL and ADMIN_PASSWORD add an admin. Use an address that's yours, since its mail can reset the password. If no admin can sign in, a new address adds another.
- SMTP is the mail relay's HOST:PORT, and SMTP_LOGIN is user:password@HOST if it needs a login. MAIL_FROM is the sender's address, and SITE_URL is where a mail's links lead.
