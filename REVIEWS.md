# Reviews

## 2027-01-09, of 1d781c5
I read the server, the shared code and the screens, and tried them by scenes, and by the built server with Chromium. I tried hand-overs repeated, undone, with a lost reply and as the bus leaves; breaks that meet other days; slow and absent networks; a tally offline, and from two devices; odd pastes and files; formulas and Hindi in the download; the calendar's ends; a stranger; four claims at once; a kill and a restart; and 40,000 trips on one date, where an offer took 0.15 s. I saw no trip held twice, no broken chain, no lost count and no panic.

Unless it lists its own trips, each case starts on Monday with Tuesday's trips A to H, which are `planner_with_eight_trips` in src/trips.tests, and 10 minutes to change.

### Bugs, worst first
**1. On a slow network, a claim drops the wish or the hours that were just entered.**
- Input: Ann opens Plan a day from Anand Vihar, 07:00 to 16:00, and is shown A, B and C. Replies now take 2 seconds. She sets "Where to finish" to Anand Vihar, and a second later presses "Claim this day". In a scene, put `tab.set_network(:late_reply(2s), only: "planning/offer")` before the choice.
- Right: nothing is claimed until she has seen the day for what she entered, which is A, B, D and E. NOTES.md says that a claimed day "ends at the terminal that was asked for", and that "a wish is never dropped quietly".
- Seen: the form says Anand Vihar above the old day, with only a thin loading bar at the top. The press succeeds, and she holds A, B and C, ending at Narela. The saved day has no wish, so neither My rides nor the Roster warns of it.
- Likewise, with "Must finish by" set to 10:00 she gets the day that ends at 11:30, and with "I want a break" ticked, one with no break. I saw all three in Chromium against the built server. Offline, the page says that it couldn't be brought up to date, but still takes the press, and claims the old day when the network is back.

**2. A second take-back or hand-over erases the reason for the first.**
- Input: Ann holds A, B and C. The planner takes back C, saying "Narela is closed", and then hands B to Bo, saying "Bo needs the hours". Only then does Ann open My rides.
- Right: she can read both. NOTES.md says that a planner who takes rides back has to say why, and that the surveyor sees that under My rides. Each dialog promises it too, and she gets no mail.
- Seen: only "Bo needs the hours". The first reason is on no screen, and the planner isn't told that it was replaced.

**3. Cutting a day short twice is refused, as if someone else had changed it.**
- Input: Ann holds A, B and C. Under My rides she gives back C. Five seconds or 20 minutes later, on the same screen, she presses "Give back" on B, and confirms. Nobody else has done anything.
- Right: B is given back. It hasn't left, and the confirmation named just the ride that goes.
- Seen: "That wasn't saved, because this has changed since you opened it", and she still holds B. Doing it again works. A planner gets the same on taking back C and then opening "Hand over" on B.

**4. A good CSV file is refused if its lines end in a carriage return alone,** as in Excel's "CSV (Macintosh)".
- Input: Import, "Open a CSV file", with `534,Noida,07:00,Okhla,08:00\r535,Okhla,09:00,Noida,10:00\r`.
- Right: two trips to import, or else a reason that's true.
- Seen: the box shows two good lines, with no quotation marks. Under it is "Line 1: Check its quotation marks.", and the import is refused.

**5. With no wishes, a later finish that would add a ride isn't always suggested.**
- Input: the only trips are Noida 14:50 to Narela 17:00, Noida 15:00 to Okhla 15:30, Okhla 15:40 to Narela 17:30, and Okhla 15:45 to Noida 16:15. Ann plans from Noida, 07:00 to 16:00, and is offered the 15:00.
- Right: staying until 16:15 is suggested. That gives the 15:00 and the 15:45, so in NOTES.md's words it "would add the next ride and leave the others as they are".
- Seen: no suggestion. She does get it if she also asks for 15 minutes off between 07:00 and 08:00.

### For the owner to decide
I saw each of these. They're within the written rules, or the rules don't say, but they could hurt someone.
- **A break can still be spent on a bus.** Ann holds Wednesday's 05:00 to 06:30. She can claim Tuesday's 22:00 to 23:00, finishing by 06:00, with 30 minutes off between 05:00 and 06:00. Or she claims the Wednesday ride first, ready on Tuesday with a break between 22:00 and 23:00, and can then claim the 22:00. There's no warning either way.
- **A hand-over ignores the colleague's own hours and wishes.** Ann holds A, must finish by 09:30 at Mehrauli, and has 45 minutes off between 08:30 and 09:30. At 07:30 the planner hands her Bo's B and C, which run from 08:40 to 11:30 and end at Narela. Neither of them is warned.
- **A break can be placed in the past.** At 11:45, Ann plans from Mehrauli until 17:00, leaves "Ready from" at 07:00, and asks for an hour off between 10:00 and 15:00. She's offered E, G and H, with no hour between them. The break is taken to have been at 10:00, and isn't shown.
- **Part of a day that's handed over by mistake can't be handed back.** Once C has gone from Ann to Bo, the planner can neither return it to Ann nor add B to Bo's day, though both would connect. Each "already holds a day on this date", until its last bus has left.
- **Raising the changing time can stop a sick surveyor's day from being handed over.** At 11 minutes, A and B are refused together. This is NOTES.md's open question.
- **A hand-over can block a correction.** Ann holds A, and marks it missed by mistake. The planner hands her rides from Mori Gate. Her count on A is then refused while she holds those, which she never chose.
- **Editing a lost trip's date erases its gap.** On Wednesday, the planner edits D, which left unclaimed, to Thursday. Tuesday's Gaps then has 7 trips, with no trace of D.
- **A blank "Must finish by" means 16:00, and doesn't say so.** Ann enters 10:00 and then clears it. She's offered the day that ends at 11:30, and can claim it.

### What's called proved
I checked each sentence of that part of README.md against its claims, and corrected it. In a copy, `stet prove` still passed with both of these slips:
- `Day.adjoins` overlooks a held chain on the same date that begins 3 hours or more after the new one ends. README.md called that rule proved without `Day.adjoins`.
- An unclaimed trip that hasn't left isn't a gap. README.md didn't say that gaps are only proved from 24 hours after a trip arrives.
