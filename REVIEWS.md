# Reviews

## 2027-01-09, of 1d781c5
I read the server, the shared code and the screens, and tried them by scenes, and by the built server with Chromium. I tried hand-overs repeated, undone, with a lost reply and as the bus leaves; breaks that meet other days; slow and absent networks; a tally offline, and from two devices; odd pastes and files; formulas and Hindi in the download; the calendar's ends; a stranger; four claims at once; a kill and a restart; and 40,000 trips on one date, where an offer took 0.15 s. I saw no trip held twice, no broken chain, no lost count and no panic.

Unless it lists its own trips, each case starts on Monday with Tuesday's trips A to H, which are `planner_with_eight_trips` in src/trips.tests, and 10 minutes to change.

### Bugs, worst first
**1. On a slow network, a claim drops the wish or the hours that were just entered.**
- Input: Ann opens Plan a day from Anand Vihar, 07:00 to 16:00, and is shown A, B and C. Replies now take 2 seconds. She sets "Where to finish" to Anand Vihar, and a second later presses "Claim this day". In a scene, put `tab.set_network(:late_reply(2s), only: "planning/offer")` before the choice.
- Right: nothing is claimed until she has seen the day for what she entered, which is A, B, D and E. NOTES.md says that a claimed day "ends at the terminal that was asked for", and that "a wish is never dropped quietly".
- Seen: the form says Anand Vihar above the old day, with only a thin loading bar at the top. The press succeeds, and she holds A, B and C, ending at Narela. The saved day has no wish, so neither My rides nor the Roster warns of it.
- Likewise, with "Must finish by" set to 10:00 she gets the day that ends at 11:30, and with "I want a break" ticked, one with no break. I saw all three in Chromium against the built server. Offline, the page says that it couldn't be brought up to date, but still takes the press, and claims the old day when the network is back.

**2. A second take-back or hand-over erases the reason for the first.**
- Input: Ann holds A, B and C. The planner takes back C, saying "Narela is closed", and then hands B to Bo, saying "Bo needs the hours". Only then does Ann open My rides.
- Right: she can read both. NOTES.md says that a planner who takes rides back has to say why, and that the surveyor sees that under My rides. Each dialog promises it too, and she gets no mail.
- Seen: only "Bo needs the hours". The first reason is on no screen, and the planner isn't told that it was replaced.

**3. Cutting a day short twice is refused, as if someone else had changed it.**
- Input: Ann holds A, B and C. Under My rides she gives back C. Five seconds or 20 minutes later, on the same screen, she presses "Give back" on B, and confirms. Nobody else has done anything.
- Right: B is given back. It hasn't left, and the confirmation named just the ride that goes.
- Seen: "That wasn't saved, because this has changed since you opened it", and she still holds B. Doing it again works. A planner gets the same on taking back C and then opening "Hand over" on B.

**4. A good CSV file is refused if its lines end in a carriage return alone,** as in Excel's "CSV (Macintosh)".
- Input: Import, "Open a CSV file", with `534,Noida,07:00,Okhla,08:00\r535,Okhla,09:00,Noida,10:00\r`.
- Right: two trips to import, or else a reason that's true.
- Seen: the box shows two good lines, with no quotation marks. Under it is "Line 1: Check its quotation marks.", and the import is refused.

**5. With no wishes, a later finish that would add a ride isn't always suggested.**
- Input: the only trips are Noida 14:50 to Narela 17:00, Noida 15:00 to Okhla 15:30, Okhla 15:40 to Narela 17:30, and Okhla 15:45 to Noida 16:15. Ann plans from Noida, 07:00 to 16:00, and is offered the 15:00.
- Right: staying until 16:15 is suggested. That gives the 15:00 and the 15:45, so in NOTES.md's words it "would add the next ride and leave the others as they are".
- Seen: no suggestion. She does get it if she also asks for 15 minutes off between 07:00 and 08:00.

### For the owner to decide
I saw each of these. They're within the written rules, or the rules don't say, but they could hurt someone.
- **A break can still be spent on a bus.** Ann holds Wednesday's 05:00 to 06:30. She can claim Tuesday's 22:00 to 23:00, finishing by 06:00, with 30 minutes off between 05:00 and 06:00. Or she claims the Wednesday ride first, ready on Tuesday with a break between 22:00 and 23:00, and can then claim the 22:00. There's no warning either way.
- **A hand-over ignores the colleague's own hours and wishes.** Ann holds A, must finish by 09:30 at Mehrauli, and has 45 minutes off between 08:30 and 09:30. At 07:30 the planner hands her Bo's B and C, which run from 08:40 to 11:30 and end at Narela. Neither of them is warned.
- **A break can be placed in the past.** At 11:45, Ann plans from Mehrauli until 17:00, leaves "Ready from" at 07:00, and asks for an hour off between 10:00 and 15:00. She's offered E, G and H, with no hour between them. The break is taken to have been at 10:00, and isn't shown.
- **Part of a day that's handed over by mistake can't be handed back.** Once C has gone from Ann to Bo, the planner can neither return it to Ann nor add B to Bo's day, though both would connect. Each "already holds a day on this date", until its last bus has left.
- **Raising the changing time can stop a sick surveyor's day from being handed over.** At 11 minutes, A and B are refused together. This is NOTES.md's open question.
- **A hand-over can block a correction.** Ann holds A, and marks it missed by mistake. The planner hands her rides from Mori Gate. Her count on A is then refused while she holds those, which she never chose.
- **Editing a lost trip's date erases its gap.** On Wednesday, the planner edits D, which left unclaimed, to Thursday. Tuesday's Gaps then has 7 trips, with no trace of D.
- **A blank "Must finish by" means 16:00, and doesn't say so.** Ann enters 10:00 and then clears it. She's offered the day that ends at 11:30, and can claim it.

### What's called proved
I checked each sentence of that part of README.md against its claims, and corrected it. In a copy, `stet prove` still passed with both of these slips:
- `Day.adjoins` overlooks a held chain on the same date that begins 3 hours or more after the new one ends. README.md called that rule proved without `Day.adjoins`.
- An unclaimed trip that hasn't left isn't a gap. README.md didn't say that gaps are only proved from 24 hours after a trip arrives.

## 2027-01-09, of 0a574ec
The program is the same as in the review above, so I looked where that one didn't, by scenes and by the built server with Chromium. I tried:
- invitations repeated, odd names and addresses, double clicks on People, and a new ADMIN_EMAIL
- the table's selection, search and download, more kinds of paste, and importing, copying and removing 5,000 trips from the page
- dialogs left open as a bus leaves, as a ride is given back and at midnight, night shifts in a row, and listing lost trips twice
- the Plan form typed key by key, and the planner's screens at a phone's width
- a tally through an ended session, a killed server and a new build, over plain HTTP by a local name
- data from the first version that was recorded in saved/, going back to that version, a journal cut short, and two servers on one folder

I saw no trip held twice, no broken chain, no lost count and no panic. The four bugs below are all small. I couldn't try `stet deploy docker`, out/backup or the `--verify` step of a release, since this copy of Stet lacks their tools. The cases start as those above do.

### Bugs, worst first
**1. A night shift that's taken back moves to the wrong date under My rides.**
- Input: Ann holds Tuesday's A, B and C. Route N1 leaves Noida on Wednesday at 00:15, and reaches Okhla at 01:30. She claims it by planning Tuesday from Noida, 22:00 to 06:00, and My rides shows it as "Wed 3 Mar". On Wednesday's Roster, the planner takes it back, saying "Not needed, stay at home".
- Right: she reads that under "Wed 3 Mar". NOTES.md says that a chain belongs to its first ride's date, and the date is all that tells her which rides went.
- Seen: a second card headed "Tue 2 Mar", with "No rides" and "A planner took rides back from this day: “Not needed, stay at home”". It's just below the Tuesday that she still has to ride, and nothing mentions Wednesday.

**2. Ditto marks in an import turn two lines into one wrong trip.**
- Input: paste these three lines, with a tab for each `|`. They are `534|Noida|07:00|Okhla|08:00`, `534|"|07:30|Okhla|08:30` and `534|"|08:00|Okhla|09:00`.
- Right: the import is refused at line 2, which names no terminal. NOTES.md says that one bad line stops a whole import.
- Seen: "2 trips to import", and then "Added 2 trips". The 07:30 is gone, and the 08:00 leaves from a new terminal called "07:30 Okhla 08:30 534". The only signs are that count, and that name among the preview's new terminals.

**3. At midnight, "List lost trips again" changes which trips it copies.**
- Input: nobody claims A to H, and Wednesday has a trip at 00:00. On Tuesday at 23:59, the planner opens Gaps from the menu, presses "List 8 lost trips again" and enters Friday. At 00:01 they press "Copy trips".
- Right: Tuesday's 8 trips are listed on Friday, or else the press is stopped with a reason.
- Seen: the open dialog's heading changes to "List 1 trip on another date", and the press succeeds. Friday gets Wednesday's 00:00, and none of the 8. Without that trip, the answer is "Added 0 trips".

**4. A good paste from a spreadsheet is refused if its first row has five commas.**
- Input: with no heading, and a tab for each `|`, paste `534|Gate 2, Block A, Sector 18, Noida|07:00|Okhla, Phase 2, Delhi|08:00` and `535|Okhla, Phase 2, Delhi|09:00|Mehrauli|10:00`.
- Right: two trips to import. Each row has the five columns that the dialog asks for, and the first is accepted under a heading.
- Seen: "Line 1: It needs 5 columns, but has 6." and "Line 2: It needs 5 columns, but has 3."

### For the owner to decide
I saw each of these. They're within the written rules, or the rules don't say, but they could hurt someone.
- **The tally can't be opened while passengers board at the terminal, or without a signal.** A ride has no "Report" until its departure minute. Ann opens My rides at 06:55 and then loses her signal. At 07:15, A still has only "Give back", until the network returns.
- **Two night shifts in a row can count as one day's work.** Ann plans Tuesday from 22:00 to 06:00, and claims just Wednesday's 00:15 to 01:30, from Noida to Okhla. She then can't book Wednesday's 22:30 from Noida in advance. At noon on Wednesday she's told to start from Okhla, though she'd have had 21 hours off.
- **Lost trips can be listed again twice, with no warning.** On Tuesday at 18:00, the planner lists D to H again on Wednesday. By Wednesday noon, Ann's A, B and C are overdue, and the only button is "List 8 lost trips again". That puts all 8 on Thursday, so D to H are due to be counted twice.
- **Importing a corrected timetable keeps the old trip.** With A listed, `534,Anand Vihar,07:00,Okhla,09:15` is previewed as "1 trip to import", and then "Skipped 1 already listed". A still goes to Mehrauli at 08:30, and nothing says that the two differ.
- **Whoever loses a race for a trip is refused twice.** Bo claims C just before Ann presses "Claim this day", and she's told that it has been taken. She reads the new offer, and five minutes later presses again. That's refused too, as "changed since you opened it", and only her third press works.
- **The advice for adding a morning can't be followed.** Ann holds G and H, and plans A. She's told "You can add to it once its last bus has left", which is 8½ hours after A leaves.
- **People with the same name can't be told apart** on the Roster, in the take-back's "Call them if it's soon" or in the download. No screen changes a name once its invitation is accepted, and each admin who comes from ADMIN_EMAIL is called "Admin".
- **An import of 16,000 lines is previewed as ready, and then refused** with "the request is too large". Nothing gives the limit, or says to split the file. One of 5,000 took about a second.
