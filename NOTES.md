# Notes

## Open questions
- **Should a terminal or a route that's only a ditto mark be refused?** A curly one (”), or one that a spreadsheet has escaped (`""""`), opens no quotation and loses no line. For now it's a name like any other, and the import's preview lists it among the new terminals.

## Rules that always hold
Who may see and do what:
- A visitor sees only the sign-in page. Surveyors join by invitation only.
- A surveyor sees unclaimed trips, and their own days and reports. They never see who holds another trip, or what anyone else wished for or reported.
- A planner sees every trip, day and report, and may ride too. Only a planner lists trips, names terminals, sets the changing time or hands rides over.
- Only planners are told how many claimed rides use a terminal.
- An admin is a planner who also gives out roles.

Days:
- Each ride leaves from the terminal where the one before it ends, at least the planner's changing time later.
- A day starts where the surveyor said, no earlier than they said, and ends by the time that they must finish.
- With no wishes, each ride that's offered is the earliest unclaimed trip that they can catch, even if it leads to a dead end, and the day goes on until there's none.
- With a wish, each ride is the earliest such trip that still leaves a way to keep the wishes, by unclaimed trips and within their hours. The day goes on until there's none, so it may pass through its finishing terminal and come back.
- A day that's offered or claimed ends at the terminal that was asked for, and has room for the break. Only losing rides can change where it ends, and the break always fits.
- If any chain of unclaimed trips fits the surveyor's start, hours and wishes, a day is offered. A wish is never dropped quietly.
- A day is claimed whole and just as it was shown, break included, or not at all. It keeps its wishes, which don't restrict a second chain.
- The day that's claimed is the one that was shown for what the surveyor last entered.
- A day isn't claimed if its break falls before its first ride, and overlaps a ride that the surveyor holds and hasn't missed.
- Two surveyors never hold the same trip.
- Nobody is due on two buses at once.
- A second chain starts where the first ends, if it's on the same date or begins less than 3 hours after the last ride that was made. It can only be claimed or handed over once the first one's last bus has left, so two chains on one date can't be booked in advance.
- Nobody claims a day for someone else, or claims a trip that has left. A hand-over is the only way to get a day without claiming it.
- Rides are handed over before they leave, all together or not at all, and are never unclaimed in between. They go to someone else, who isn't disabled.
- A claimed trip can't be changed or removed.
- Every claimed ride is on the Roster of each date during which it's on the road.
- A claimed day only changes by losing rides from its end, before they leave. Only its surveyor or a planner can do that, and its date never changes.
- No reason that a planner gives for taking or handing rides from a day replaces another, and the colleague who gets the rides sees none of them.

Reports:
- Only the surveyor who holds a ride reports on it, and only once it has left.
- A tally is no report. It stays on the surveyor's device until they send it, and nobody else sees it.
- From 24 hours after a trip's arrival, it either has a count or is one of its route's gaps, and never both.
- Time passing never changes who holds a ride or what they reported, and never stops its surveyor from reporting.
- A report can be corrected, but never removed. The one correction that's refused is counting a missed ride, if the surveyor's chains would then overlap, or have a break that no other miss explains.
- Marking a ride missed is never refused for stranding a later one. In one day's work, a surveyor's rides only fail to connect where one that they missed would have led to the next.

Imports:
- No imported line is lost inside another, and nothing is guessed from a ditto mark.

## Other rules
- Every time is Delhi's, whatever the device's zone. A trip belongs to the date on which it leaves, and has left from its departure minute on. A chain belongs to its first ride's date, even if that ride is missed. It keeps that date if a planner takes all of its rides. An empty day that was saved without its date is under the one that was planned.
- A chain whose last ride arrives after midnight, and not at 00:00 exactly, is on the next date's Roster too. It's shown there whole and once, ahead of that date's own chains, with the date on which it began. Rides can be taken back from either Roster.
- An arrival or a finish that's earlier on the clock than its start is after midnight. A trip takes at most 6 hours and a day at most 18, which catches swapped times.
- The first ride needs no changing time. Of trips that leave together, the one that arrives first is taken, and then the one that was listed first.
- A surveyor may wish for a finishing terminal, which may be their start, and for a break of 15 to 360 minutes that lies wholly between two times. Both times have to be within their hours and leave room for it, and one that's earlier on the clock than their start is after midnight. Otherwise, or if the break is only partly filled in, the offer is refused with the reason.
- A break is one stretch off the buses, at the earliest time that fits around the day's rides. It can begin as a ride arrives. Between two rides the changing time comes after it, and the itinerary shows it. Before the first ride or after the last it needs no changing time, and isn't drawn.
- If a break before the first ride would be spent on an earlier one, the day is shown, and the surveyor is told to set "Ready from" to that ride's arrival. If it overlaps several, that's the last of them, and its date is given if it isn't the one that they chose. The break isn't moved to make it fit, and any other refusal comes first. This is only asked when the day is claimed, so a missed ride that overlaps the break can still be counted afterward.
- After any change on the Plan screen, the old day is dimmed and the page says that it's waiting, until the day for that change is shown. A press meanwhile claims nothing, then or later. Nothing can be changed there while a claim is on its way.
- If no day keeps their wishes, the surveyor is told so, and how many rides there'd be without them. "Where you could start" uses the same wishes.
- With no wishes, a finish of up to 2 hours later is suggested if it would add the next ride and leave the others as they are. With a wish, it's the earliest finish in those 2 hours that would add any rides and leave the others, and all that it adds are named.
- The changing time is 0 to 180 minutes, and starts at 10.
- A claimed day keeps the changing time that it was claimed with, so its break doesn't move. A change that's shorter than the planner now asks for is flagged to the surveyor and the planner. After a break, the change is counted from the break's end.
- My rides and the Roster show a day's wishes. If giving or taking rides back would leave it ending away from its finishing terminal, the confirmation says where, and both screens then say that it no longer ends where they asked. Neither is said if no ride is left, or because of a miss. A wish doesn't stop a terminal from being removed, and it then goes unnamed.
- Between two chains, the changing time is the longer of those that they were claimed with.
- A ride's tally can be opened from 15 minutes before its departure, by the server's clock or the device's, whichever gets there first. So if My rides is already open, that needs no signal. Sending it before the bus has left is refused with the reason, and loses nothing. Until then, the ride can still be given back, taken back or handed over, and its tally doesn't go with it.
- A missed ride doesn't count toward where a surveyor is or when they're busy, so one who is stranded can give back the rest and plan again.
- A surveyor is warned about a ride if they missed the one that would have brought them to it, even if that's in an earlier chain.
- A late count doesn't beat a later chain, so a missed ride stays missed while its surveyor holds a chain that starts somewhere else. If they miss that too, the count is accepted, and they're warned about any third chain that it strands.
- A planner who takes rides back has to say why. The surveyor sees each of a day's reasons under My rides, oldest first, and gets no mail. If they give back all that's left of the day, its reasons go with it.
- A hand-over covers a ride and the rest of its day, and is a take-back for the old holder. The new one gets no mail, and finds the rides under My rides as a day of their own, marked "Handed to you by a planner".
- A handed day's hours are just those of its rides, and its changing time is the planner's when it's handed over. It has no wishes, and doesn't say whose it was or why it was handed over. It has to fit with the new holder's other days as a claimed one would, or else the planner is told why not. So rides whose change is shorter than the planner now asks for can't be handed over.
- Rides can be handed to a planner, or to someone who hasn't yet accepted their invitation. An invitation can't be deleted while its invitee holds a ride, but they can be disabled.
- A day moves to "earlier days" once each ride has a report, and the date on which the surveyor had to finish is over.
- Disabling a surveyor doesn't free their rides. The planner takes those back or hands them over on the Roster.
- A claimed ride with no report is "Count overdue" from 24 hours after its listed arrival, even if its surveyor is disabled. That's neither a report nor a miss, so the ride stays theirs, and a report replaces the status however late it comes.
- A gap is a trip that's unclaimed or lost. A lost one left with no surveyor, was missed or is overdue, and can be listed again. The date that's suggested is the first after theirs on which none of the lost trips has left. The copy stays listed even if a count comes after all.
- A route leaves a terminal only once in any minute, and a trip that has left can't be listed. An import or a copy skips such trips, and says how many. One bad line stops a whole import. A heading is skipped if it has no digits, and its first cell is "Route", "Route no." or the like.
- Routes are written in capitals, without any invisible characters. Terminals whose names differ only in case, extra spaces or invisible characters are the same, and one is added when a trip first names it.
- Renaming a terminal changes its name in claimed rides too. If any that haven't left start or end there, the rename form says how many before anything is saved, and that their surveyors get no notice. A ride that starts and ends there counts once. Two terminals can't be merged.
