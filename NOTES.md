# Notes

## Rules that always hold
Who may see and do what:
- A visitor sees only the sign-in page. People join by invitation only.
- A surveyor sees unclaimed trips, and their own days and reports. They never see who holds another trip, or what anyone else wished for or reported.
- A planner sees every trip, day and report, and may ride too. Only a planner lists trips, names terminals, sets the changing time, hands rides over or is told how many claimed rides use a terminal.
- An admin is a planner who also gives out roles. Admins can demote or disable each other.

Days:
- Each ride leaves from the terminal where the one before it ends, at least the planner's changing time later.
- A day starts where the surveyor said, no earlier than they said, and ends by the time that they must finish.
- Each ride that's offered is the earliest unclaimed trip that they can catch, and that leaves a way to keep any wishes. The day goes on until there's none. So with no wishes it may run into a dead end, and with a finishing terminal it may pass through that and come back.
- A wish is never dropped quietly. A day that's offered or claimed ends at the terminal that was asked for, and has room for the break. If any chain of unclaimed trips would do, a day is offered. Only losing rides can change where it ends, and the break always fits.
- A day is claimed whole or not at all, and is just the one that was shown for what the surveyor last entered, break included.
- A day isn't claimed if its break falls before its first ride, and overlaps a ride that the surveyor holds and hasn't missed.
- Two surveyors never hold the same trip, and nobody is due on two buses at once.
- Two chains are one day's work if they're on the same date, or if the second begins less than 3 hours after the last ride that was made. The second starts where the first ends, and can only be claimed or handed over once the first one's last bus has left. In one day's work, rides only fail to connect where a missed one would have led to the next.
- Nobody claims a trip that has left, or a day for someone else. The only other way to get a day is a hand-over, which moves rides all together to someone else who isn't disabled, and never leaves them unclaimed in between.
- A claimed trip can't be changed or removed.
- A claimed day only changes by losing rides from its end, before they leave, and only its surveyor or a planner can cut it short. It keeps its date, its wishes, its changing time and every reason that a planner has given. A colleague who gets its rides sees none of its wishes or reasons.
- Every claimed ride is on the Roster of each date during which it's on the road.

Reports:
- Only the surveyor who holds a ride reports on it, and only once it has left.
- A tally is no report. It stays on the surveyor's device until they send it, and nobody else sees it, even if they're handed the ride.
- A report can be corrected, but never removed. Marking a ride missed is never refused for stranding a later one. The one correction that's refused is counting a missed ride, if the surveyor's chains would then overlap, or fail to connect where no other miss explains it.
- From 24 hours after a trip's listed arrival, it either has a count or is one of its route's gaps, and never both. A held ride with no report is then "Count overdue", which is neither a report nor a miss. It stays its surveyor's, and their report is taken however late it comes.

Imports:
- No imported line is lost inside another, and nothing is guessed from a ditto mark.

## Other rules
Times and dates:
- Every time is Delhi's, whatever the device's zone. A trip belongs to the date on which it leaves, and has left from its departure minute on. A chain belongs to its first ride's date, even if that ride is missed or taken back.
- An arrival, a finish or a break's time that's earlier on the clock than the start is after midnight. A trip takes at most 6 hours and a day at most 18, which catches swapped times.
- The changing time is 0 to 180 minutes, and starts at 10. The first ride needs none, and between two chains it's the longer of those that they were claimed with. A claimed change that's shorter than the planner now asks for is flagged to the surveyor and the planner.

Planning a day:
- Of trips that leave together, the one that arrives first is taken, and then the one that was listed first.
- A surveyor may wish for a finishing terminal, which may be their start, and for a break. If no day keeps their wishes, they're told so, and how many rides there'd be without them. "Where you could start" uses the same wishes.
- A break is one stretch of 15 to 360 minutes off the buses, between two times that are within their hours and leave room for it. Otherwise, or if it's only partly filled in, the offer is refused with the reason. It's put at the earliest time that fits, and can begin as a ride arrives. Between two rides it's drawn, and the changing time is counted from its end. Before the first ride or after the last, it isn't drawn and needs no changing time.
- If a break before the first ride would be spent on rides that they hold, the day is shown but refused, and the break isn't moved. They're told to set "Ready from" to the last such ride's arrival, with its date if that isn't the one that they chose. Any other refusal comes first, and this one never stops a missed ride from being counted later.
- A later finish may be suggested, of up to 2 hours more and within the 18. With a wish, it's the earliest that would add any rides and leave the others as they are, and all that it adds are named. With no wishes, only the earliest trip that they could catch next in that time is tried. Its arrival is suggested if that would add just this ride and leave the others, and otherwise nothing is, even if another finish would add a ride.
- After any change on the Plan screen, the old day is dimmed and the page says that it's waiting, until the day for that change is shown. A press meanwhile claims nothing, then or later. Nothing can be changed there while a claim is on its way.

Holding a day:
- A chain whose last ride arrives after midnight, and not at 00:00 exactly, is on the next date's Roster too. It's shown there whole and once, ahead of that date's own chains, with the date on which it began. Rides can be taken back from either Roster.
- My rides and the Roster show a day's wishes, which don't bind a second chain. If losing rides would leave it ending away from its finishing terminal, the confirmation says where, and both screens then say that it no longer ends where they asked. Neither is said if no ride is left, or because of a miss. A finishing terminal that has since been removed goes unnamed.
- A ride's tally can be opened from 15 minutes before its departure, by the server's clock or the device's, whichever gets there first. So if My rides is already open, that needs no signal. Sending it before the bus has left is refused with the reason, and loses nothing.
- A missed ride doesn't count toward where a surveyor is or when they're busy, so one who is stranded can give back the rest and plan again. It then stays missed while they hold a later chain that starts somewhere else, unless they miss that too. They're warned about any ride if they missed the one that would have brought them to it, even in an earlier chain.
- A day moves to "earlier days" once each ride has a report, and the date on which the surveyor had to finish is over.

Taking rides back and handing them over:
- Either covers a ride and the rest of its day, and the planner has to say why. Nobody gets mail. The old holder sees each of a day's reasons under My rides, oldest first. If they give back all that's left of the day, its reasons go with it.
- The new holder, who may be a planner or an invitee, gets a day of their own that's marked "Handed to you by a planner", and doesn't say whose it was. Its hours are just those of its rides, and it takes the planner's changing time of the moment. It has to leave that time and fit with their other days as a claimed one would, or else the planner is told why not.
- An invitation can't be deleted while its invitee holds a ride. Anyone who holds rides can be disabled, and keeps them until a planner takes them back or hands them over.

Trips, terminals and gaps:
- A gap is a trip that's unclaimed or lost. A lost one left with no surveyor, was missed or is overdue, and can be listed again as a trip of its own. The date that's suggested is the first after theirs on which none of the lost trips has left.
- A route leaves a terminal only once in any minute, and a trip that has left can't be listed. An import or a copy skips such trips, and says how many.
- One bad line stops a whole import, and the first five problems are shown. A trip that runs over a line's end is bad, and is named by the line where it begins. That includes a quoted name with a line break in it, and a ditto mark ("), which opens a quotation. A quoted name may have commas. A heading, which may have a wrapped cell, is skipped if it has no digits and its first cell is "Route", "Route no." or the like.
- Routes are written in capitals, without any invisible characters. Terminals whose names differ only in case, extra spaces or invisible characters are the same, and one is added when a trip first names it.
- A terminal can't be given another's name. Renaming one changes its name in claimed rides too. If any that haven't left start or end there, the rename form says how many before anything is saved, and that their surveyors get no notice. A ride that starts and ends there counts once.
