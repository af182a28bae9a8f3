# Notes

## Open questions
None.

## Rules that always hold
Who may do what:
- Only people who have been invited can sign in, and a visitor sees nothing of the center.
- An **educator** may read every day's plan, and change nothing but their own password.
- A **coordinator** may also keep the staff list, enter head counts, shifts and breaks, hand over an adult's day, lend adults, merge rooms, and invite or disable educators.
- Only a **director** may set the rooms, their capacities and the ratios, or give someone a role.
- Only a director can let a disabled account back in, whoever disabled it. A coordinator can't enable it, delete it or invite it again, and isn't offered those buttons.
- Nobody joins on an invitation whose sender has since been disabled or lost the right to send it, even when the two happen at the same moment. Either they had already joined, or they're refused.
- A disabled invitation ends with its sender, like any other. A coordinator can then invite that address afresh.

The plan:
- No adult is in two rooms at the same time, even when two coordinators save at once.
- The youngest child present sets a room's ratio, and the adults needed always round up.
- Whatever is lent and merged, an adult counts in exactly one room at each minute that they work, and in none on a break.
- A room's head count periods don't overlap, and nor do a shift's breaks. A room that has moved is in no other merge at that time.
- Every minute in which a room has too few adults is marked, with how many more it needs.
- A suggested merge never leaves a room overfull or short of staff, and it's checked again when it's saved.
- No loan is suggested or saved that leaves the room it takes from short at any minute of it, even when two coordinators save at once.
- If anyone is spare during a shortage, a loan is suggested for it.
- Every suggested loan and merge says that it's only a suggestion, to whoever reads it, and no planned one does.
- A loan is within its shift, off its breaks and its other loans, and to another room than the shift's.
- A handover gives the substitute all of that adult's shifts on that day, or none of them.
- A handover never changes how many adults a room has at any minute.
- A copy fills all of the ticked days or none, and never replaces a plan.
- Nobody's save silently replaces a change to the plan that they haven't seen.
- Nobody counts as cover after their last day, and nobody is on the staff list twice, even through another kind of apostrophe or hyphen.
- A day that's over can't be changed.
- Nothing is added to a day more than 730 days ahead.

## Other rules
- An invitation's sender is whoever last sent it or set its role. One that hasn't been accepted ends when they're disabled, or given a role that couldn't send it.
- It ends as if it had been deleted: its links are refused, no new one is mailed on request, it leaves Accounts, and the address can be invited afresh. Enabling or promoting the sender doesn't bring it back. People who have joined stay.
- Nobody can send a disabled invitation again. A director first enables it or deletes it.
- An invitation from before senders were saved has none, so it stays. It gets one if it's sent again or its role is set.
- The center has one set of ratios, for five age groups: infants, toddlers, twos, preschool and school age. A stricter ratio for an older group is refused, since a baby's arrival would then lower the adults needed.
- A new center's ratios are 1:4, 1:5, 1:6, 1:10 and 1:12, from infants to school age, until the director changes them.
- Times are whole minutes within one day, so nothing runs past 11:59 pm. A merge until midnight that's already saved still opens, and can be undone. One shift may begin in the minute that another ends.
- A break is part of its shift, so an adult can't be placed in another room during it.
- If someone changes the times of a period or a break that another person is editing in an open dialog, that person is told that it was removed, and chooses whose to keep.
- What's typed in a dialog stays on that device, for that account, until it's saved, canceled or discarded. It comes back when the dialog is opened again, within the limit below. The days that are ticked for a copy aren't kept.
- If someone else has saved a room's head counts since their dialog was closed, its typing may only be listed, to be typed again, even for periods that they didn't touch. A period that they added or moved may not show until the first Save is stopped. Nothing that's saved is lost. A shift's typing may only be listed too, if someone has moved one of its breaks.
- A head count above the room's capacity is saved, and marked as overfull.
- A shortage ends when the number of adults missing changes, and a merge is only suggested if it covers all of one.
- A merge is judged by capacity and ratio alone.
- A suggestion is one merge of two or three rooms, and never moves a host while it has guests.
- Merges of three rooms are suggested, up to six of them, only if no two would do. Those that move the fewest children at the start come first.
- In a merge, the adults move with their children. A host may take in more rooms, but can't move while it has guests.
- A merge that a later change spoils stays in the plan, marked "No longer works", until someone undoes it.
- A loan sends an adult to another room for some or all of one shift. For those minutes they count in the borrowing room alone. They follow that room if it's merged, and not their own. Their shift and hours worked stay the same.
- Everything counts loans: shortages, the bands, the figures, the week, and which merges are suggested, accepted or marked.
- An adult is spare at a minute if they're on a shift, not on a break and not already lent, and the room that they're in, after merges, would have enough adults without them.
- Each shortage lists up to six loans above its merges, or says that nobody is spare. For each adult it's the longest stretch of the shortage in which they're spare within one shift, or the earliest if two tie. The longest come first, then the earliest, then by name. One that covers only part of the time, or leaves more adults needed, says so.
- For every role, on the screen and in print, a suggested loan begins "Could lend", and a suggested merge "Could move". A shortage that has any says once, above them, "Suggestions only, not in the plan. Two may not work together." Planned ones begin "Lend" and "Move".
- The room that a lent adult leaves is the one that they'd be in after merges. If that changes during the loan, each is named, and each has to have enough adults.
- A loan can also be entered by hand, to any other open room, whether or not that's short. Every loan is judged afresh as it's saved, and is refused with the reason if it would break a rule above or the day is full. The same loan saved twice is one loan.
- A loan is asked for by its adult and its times. So a suggestion whose shift has since been given to someone else is refused, and doesn't lend them instead.
- A loan stays in force if the room that it left becomes short during it. The shortage is shown, and the loan is marked "No longer works" while that lasts.
- A loan belongs to its shift. It follows the shift to another adult or room, and goes when the shift goes, by any route. An edit that would leave a loan outside the shift, on a break or to the shift's own room is refused, and names the loan.
- Removing a shift from a screen that hasn't shown one of its loans is stopped, like any removal that's out of date.
- Who may lend and undo, and on which days, is as for merges. A room that borrows someone is in that day's plan.
- Loans are listed beside the planned merges, each with Undo. Both charts show where a lent adult is, and when they're away from their own room.
- Under "By adult", each adult who has a shift has a "Hand over" button, for whoever could edit that shift. It lists their shifts, and saving says how many went to whom. There's no Undo.
- A shift that's handed over keeps its room, times, breaks and loans, even a loan that no longer works. Shifts that have already begun or ended that day go too.
- A handover is refused, with the reason, if it's to the same adult, if the adult has no shifts that day, or if the substitute will have left. It's also refused if the substitute has a shift at the same time as any of them, even during a break, and the refusal names that shift. The list of substitutes says who is busy.
- If the adult's shifts, breaks or loans have changed since the dialog listed them, the handover is stopped once, so that the new list can be read. Other changes to the day don't stop it.
- The search under "In figures" finds the rows whose text has each word that's typed, even in a column that has been hidden. Times and ratios are sorted by their values.
- Where the shortages don't fit beside the chart, as on a phone, they come before it. A name that doesn't fit its shift's bar is shortened by whole letters.
- "Today" is the device's. A day is over at noon UTC on the next, when it has ended in every time zone.
- A day that's over is still judged by the present ratios and capacities, so loosening a ratio takes shortages off it. Its page says so, and so does its week's, since someone could take it for a record of that day.
- The last day that can be planned is 730 days after today's date in UTC. Head counts, shifts, handovers, loans, merges, copies and the sample are refused for a later day, in words that give that last day. A copy or a sample that includes such a day saves nothing. The copy dialog doesn't offer those days, and their pages give the last day and have no buttons for adding.
- Later days and weeks can still be read. A plan that's already on one can be cleared or copied to a nearer day, and can lose a shift or a merge, but its shifts and head counts can't be edited. It still loses an adult's shifts when they're given a last day.
- A copy leaves out loans, merges, adults who have left and rooms that have closed.
- A day that has a plan can't be ticked for a copy. One that gets a plan while it's ticked stays ticked until it's unticked, and Copy is refused until then.
- Giving an adult a last day removes their later shifts. A room can't be given one while it's in a later day's plan. Neither affects days that are over.
- A room or an adult can be deleted only if no plan has them.
- Two adults' or two rooms' names count as the same if they differ only in capitals, spaces, invisible characters, the width of their letters, or the kind of apostrophe or hyphen, among those that README.md lists. Accents on letters tell names apart. If two entries are already the same, neither can be edited until one is renamed or deleted.
- Wherever a day orders adults by name, an accented letter sorts with its plain letter. If names differ only by an accent, the plain one comes first.
- The sample can be loaded only while there are no rooms or staff. Once one of its days is over, its rooms and adults can be given a last day but not deleted.
- A center has at most 40 rooms, counting closed ones. A day has at most 500 head count periods, 500 shifts, 100 loans and 50 merges, and a shift at most 10 breaks.
