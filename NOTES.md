# Notes

## Open questions
None.

## Rules that always hold
Who may do what:
- Only people who have been invited can sign in, and a visitor sees nothing of the center.
- An **educator** may read every day's plan, and change nothing but their own password.
- A **coordinator** may also keep the staff list, enter head counts, shifts and breaks, hand over an adult's day, lend adults, merge rooms, and invite or disable educators.
- Only a **director** may set the rooms, their capacities and the ratios, give someone a role, or let a disabled account back in. A coordinator can't enable such an account, delete it or invite it again, whoever disabled it, and isn't offered those buttons.
- An invitation ends for good once whoever last sent it or set its role is disabled, or has a role that couldn't send it. It's then as if deleted, even if it was disabled: its links are refused, none is mailed on request, and a coordinator can invite the address afresh. Someone who accepts at that very moment has either joined, and stays, or is refused.

The plan:
- No adult is in two rooms at the same time, even when two coordinators save at once. Whatever is lent and merged, they count in exactly one room at each minute that they work, and in none on a break.
- The youngest child present sets a room's ratio, and the adults needed always round up.
- A room's head count periods don't overlap, and nor do a shift's breaks. A room that has moved is in no other merge at that time.
- Every minute in which a room has too few adults is marked, with how many more it needs.
- A suggested merge never leaves a room overfull or short of staff, and it's checked again when it's saved.
- No loan is suggested or saved that leaves the room it takes from short at any minute of it, even when two coordinators save at once.
- If anyone is spare during a shortage, a loan is suggested for it.
- Every suggested loan and merge says that it's only a suggestion, to whoever reads it, and no planned one does.
- A loan is within its shift, off its breaks and its other loans, and to another room than the shift's.
- A handover gives the substitute all of that adult's shifts on that day, or none of them, and never changes how many adults a room has at any minute.
- A copy fills all of the ticked days or none, and never replaces a plan.
- Nobody's save silently replaces a change to the plan that they haven't seen.
- Nobody counts as cover after their last day, and nobody is on the staff list twice, even through another kind of apostrophe or hyphen.
- A day that's over can't be changed.
- Nothing is added to a day more than 730 days ahead.

## Other rules
The center:
- There's one set of ratios, for five age groups: infants, toddlers, twos, preschool and school age. They begin as 1:4, 1:5, 1:6, 1:10 and 1:12. A stricter ratio for an older group is refused, since a baby's arrival would then lower the adults needed.
- Two adults' or two rooms' names count as the same if they differ only in capitals, spaces, invisible characters, the width of their letters, or the apostrophes and hyphens that README.md lists. Accents tell names apart, and the plain name sorts first. If two entries are already the same, neither can be edited until one is renamed or deleted.
- Giving an adult a last day removes their later shifts. A room can't be given one while it's in a later day's plan. Neither affects days that are over.
- Nobody can send a disabled invitation again. A director first enables it or deletes it.

Days:
- "Today" is the device's. A day is over at noon UTC on the next, when it has ended in every time zone.
- The 730 days are counted from today's date in UTC. A refusal gives the last day that can be planned, and so does a later day's page, which has no buttons for adding. The copy dialog doesn't offer later days, and a sample that would include one saves nothing.
- A plan that's already on a later day can be read, cleared or copied to a nearer day, and can lose a shift, a loan or a merge, but its shifts and head counts can't be edited.
- A copy leaves out loans, merges, adults who have left and rooms that have closed.
- A day that has a plan can't be ticked for a copy. One that gets a plan while it's ticked stays ticked until it's unticked, and Copy is refused until then.

Head counts and shifts:
- Times are whole minutes, and one shift may begin in the minute that another ends. A break is part of its shift, so an adult can't be placed in another room during it.
- A head count above the room's capacity is saved, and marked as overfull.

Suggestions:
- Each shortage lists its loans above its merges, or says that there are none. A suggested loan begins "Could lend" and a suggested merge "Could move", under one line that says "Suggestions only, not in the plan. Two may not work together." Planned ones begin "Lend" and "Move".
- An adult's suggested loan is the longest stretch of the shortage in which they're spare within one shift, or the earliest if two tie. The longest loans come first, then the earliest, then by name. One that covers only part of the time, or leaves more adults needed, says so.
- The suggested merges that move the fewest children at their start come first.

Loans and merges in the plan:
- A loan or a merge that a later change spoils stays in force until someone undoes it, and any shortage that it leaves is shown.
- In a merge, the adults move with their children, and a host may take in more rooms.
- A loan by hand may be to any other open room, whether or not that's short, and puts that room in the day's plan. The same loan saved twice is one loan.
- A loan is asked for by its adult and its times. So a suggestion whose shift has since been given to someone else is refused, and doesn't lend them instead.
- The room that a lent adult leaves is the one that they'd be in after merges. If that changes during the loan, each is named, and each has to have enough adults.
- A loan belongs to its shift, and counts in its hours. It follows the shift to another adult or room, and goes when the shift goes. An edit that the loan wouldn't fit is refused, and names the loan. A removal from a screen that hasn't shown the loan is stopped.

Handovers:
- Under "By adult", each adult who has a shift has a "Hand over" button, for whoever could edit that shift. Each shift keeps its room, times, breaks and loans, even if it has already begun or ended. There's no Undo.
- A handover is refused, with the reason, if it's to the same adult, if the adult has no shifts that day, or if the substitute will have left. The list of substitutes says who is busy, and refusing one of them names the shift that's in the way.
- If the adult's shifts, breaks or loans have changed since the dialog listed them, the handover is stopped once, so that the new list can be read. Other changes to the day don't stop it.

The page:
- What's typed in a dialog stays on that device, for that account, until it's saved, canceled or discarded, and comes back when the dialog is opened again. The ticks for a copy aren't kept. Typing may only be listed, to be typed again, if someone else has since saved any of that room's head counts or moved one of that shift's breaks. A period that they added or moved may then not show until the first Save is stopped, but nothing that's saved is lost.
- If someone changes the times of a period or a break that another person is editing in an open dialog, that person is told that it was removed, and chooses whose to keep.
- Both charts show where a lent adult is, and when they're away from their own room. A name that doesn't fit its shift's bar is shortened by whole letters.
- Where the shortages don't fit beside the chart, as on a phone, they come before it.
- The search under "In figures" finds the rows whose text has each word that's typed, even in a column that has been hidden. Times and ratios are sorted by their values.
