# Notes

## Open questions
- **Are the ratios the same in every room?** The brief could be read either way. Here the center has one set, for five age groups: infants, toddlers, twos, preschool and school age.
- **May an older group have a stricter ratio than a younger one?** The youngest child sets a room's ratio, so a baby's arrival would then lower the adults needed. Such ratios are refused.
- **Does the law where the center is limit group sizes, or which ages may mix?** The brief doesn't, so a merge is judged by capacity and ratio alone.
- **Should a past day keep the ratios and capacities that it had?** It doesn't. This is a planner and not a record for inspectors, so every day is checked against the present ones.

## Rules that always hold
Who may do what:
- Only people who have been invited can sign in, and a visitor sees nothing of the center.
- An **educator** may read every day's plan, and change nothing but their own password.
- A **coordinator** may also keep the staff list, enter head counts, shifts and breaks, merge rooms, and invite educators.
- Only a **director** may set the rooms, their capacities and the ratios, or give someone a role.

The plan:
- No adult is in two rooms at the same time, even when two coordinators save at once.
- The youngest child present sets a room's ratio, and the adults needed always round up.
- An adult who is on a break doesn't count.
- Every minute in which a room has too few adults is marked, with how many more it needs.
- A suggested merge never leaves a room overfull or short of staff, and it's checked again when it's saved.
- Nobody's save silently replaces a change that they haven't seen.
- A day that's over can't be changed.
