# Reviews

## 2027-01-09, at 19678f2
I found three small bugs. None is in the shortages, loans, merges or handovers, or in who may do what.

I ran the built server, by direct calls and in Chromium at desk and phone sizes, and a few scenes by `stet eval`. I tried:
- **Two people at once:** 60 races of three handovers and a new shift, two directors removing each other, a handover under someone's open edit or removal, and two edits of one break.
- **Doing things twice, or late:** double clicks, a slow network, kept typing that a handover or a last day had overtaken, and an invitation left for 40 days.
- **Restarts and strangers:** killing the server, an ADMIN_EMAIL that was already taken, and a visitor's calls.
- **Odd input:** names, three time zones, the calendar's ends, and printing.
- **Size:** two years of plans for 40 rooms and 480 shifts, where a last day saves in 0.4 s. Four round-the-clock days with up to 4,242 shortages each opened in the page within 7 s.

### Bugs
Each begins from the sample's first day.

1. **An adult can be listed again with another kind of apostrophe, and then put in two rooms at once.**
   - Input: under Staff, add `Ann O'Brien`, `Ann O´Brien` (U+00B4) and ``Ann O`Brien``. Give them a shift each from 12:30 to 1 pm, in Maples, Sprouts and Acorns.
   - Right answer: the second and third names are refused, as `Ann O’Brien` is. NOTES.md counts names as the same if they differ only in "the kind of apostrophe or hyphen", and people often type these two keys for an apostrophe.
   - What it did: it saved all three names and all three shifts, with no warning. It also takes ′ (U+2032) or ‛ (U+201B) for an apostrophe, and − (U+2212) for a hyphen, as making a new name.
2. **The search under "In figures" doesn't find the times or ratios that the table shows.**
   - Input: search for `12:30`, `9 am` or `1:4`. Then search for `750`.
   - Right answer: the rows that show that text, such as Maples, 12:30–1 pm, which is short of an adult. No row shows 750.
   - What it did: the first three each found no rows. `750` found Maples, 12:30–1 pm.
3. **A name that begins with a space leaves its short shifts blank on the chart.**
   - Input: under Staff, add ` Zoe Park`, with a space in front, as a paste may give. Hand Flo Bennett's day to her, and look under "By room".
   - Right answer: her five bars say "Zoe", as they do once the space is removed. NOTES.md says that a name is shortened by whole letters, and that spaces don't tell names apart.
   - What it did: all five bars were blank, at 1280 and 390 px.

### For the owner to decide
These do what README.md, NOTES.md or the ticket says, but could hurt someone. I saw each of them.

1. **Should ages and group size limit a merge?** With 4 infants and no adult in Ducklings, and 24 school-agers and 7 adults in Explorers, it suggests moving the infants in. README.md warns of this, but the suggestion on the page doesn't.
2. **Should a copy say what it left out?** I closed Ducklings after Friday, and copied the sample's Tuesday to the next. Its 8 infants were dropped without a word, and the day said "Every room has enough adults all day."
3. **Should a mistyped last day be recoverable?** I gave Maya June 30, 2026, and then corrected it to 2027. All five of her shifts stayed gone. The dialog warns that later shifts will go, but not how many.
4. **Should a handover be able to start at a given time?** It takes shifts that have already been worked, so the plan then has the substitute where they never were. A substitute is also refused for a clash early in the day: Omar, with a shift from 7 to 8 am, can't take Maya's day, though she may only be leaving at noon.
5. **Does a handover need an Undo when the substitute has shifts of their own?** I gave Omar a shift from 8 to 10 am, handed him Flo's five, and handed them back. Flo got all six. The dialog does list them first.
6. **Should someone whose day was handed over be marked as away?** They look like anyone else who is free. After handing Flo's day to Omar, I could hand Hana's to Flo, who then counted as cover.
7. **Should a merge be suggested for part of a shortage, as a loan is?** Maples had 5 preschoolers and no adult from 9 to 12, and Acorns had 5 and one adult until 11:55. No loan or merge was offered, though merging them would cover all but five minutes.
8. **Should a day that's over keep the ratios that it had?** Loosening two ratios took three of the four shortages off the sample's first day, 40 days later. Its page does say that it isn't a record.
9. **Should invitations from before senders were saved be ended?** One still lets someone join after the director who sent it is disabled, as src/old_data.tests shows. README.md asks whoever upgrades to look them over.

### Also noticed
- At 1280 px, the "There" and "Missing" columns under "In figures" are out of view to the right.

## 2027-01-09, second review, at 8ee418f
I found four more small bugs, all in what the page shows or offers. I saw no saved plan lost or changed wrongly, and nobody doing what their role doesn't allow. I didn't try the first review's bugs again, and the code hasn't changed since.

I looked where that review didn't, on the built server, in Chromium, and in a few scenes. I tried:
- **Head counts that two people edit:** about 75 pairings of adding, removing, moving and recounting periods, most with one dialog closed and opened again. The other person's save was never replaced silently.
- **Leaving a dialog:** by Back, signing out, being demoted or disabled, and someone else signing in over it.
- **Accounts and mail:** old links and sessions after a disabling, a new password or a new role, other spellings of a disabled address, 150 invitations, and a new ADMIN_EMAIL. Mail that was waiting for a relay survived a kill, and a bad address didn't hold up a good one.
- **The data folder:** each file cut short, damaged or missing, a link to it, and two servers on it. A damaged journal stops the server, and one that's cut short opens with a warning in the log.
- **Upgrading:** data and an open page from before loans (9f8a964), and going back, which is refused as README.md says.
- **The page:** offline, lost replies, left open for two days, odd counts and addresses, long names, and printing a table of 120 rows.

I couldn't try `stet deploy docker` or out/backup, since the tool that writes them wasn't installed.

### Bugs
Each begins from the sample's first day, Monday, January 11.

1. **None of the head counts that were kept come back, if someone else has changed one of those periods.**
   - Input: open Maples' children. Change period 1 to 9 preschoolers, period 2 to 20, and the end of period 4 to 5:30 pm, and press Escape. Another coordinator moves the start of period 1 to 7 am and saves. Open the dialog again.
   - Right answer: the typing is back, with a choice of whose period 1 to keep, as when the dialog stays open. NOTES.md says that typing "comes back when the dialog is opened again", and that the person "is told that it was removed, and chooses whose to keep".
   - What it did: it listed all three under "These couldn't be put back", with only Discard, though nobody else had touched periods 2 and 4. Save then closed the dialog and saved none of them, so they have to be typed again. The same happens if I only change the end of period 4, and the other person only adds an infant to it.
2. **The copy dialog can't be finished once a ticked day gets a plan.**
   - Input: under "Copy to other days", tick January 18, 19 and 20. Another coordinator copies a day to January 18. Press Copy.
   - Right answer: January 18 is left out, or can be unticked, and the other two can be copied. The refusal itself says "Clear it first, or leave it out."
   - What it did: January 18's box was disabled while still ticked, and was still sent. Every press of Copy was refused, even after changing the other ticks. To leave it out I had to cancel, which loses all of the ticks.
3. **A head count dialog that's opened again can leave out a saved period.**
   - Input: open Maples' children, press "Add a period", and press Escape. Another coordinator moves the start of period 1 to 7 am and saves. Open the dialog again.
   - Right answer: it has the four saved periods and my new one. Nobody removed the first, and it has 8 preschoolers.
   - What it did: it began at 9 am, as if no children came before then, and said nothing of a change. The period appeared only when Save was pressed and refused. A second Save kept both people's work. A period that the other person adds is hidden in the same way.
4. **A name that begins with an accented letter sorts after Z on a day, which can leave that adult out of the suggested loans.**
   - Input: add `Ángel Ruiz`, `Élodie Roy` and `Zoe Park` under Staff, and open the day. Or, in a new center, have Ángel Ruiz, Ben, Cy, Di, Ed, Flo and Zoe all spare for the whole of one shortage.
   - Right answer: Ángel is among the A's, as under Staff. NOTES.md says that loans which tie are listed "by name", so Ángel is first of the six.
   - What it did: the day's adults ended with Zoe, Ángel and Élodie. The six loans were Ben to Zoe, without Ángel.

### For the owner to decide
I saw each of these. None breaks a rule in README.md or NOTES.md, but each could hurt someone.

1. **Should a suggestion say that it isn't in the plan?** An educator's screen and a printout have no buttons, so under the Sprouts shortage they just read "Lend Noor Haddad from Acorns", "Lend Sam Okafor from Acorns", "Move Sprouts into Acorns" and "Move Acorns into Sprouts". A planned loan or merge is worded almost the same. If Noor and Sam both did as it says, five two-year-olds would be left alone.
2. **Should the page say that no merge would do, when moving a host would?** From 9 to 12, Acorns had 4 preschoolers, Maples had 5 and one adult, and Explorers had 21 and three adults. I moved Acorns into Maples, and then removed Maples' adult. The page said "No merge of two or three rooms would cover this." But after an Undo, both rooms moved into Explorers, and every room was covered. README.md names this gap, and the page doesn't.
3. **Should a copy carry a handover?** I handed Flo's Monday to Omar, and then took the offer to copy it to the next Monday. Omar had her four hours there too, and she had none. The ticket allows this, but loans and merges are left out of a copy, and a sick day is as much a one-off as they are.
4. **Should a loan have a least length?** Explorers had no children from 10:00 to 10:01, so it suggested lending its only adult to the infants for that minute. README.md says that no time is allowed for walking.
5. **Should the sample be removable?** Ten days after loading it, I couldn't delete Maya Lund. NOTES.md says that its 12 adults and 5 rooms then stay for good, and the rooms count toward the 40. "Load a sample center" gives no warning.

### Also noticed
- Typing `02`, `15` and `2027` in a day's Date box, with a pause of just over a second after the month, opens February 11. The box then loses the focus, so the rest is dropped.
- At 390 px, the "+1" for a 15-minute shortage is cut off at both sides, and so are the head counts of 15-minute periods. The list of shortages has the number.
- `Toddler Room A (upstairs)` and `Toddler Room B (upstairs)` both read "Toddler" on an hour's bar under "By adult", and "Toddler Roo…" on the week.
- A name of 60 letters with no space makes a day with that name in its shortages scroll sideways.
