# Reviews

## 2027-01-09, at 19678f2
I found three small bugs. None is in the shortages, loans, merges or handovers, or in who may do what.

I ran the built server, by direct calls and in Chromium at desk and phone sizes, and a few scenes by `stet eval`. I tried:
- **Two people at once:** 60 races of three handovers and a new shift, two directors removing each other, a handover under someone's open edit or removal, and two edits of one break.
- **Doing things twice, or late:** double clicks, a slow network, kept typing that a handover or a last day had overtaken, and an invitation left for 40 days.
- **Restarts and strangers:** killing the server, an ADMIN_EMAIL that was already taken, and a visitor's calls.
- **Odd input:** names, three time zones, the calendar's ends, and printing.
- **Size:** two years of plans for 40 rooms and 480 shifts, where a last day saves in 0.4 s. Four round-the-clock days with up to 4,242 shortages each opened in the page within 7 s.

### Bugs
Each begins from the sample's first day.

1. **An adult can be listed again with another kind of apostrophe, and then put in two rooms at once.**
   - Input: under Staff, add `Ann O'Brien`, `Ann O´Brien` (U+00B4) and ``Ann O`Brien``. Give them a shift each from 12:30 to 1 pm, in Maples, Sprouts and Acorns.
   - Right answer: the second and third names are refused, as `Ann O’Brien` is. NOTES.md counts names as the same if they differ only in "the kind of apostrophe or hyphen", and people often type these two keys for an apostrophe.
   - What it did: it saved all three names and all three shifts, with no warning. It also takes ′ (U+2032) or ‛ (U+201B) for an apostrophe, and − (U+2212) for a hyphen, as making a new name.
2. **The search under "In figures" doesn't find the times or ratios that the table shows.**
   - Input: search for `12:30`, `9 am` or `1:4`. Then search for `750`.
   - Right answer: the rows that show that text, such as Maples, 12:30–1 pm, which is short of an adult. No row shows 750.
   - What it did: the first three each found no rows. `750` found Maples, 12:30–1 pm.
3. **A name that begins with a space leaves its short shifts blank on the chart.**
   - Input: under Staff, add ` Zoe Park`, with a space in front, as a paste may give. Hand Flo Bennett's day to her, and look under "By room".
   - Right answer: her five bars say "Zoe", as they do once the space is removed. NOTES.md says that a name is shortened by whole letters, and that spaces don't tell names apart.
   - What it did: all five bars were blank, at 1280 and 390 px.

### For the owner to decide
These do what README.md, NOTES.md or the ticket says, but could hurt someone. I saw each of them.

1. **Should ages and group size limit a merge?** With 4 infants and no adult in Ducklings, and 24 school-agers and 7 adults in Explorers, it suggests moving the infants in. README.md warns of this, but the suggestion on the page doesn't.
2. **Should a copy say what it left out?** I closed Ducklings after Friday, and copied the sample's Tuesday to the next. Its 8 infants were dropped without a word, and the day said "Every room has enough adults all day."
3. **Should a mistyped last day be recoverable?** I gave Maya June 30, 2026, and then corrected it to 2027. All five of her shifts stayed gone. The dialog warns that later shifts will go, but not how many.
4. **Should a handover be able to start at a given time?** It takes shifts that have already been worked, so the plan then has the substitute where they never were. A substitute is also refused for a clash early in the day: Omar, with a shift from 7 to 8 am, can't take Maya's day, though she may only be leaving at noon.
5. **Does a handover need an Undo when the substitute has shifts of their own?** I gave Omar a shift from 8 to 10 am, handed him Flo's five, and handed them back. Flo got all six. The dialog does list them first.
6. **Should someone whose day was handed over be marked as away?** They look like anyone else who is free. After handing Flo's day to Omar, I could hand Hana's to Flo, who then counted as cover.
7. **Should a merge be suggested for part of a shortage, as a loan is?** Maples had 5 preschoolers and no adult from 9 to 12, and Acorns had 5 and one adult until 11:55. No loan or merge was offered, though merging them would cover all but five minutes.
8. **Should a day that's over keep the ratios that it had?** Loosening two ratios took three of the four shortages off the sample's first day, 40 days later. Its page does say that it isn't a record.
9. **Should invitations from before senders were saved be ended?** One still lets someone join after the director who sent it is disabled, as src/old_data.tests shows. README.md asks whoever upgrades to look them over.

### Also noticed
- At 1280 px, the "There" and "Missing" columns under "In figures" are out of view to the right.
