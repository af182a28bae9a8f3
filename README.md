# Ratio Planner

This is a day planner for a childcare center. It shows when each room is short of adults, and what would cover the gap.

The director sets the rooms and the ratios, and coordinators enter head counts, shifts and breaks. The app draws each room's day, and marks when it's short and by how many adults. For each shortage it suggests spare adults who could be lent and rooms that could be merged, and either goes into the plan with one press. Coordinators can also enter a loan by hand, give an absent adult's shifts to a substitute, and copy a day to others. Educators can read every day and week.

It judges only by ratios and capacities, so **it doesn't check legal limits on group size, or on which ages may mix.** Read its [limits](#limits) before you rely on it.

## Try it
You need Stet, and Node 22.15 or later. Start the server from this folder:

    ADMIN_EMAIL=director@example.com ADMIN_PASSWORD=try-the-sample stet run --watch

1. Open http://127.0.0.1:8081, and sign in as `director@example.com` with the password `try-the-sample`.
2. Press **Load a sample center**. Today's plan now has five rooms and four shortages.
3. Under Shortages, find Maples from 2 to 2:45 pm, which needs 1 more adult. It says "Could lend Ben Alvarez from Explorers".
4. Press **Lend** beside that. Three shortages are left, and "Planned loans" has Ben's loan, with a button to undo it.

The server saves in the folder data/. To plan a real center, stop it, delete that folder, and start it with your own address and password. Add the rooms under Center and the adults under Staff, and invite the others under Accounts. Until mail is set up, the server prints each invitation. Any director can demote or disable another, which ends the invitations that they could no longer send.

## Limits
Loans, merges and substitutes:
- A merge is judged by capacity and ratio alone. **Legal limits on group size, and on which ages may mix, aren't checked.**
- A loan is judged by the ratios alone. Nothing checks that a lent adult or a substitute is qualified for the room, or allows time to walk there.
- A suggested loan moves one adult, and may cover only part of a shortage.
- A suggested merge is one merge of two or three rooms that covers a whole shortage, and no host moves while it has guests. So none is offered for a shortage that would take four rooms, one merge after another, or moving a host.
- Someone whose day was handed over isn't marked as away, so they can be given shifts again.

Days and the center:
- A copy leaves out a closed room's children without saying so, and it carries a handover.
- Correcting a mistyped last day doesn't bring back the shifts that it removed.
- A day that's over is judged by the present ratios and capacities, so it isn't a record of that day. Its page says so, and so does its week's.
- The sample can be loaded only while there are no rooms or staff. Once one of its days is over, its rooms and adults can be given a last day but not deleted.
- A center has at most 40 rooms, counting closed ones. A day has at most 500 head count periods, 500 shifts, 100 loans and 50 merges, and a shift has at most 10 breaks.

Names:
- An adult or a room can't be listed again with another kind of apostrophe or hyphen. The apostrophes are ' ‘ ’ ‛ ´ \` ′ ʹ ʻ and ʼ, the hyphens are - ‐ ‑ ‒ – — ― ⁃ and −, and their wide and small forms count too. **No such list is complete.** Any other lookalike, such as ꞌ (U+A78C) or a Cyrillic А, makes a new name, and so does leaving the mark out. Someone who is listed twice that way could be put in two rooms at once.
- A day sorts an accented letter with its plain one, as Staff does, and that includes Ø, Ł, Đ and Æ. But Staff follows the browser's language and a day doesn't, so the two can differ. In English they differ on ı, Ə and Ŋ, which a day sorts as I, E and N and Staff puts after those. They can also differ on two accents of one letter, as in Ànn and Ánn, and on numbers, punctuation and a space before a name.

The page:
- A name that begins with a space leaves its short bars blank.
- Very long names, a phone's 15-minute periods and the last columns under "In figures" may not fit.
- Typing that was left in a closed dialog may have to be typed again, if someone else has since changed those head counts or breaks. NOTES.md says just when.

## What's proved
In a merge, the rooms that move are *guests* of a *host* room. An adult is *spare* if they're on a shift, not on a break and not already lent, and the room that they're in would have enough adults without them.

Counting:
- **No adult is in two rooms at once.** A shift that overlaps another of theirs is refused. Whatever is lent and merged, an adult counts in exactly one room at each minute that they work. That rests on no adult having two shifts at once, which is checked on every save. Someone who is on the staff list under two spellings counts as two adults.
- **A room's count has the right people.** It has the children who are expected and the adults who are on a shift, wherever loans and merges have put them. A lent adult follows the borrowing room, and an adult on a break isn't counted anywhere.
- **The youngest child sets the ratio, and the adults needed round up.** The answer is the fewest adults who meet that ratio, and it meets every older child's too.
- **Every short or overfull minute is listed,** once, with the number of adults missing or of children too many. A listing isn't split unless that number changes. At any minute with no shortage, every child is within their ratio.

Loans and merges:
- **A suggested loan doesn't leave the lending room short.** Its adult is spare for all of it. The short room gains one adult, and no other room or time changes. The short room may still need more, or need them for longer.
- **If anyone is spare during a shortage, a loan is suggested,** and otherwise none is. There are six at most. Which six, their order, and that each is its adult's longest stretch are only tested.
- **A loan is refused if it would leave the lending room short,** or if the adult is off that shift, on a break or already lent for any of it, or it's to their own room. The check is proved, and that no new loan gets around it is checked on every save. Finding the adult's shift is only tested.
- **A suggested merge leaves its rooms neither overfull nor short.** For all of the shortage, the host is within its capacity and every child's ratio, and the guest rooms are empty. No other room or time changes.
- **Every merge of two rooms that would cover a whole shortage is suggested,** unless one of them has already moved at that time, or the one that would move has guests. If there's none, merges of three are suggested in the same way, up to the six that move the fewest children. A merge that would cover only part of a shortage is never suggested.

Each suggestion is proved safe by itself, for the plan as it stands. Two may not work together, so each is checked again when it's saved.

Handovers:
- **A handover gives the substitute all of an adult's shifts on that day, or none.** Nothing else in any day's plan changes, and the reply says how many went. It's refused if the two have a shift in the same minute. The other reasons to refuse one, and that it leaves the staff list alone, are only tested.
- **A handover never changes how many adults or children a room has,** at any minute, whatever is lent and merged.

Copies:
- **A copy never replaces a plan, and changes no day's plan but those that were chosen.** If it's accepted, each of them has the copy, and the store saves nothing of one that's refused. Which entries a copy has, and that the dialog sends the days that are ticked, are only tested.

What the page is sent:
- **A day's shortages, overfull times, suggestions and counts of adults follow the rules above.** They come from the saved plan, ratios and capacities, for every room that's open or in the plan. The week has the same shortages, and says whether a room is ever overfull. The names on loans and on the chart are only tested.
- **Each planned loan and merge is listed, and is marked "No longer works" exactly when it fails.** A loan fails if the lending room is short at any minute of it, and a merge if its rooms together are short or overfull.

Who may change what:
- **Only a director can change a room or the ratios, and an educator can't change a day or the staff list.** Which accounts rank as which role is only tested.
- **Nobody can change a day that's over, or add to or edit one that's too far ahead.** When a day is over, where the limit of 730 days falls, and telling a removal from an edit are only tested.
- **Nobody can save overlapping entries:** two head count periods in one room, two breaks in one shift, or a guest room that's in another merge. For the sample's periods, that's checked as it loads instead.
- **Only a director can enable an account, or delete an invitation that's disabled.** That a disabled account can't sign in or be invited again is only tested.
- **When two people edit at once, an edit stays with its own period or break.** It's proved that each of those is identified by its times. That the form then matches the edits up is only tested.

The proofs begin at what's saved, and end at the server's reply. They don't say that a valid request is accepted, that what's saved is what was typed, or that the page draws what it's sent, so those are tested. They take Stet's store and sign-in on trust.

## What's checked on every save
- No adult has two shifts that overlap, and each break is within its shift. That's checked whenever a day is made or read from the disk, by any code.
- Each loan is within its shift, off its breaks and its other loans, and to another room. That's checked in the same way.
- A loan that's being added doesn't leave the room that it takes from short.
- A merge that's being added leaves its room neither overfull nor short.
- No head count, shift or new merge runs past 11:59 pm.
- A plan uses only rooms and adults that are there that day, and none that's in a plan is deleted. So it's this check, and not a proof, that keeps someone from counting as cover after their last day.
- An adult who is added or edited doesn't have another's name. Which names count as the same is only tested.
- An educator can't set someone else's name.
- Whoever sends an invitation or sets its role is saved as its sender, and no waiting invitation has a sender who is disabled or couldn't send it. That an ended invitation's links are refused is only tested.

The first three proved rules under "Who may change what" are checked on every save too. A new build also looks for overlapping entries in the days that are already saved, and doesn't start if it finds any.

## What's only tested
- **A day is compared with a plain model,** which has five rooms, and loans and merges in its plan. A day that's entered through the server has to show the model's shortages, overflows, loans and merges, with no merge suggested twice. A suggested loan or merge has to be accepted, and a loan by hand or a handover just when the model allows it.
- **A suggestion can't be taken for the plan.** On the model's days, each role's page marks every suggestion as one, and nothing that's planned. The sample's page is read on a phone and in print too.
- **Names are in the order that Staff has.** That's tried on generated names with accents, for a day's adults and its suggested loans.
- **A loan stays with its shift.** The tests edit the shift, give it to someone else and remove it, and they copy and clear its day.
- **Accounts and invitations are compared with a model of their own,** while several people invite, join, disable and give roles in generated orders. Accepting or sending an invitation just as its sender is removed is run in varied orders too.
- **Saves that are made at once end as if they'd been made in turn.** Three coordinators' generated saves, and six particular races, each run about 200 times in varied orders. Screens that are out of date, lost replies and crashes have tests of their own.
- **A visitor learns nothing of the center.** No reply depends on the rooms, staff or plans, or on whether an address is invited, has joined or is disabled. That includes signing in, asking for a link and setting a password, but not how long a reply takes. A visitor can tell whether the server has any account at all.
- **The page shows what it's sent.** The tests measure its drawings against the time axis, read its shifts by keyboard, search its figures for each word that they show, and leave its dialogs in each way that could lose typing. The figures for the children's band, the table, the shifts, the hours worked, and a merge's places and ratio are only tested too, as are the days that make up a week.
- **Older data still opens.** The tests write a store without today's rules, and then use an invitation with no sender, a plan for 2072, a merge until midnight and an adult who is listed with two kinds of apostrophe.
- **The copy dialog keeps its ticks,** while someone else plans and clears its days in generated orders. What a copy has is tested on examples.
- **The largest days are answered within about 3 seconds.** test/largest_day.py checks the limits on size, and runs three days of 40 rooms through the built server, one with 100 loans. It also hands over 500 shifts with 100 loans. slow/every_large_day.sh adds 17 days that are shaped to make the search for merges long. No bound on the time is proved, and the page isn't tested on such days.

## Reading the code
NOTES.md has the rules. `stet prove` proves the claims, and `stet test --scripts` runs the tests, for which it needs Chromium and Python 3 too.
- **Start with the planning,** which needs no server. src/day_plan.stet and its parts in src/day_plan/ say what a day's plan is, and src/coverage.stet counts who is in each room. src/safe_loans.stet and src/safe_merges.stet find and judge loans and merges, and src/problems.stet lists them under each shortage.
- **The page calls the files that src/routes.stet lists.** Among those, src/days.stet sends a day to be drawn, and src/shifts.stet, src/lending.stet and src/merging.stet save changes to it. src/state.stet has what's saved.
- **The page is in site/src/,** and share/ has what both sides use.
- **The tests are in src/,** in files that are named for a module, such as lending.tests, or for a subject, such as charts.tests. Their shared helpers are in src/helpers/.

## Stet's parts
The page uses the starter's look, data_table, dialog, drafts, tabs, menus, toasts, tooltips, relative_time, avatar and icons. The charts are its own, since there's no part for them. It leaves these:
- data_table's grid, for head counts. That saves each cell by itself, and a room's periods have to be checked and saved together.
- combobox, for choosing an adult. The list is short, and a plain select gets a phone's own picker.
- range_slider, for a shift's or a loan's hours, which are easier to type to the minute.
- panes and zoomable, since the whole day fits the window, even on a phone.

## Putting it online
Stet's pages are experimental.

**If you're upgrading, look over the invitations under Accounts.** Those that were saved before the app recorded senders don't end when whoever sent them is disabled or demoted. Delete any that you don't expect, above all a director's, and send the rest again to become their sender.

**Going back to a release from before loans takes a backup,** since it refuses the data that this one saves. Saved plans open in this one as they are.

For a hosting service, run `stet release --verify --target x86_64-linux-gnu` and then `stet deploy docker`, which adds a Dockerfile and out/backup. Ship everything in out/, and give it these settings. `stet doc DEPLOY BACKUPS` has the rest.
- HOST=0.0.0.0 serves other machines, and PORT is 8080 by default. HOSTS lists the names that people call it by, separated by commas, such as planner.example.com or a router's nas.lan or nas.fritz.box. The server refuses any other, apart from an address or a local name such as localhost.
- STET_BEHIND_PROXY=https says that a proxy in front of it handles TLS. With no proxy, as on a local network, set it to `none`. Passwords and cookies then travel unencrypted.
- DATA is the folder that it saves in, which has to be on a disk that lasts. After the first start, set DATA_THERE=1, so that it won't start empty if that disk is missing. Back it up with `out/backup --from FOLDER --to NEW_FOLDER`, and never with cp.
- ADMIN_EMAIL and ADMIN_PASSWORD add a director. Use an address that's yours, since its mail can reset the password. If no director can sign in, a new address adds another.
- SMTP is the mail relay's HOST:PORT, and SMTP_LOGIN is user:password@HOST if it needs a login. MAIL_FROM is the sender's address, and SITE_URL is where a mail's links lead.
