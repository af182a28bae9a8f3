# Ratio Planner

A day planner for a childcare center. The director sets the rooms and the ratios, and coordinators enter head counts, shifts and breaks. The app draws each room's day, marks when it's short of adults and by how many, and lists the spare adults who could be lent and the merges that would cover each gap. Either can be put into the plan with one press, and a loan can be entered by hand too. When someone is away, all of their shifts that day can be handed to a substitute at once. A day can be copied to others, and a week can be seen at a glance. Educators can read all of it.

A suggested loan moves one adult, and may cover only part of a shortage. A loan is judged by the ratios alone, so nothing checks that the adult is qualified for the borrowing room, or allows time to walk there. Nor is a substitute checked for that.

A suggested merge is one merge of two or three rooms, and no host moves while it has guests. So none is offered for a shortage that would take four rooms, one merge after another, or moving a host. A merge is judged by capacity and ratio alone: **legal limits on group size, and on which ages may mix, aren't checked.**

    ADMIN_EMAIL=you@example.com ADMIN_PASSWORD=… stet run --watch

Open http://127.0.0.1:8081 and sign in with those. You're the director: load the sample center or add your own rooms, and invite the others under Accounts. Until mail is set up, the server prints each invitation. Any director can demote or disable another, which ends the invitations that they could no longer send. It needs Node 22.15 or later, and `stet test --scripts` needs Chromium and Python 3 too.

NOTES.md has the rules and the open questions. To read the code, start with src/day.stet, src/coverage.stet, src/loans.stet and src/merges.stet, which have the planning, and src/state.stet, which has what's saved. The page is in site/src/, and share/ has what both sides use.

## What's proved
- **No adult is in two rooms at once.** Adding a shift to a day is refused just when that adult has another at the same time. Whatever is lent and merged, an adult counts in exactly one room at each minute that they work. An adult here is an entry on the staff list, and someone who is listed under two different names counts as two.
- **A room's count has the right people.** It has the children who are expected then and the adults who are on a shift, in the room that the plan's loans and merges put them in. A lent adult follows the borrowing room, and not their own. An adult who is on a break isn't counted anywhere.
- **The youngest child sets the ratio, and the adults needed round up.** The answer is the fewest adults who meet that ratio, and it meets every older child's too.
- **Every short or overfull minute is listed.** Each shortage and overflow has the right number for all of its minutes. None is listed twice, or split where its size doesn't change. At any minute with no shortage, every child is within their ratio.
- **A suggested loan leaves nobody short.** It's to the short room, within the shortage, and its adult is spare at each minute of it, within one shift. Once it's added, every child in the room that they leave is within their ratio while it lasts, and the borrowing room has one more adult. No other room or time changes.
- **If anyone is spare at any minute of a shortage, a loan is suggested,** and otherwise none is. There are six at most. That each is its adult's longest stretch, which six are chosen, their order and the names on them are only tested.
- **A loan passes its check only if the room that it leaves has enough adults throughout,** after merges. It fits a shift just if it's to another room, and the adult is on that shift, off a break and not already lent at each minute of it. Finding the shift is only tested.
- **A suggested merge leaves no room overfull or short.** For all of the shortage, the host is within its capacity and every child's ratio, and the rooms that move are empty. No other room or time changes.
- **No merge is missed.** Every merge of two rooms that would hold is suggested, unless one of them has already moved out at that time, or the one that would move has guests. If there's none, the same goes for merges of three, up to the six that move the fewest children.
- **That's what the page is sent.** A day's shortages, overflows, suggestions and bands of adults come from its saved plan and the saved ratios and capacities, for every room that's open or in the plan. Each planned loan is listed, and is marked just if the room that it left is short at some minute of it. Each planned merge is listed, and is marked just if its rooms together are short of adults, or too many for the host, at some minute of it. Each day that a week shows has the same rooms and shortages, and says whether a room is ever overfull.
- **A handover gives the substitute all of an adult's shifts on that day, or none.** Once it's saved, the first adult has none, nothing else in that day's plan differs, and the reply has the number that went. One that's refused changes no plan, and no handover changes another day's. It's always refused if the two have a shift in the same minute. The other reasons to refuse one, and that it leaves the staff list alone, are only tested.
- **A handover never changes how many adults a room has,** or how many children, at any minute, whatever is lent and merged.
- **Two periods, or two breaks, share an id just if they're for the same minutes.** That the form then keeps two people's edits with the right row is only tested.
- **Only a director can enable an account, or delete an invitation that's disabled.** That a disabled account can't sign in or be invited again comes from Stet's accounts, and is only tested here.
- **No call to the server lets** anyone but a director change a room or the ratios, or an educator change a day or the staff list, or anyone change a day that's over, or anyone add or alter an entry on a day that's too far ahead.
- **No call to the server saves a day** in which a room's head count periods overlap, a shift's breaks overlap, or a room that has moved is in another merge at that time. The sample's periods are checked as it loads instead.

The proofs begin at what's saved, and end at the server's reply. They don't say that a request is accepted, that what's saved is what was typed, or that the page draws what it's sent, so those are tested. They take Stet's store and sign-in on trust. When a day is over, where the limit of 730 days falls, and which rank each role has, are only tested. So is the helper that tells a removal from an addition on a day that's too far ahead.

## What's checked on every save
- No adult has two shifts that overlap, and each break is within its shift. That's checked whenever a day is made or read from the disk, by any code, and the first two proofs rest on it.
- Each loan is within its shift, off its breaks and its other loans, and to another room. That's checked in the same way.
- A loan that's being added doesn't leave the room that it takes from short.
- A merge that's being added leaves its room neither overfull nor short.
- No head count, shift or new merge runs past 11:59 pm.
- A plan uses only rooms and adults that are there that day, and none that's in a plan is deleted. So it's this check, and not a proof, that keeps someone from counting as cover after their last day.
- An adult who is added or edited doesn't have another's name. Which names count as the same is only tested.
- An educator can't set someone else's name.
- Whoever sends an invitation or sets its role is saved as its sender, and no waiting invitation has a sender who is disabled or couldn't send it. That an ended invitation's links are refused is only tested.

The two proved rules that begin "No call to the server" are checked on every save too. A new build checks the second on the days that are already saved, and doesn't start if one breaks it.

## What's only tested
- **Against a plain model,** with five rooms, and loans and merges in the plan: that a day which is entered through the server shows the model's shortages, overflows, loans and merges, that no merge is suggested twice, that a suggested loan or merge is accepted, and that a loan by hand or a handover is accepted just when the model allows it.
- **What becomes of a loan** when its shift is edited, given to someone else or removed, or its day is copied or cleared.
- **Accounts and invitations,** against a model of their own, with several people inviting, joining, disabling and giving roles in generated orders. Accepting or sending an invitation just as its sender is removed is run in varied orders too.
- **Saving at the same moment.** Three coordinators' generated saves end as if they'd been made in turn. That and six particular races each run about 200 times, in varied orders. Screens that are out of date, lost replies and crashes have tests of their own.
- **What a visitor can tell.** No reply depends on the rooms, staff or plans, or on whether an address is invited, has joined or is disabled. That includes signing in, asking for a link and setting a password, but not how long a reply takes. A visitor can tell whether the server has any account at all.
- **The page,** with its drawings measured against the time axis, its shifts read by keyboard, and its dialogs left in each way that could lose typing. So are the figures that it's sent for the children's band, the table, the shifts and the hours worked, a merge's places filled and its ratio, and which days make up a week.
- **Older data.** An invitation with no sender, a plan for 2072 and a merge until midnight are opened and used, from a store that's written without today's rules.
- **Copying days and the limits on size.** test/largest_day.py runs three days of 40 rooms through the built server, one with 100 loans, and slow/every_large_day.sh adds 17 that are shaped to make the search for merges long. It answers each within about 3 seconds. test/largest_day.py also hands over 500 shifts with 100 loans. No bound on the time is proved, and the page isn't tested on such days.

## Stet's parts
The page uses the starter's look, data_table, dialog, drafts, tabs, menus, toasts, tooltips, relative_time, avatar and icons. The charts are its own, since there's no part for them. It leaves these:
- data_table's grid, for head counts. That saves each cell by itself, and a room's periods have to be checked and saved together.
- combobox, for choosing an adult. The list is short, and a plain select gets a phone's own picker.
- range_slider, for a shift's or a loan's hours, which are easier to type to the minute.
- panes and zoomable, since the whole day fits the window, even on a phone.

## Putting it online
Stet's pages are experimental.

**If you're upgrading, look over the invitations under Accounts.** Those that were saved before the app recorded senders don't end when whoever sent them is disabled or demoted. Delete any that you don't expect, above all a director's, and send the rest again to become their sender.

**Going back to a release from before loans takes a backup,** since it refuses the data that this one saves. Saved plans open in this one as they are.

For a hosting service, run `stet release --verify --target x86_64-linux-gnu` and then `stet deploy docker`, which adds a Dockerfile and out/backup. Ship everything in out/, and give it these settings. `stet doc DEPLOY BACKUPS` has the rest.
- HOST=0.0.0.0 serves other machines, and PORT is 8080 by default. HOSTS lists the names that people call it by, separated by commas, such as planner.example.com or a router's nas.lan or nas.fritz.box. The server refuses any other, apart from an address or a local name such as localhost.
- STET_BEHIND_PROXY=https says that a proxy in front of it handles TLS. With no proxy, as on a local network, set it to `none`. Passwords and cookies then travel unencrypted.
- DATA is the folder that it saves in, which has to be on a disk that lasts. After the first start, set DATA_THERE=1, so that it won't start empty if that disk is missing. Back it up with `out/backup --from FOLDER --to NEW_FOLDER`, and never with cp.
- ADMIN_EMAIL and ADMIN_PASSWORD add a director. Use an address that's yours, since its mail can reset the password. If no director can sign in, a new address adds another.
- SMTP is the mail relay's HOST:PORT, and SMTP_LOGIN is user:password@HOST if it needs a login. MAIL_FROM is the sender's address, and SITE_URL is where a mail's links lead.
