# Ratio Planner

A day planner for a childcare center. The director sets the rooms and the ratios, and coordinators enter head counts, shifts and breaks. The app draws each room's day, marks when it's short of adults and by how many, and lists the merges that would cover each gap. A merge can be put into the plan with one press, a day can be copied to others, and a week can be seen at a glance. Educators can read all of it.

    ADMIN_EMAIL=you@example.com ADMIN_PASSWORD=… stet run --watch

Open http://127.0.0.1:8081 and sign in with those. You're the director: load the sample center or add your own rooms, and invite the others under Accounts. Until mail is set up, the server prints each invitation. Any director can demote or disable another. It needs Node 22.15 or later, and `stet test --scripts` needs Chromium and Python 3 too.

NOTES.md has the rules and the open questions. To read the code, start with src/day.stet, src/coverage.stet and src/merges.stet, which have the planning, and src/state.stet, which has what's saved. The page is in site/src/, and share/ has what both sides use.

## What's proved
- **No adult is in two rooms at once.** No day that can be made or saved has two shifts of one adult that overlap. Adding a shift to a day is refused just when it would.
- **The youngest child sets the ratio, and the adults needed round up.** The answer is the fewest adults who meet that ratio, and it meets every older child's too.
- **Every short minute is found.** Each shortage has the right number of adults for all of its minutes, and at any other minute every child is within their ratio.
- **A suggested merge leaves no room overfull or short.** For all of the shortage, the host is within its capacity and every child's ratio, and the rooms that move are empty. No other room or time changes. Every merge of two rooms that would hold is suggested, if they're free to merge.
- **No call to the server lets** anyone but a director change a room or the ratios, or an educator change a day or the staff list, or anyone change a day that's over.

The third and fourth rest on one function, `load_at`, which adds up who is in a room at a minute and leaves out adults on a break. That it adds up the right people is only tested, against a plain model. So are totaling the children, looking up an age's count and ratio, which rooms are free to merge, when a day is over, and that the server passes these functions the right day, ratios and capacities. The proofs take Stet's store on trust.

## What's checked on every save
A merge that's being added leaves its room neither overfull nor short. A plan uses only rooms and adults that are there that day, and none that's in a plan is deleted. Nobody is on the staff list twice.

## What's only tested
Everything on the page, with its drawings measured against the time axis. Finding merges of three rooms. Coordinators saving at the same moment, screens that are out of date, lost replies and crashes. That a visitor can learn nothing about the center. Copying days, and accounts. test/largest_day.py runs the largest day that's allowed through the built server, which draws it in about 1.5 seconds.

## Stet's parts
The page uses the starter's look, data_table, dialog, tabs, menus, toasts, tooltips, relative_time, avatar and icons. The charts are its own, since there's no part for them. It leaves these:
- data_table's grid, for head counts. That saves each cell by itself, and a room's periods have to be checked and saved together.
- combobox, for choosing an adult. The list is short, and a plain select gets a phone's own picker.
- range_slider, for a shift's hours, which are easier to type to the minute.
- panes and zoomable, since the whole day fits the window, even on a phone.

## Putting it online
Stet's pages are experimental.

For a hosting service, run `stet release --verify --target x86_64-linux-gnu` and then `stet deploy docker`, which adds a Dockerfile and out/backup. Ship everything in out/, and give it these settings. `stet doc DEPLOY BACKUPS` has the rest.
- HOST=0.0.0.0 serves other machines, and PORT is 8080 by default. HOSTS lists the names that people call it by, separated by commas, such as planner.example.com or a router's nas.lan or nas.fritz.box. The server refuses any other, apart from an address or a local name such as localhost.
- STET_BEHIND_PROXY=https says that a proxy in front of it handles TLS. With no proxy, as on a local network, set it to `none`. Passwords and cookies then travel unencrypted.
- DATA is the folder that it saves in, which has to be on a disk that lasts. After the first start, set DATA_THERE=1, so that it won't start empty if that disk is missing. Back it up with `out/backup --from FOLDER --to NEW_FOLDER`, and never with cp.
- ADMIN_EMAIL and ADMIN_PASSWORD add a director. Use an address that's yours, since its mail can reset the password. If no director can sign in, a new address adds another.
- SMTP is the mail relay's HOST:PORT, and SMTP_LOGIN is user:password@HOST if it needs a login. MAIL_FROM is the sender's address, and SITE_URL is where a mail's links lead.
