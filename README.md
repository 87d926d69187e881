# Enough Skippers to Publish

A fisheries team's recruiting list for a logbook study. An area's catches can be published only when enough separate owners take part and none of them dominates. The app shows which areas pass, and whose yes would fix the rest.

- **Port liaisons** enter boats, owners and rough yearly catches, work down a list of who to ask, and record who agrees or withdraws. They can open only their own boats.
- **The study lead** sets the two limits, opens every record, tries out what-ifs, merges an owner who was entered twice, hands boats over, and sees each change that the team has made.

NOTES.md has the rules, and the questions that are still open.

## Starting it

    ADMIN_EMAIL=you@example.com ADMIN_PASSWORD=a-long-password stet run --watch

Open http://127.0.0.1:8081, sign in as that lead, and invite the liaisons under Team. Until mail is set up, their invitations are printed. Any lead can demote or disable another. This and the tests need Node 22.15 or later, and the tests also use Chromium and Python 3.

    stet prove --thorough && stet test --thorough --scripts

## What's proved and what's tested

Proved, given an area's boats and their owners' answers (share/disclosure.stet and src/survey.stet):
- Each owner who has agreed counts once, with their boats' catches added together, and nobody else counts.
- The area passes exactly when both limits are met, and never on one owner alone.
- The owners who are picked out are exactly the undecided ones whose yes alone would change the result.

Finding those boats and answers in the store, and getting the result onto the screen, are only tested.

Proved for every mutation (src/state.stet):
- Only a lead sets the limits, renames or removes an area, or renames an owner.
- A liaison changes only their own boats, and can't give or take one.
- A liaison records an answer only for an owner whom the index of boats lists under them. That index is only tested.
- A change to a boat, an answer or the limits adds to the history in its maker's name, and the history is never altered. What an entry says is only tested.

Boats, answers and the history are private rows, and src/main.stet lists the functions that can read them. It's proved that the one which opens a boat does so just for its liaison or a lead. That no reply gives away more is tested, by playing scenes twice with different secrets. NOTES.md says what a liaison can still work out.

That a boat's owner and areas are on the lists is checked on every change. The rest is only tested. That includes the smallest group that would fix an area and the warning about one withdrawal (both against a model that tries every group), matching names, merging, the screens, and what happens with stale screens, races, lost replies and crashes.

## The code

src/ is the server, site/ is the page, and share/ has what both use. Start with src/survey.stet for the sums, src/state.stet for the rules, and src/access.stet and src/reports.stet for who sees what.

The page uses Stet's look, data tables, comboboxes, dialogs, toasts and icons. It leaves out tabs, since each screen has its own address; tooltips, since liaisons work on phones; and MultiSelect for a boat's areas, since each area needs a catch beside it.

## Putting it online
Stet's pages are experimental, and `stet doc KNOWN.pages` lists their known bugs.

For a hosting service, run `stet release --verify --target x86_64-linux-gnu` and then `stet deploy docker`, which adds a Dockerfile and out/backup. Ship everything in out/, and give it these settings. `stet doc DEPLOY BACKUPS` has the rest.
- HOST=0.0.0.0 serves other machines, and PORT is 8080 by default. HOSTS lists the names that people call it by, separated by commas, such as notes.example.com or a router's nas.lan or nas.fritz.box. The server refuses any other, apart from an address or a local name such as localhost.
- STET_BEHIND_PROXY=https says that a proxy in front of it handles TLS. With no proxy, as on a local network, set it to `none`. Passwords and cookies then travel unencrypted.
- DATA is the folder that it saves in, which has to be on a disk that lasts. After the first start, set DATA_THERE=1, so that it won't start empty if that disk is missing. Back it up with `out/backup --from FOLDER --to NEW_FOLDER`, and never with cp.
- ADMIN_EMAIL and ADMIN_PASSWORD add a study lead. Use an address that's yours, since its mail can reset the password. If no lead can sign in, a new address adds another.
- SMTP is the mail relay's HOST:PORT, and SMTP_LOGIN is user:password@HOST if it needs a login. MAIL_FROM is the sender's address, and SITE_URL is where a mail's links lead.
