# Enough Skippers to Publish

A fisheries team's recruiting list for a logbook study. An area's catches can be published only when enough separate owners take part and none of them dominates. The app shows which areas pass and whose yes would fix the rest, and publishes totals without exposing anyone by subtraction.

- **Port liaisons** enter boats, owners and rough yearly catches, work down a list of who to ask, and record who agrees or withdraws. They can open only their own boats. A boat that they enter for a listed owner whom they don't look after counts at once, but gives them no say over that owner until a lead confirms it.
- **The study lead** sets the two limits, opens every record, confirms the boats that wait, tries out what-ifs, merges an owner who was entered twice, hands boats over, publishes releases, and sees each change to a boat, an answer or the limits.

NOTES.md has the rules.

## Releases
Under Releases, a lead drafts lines of one area or several, ticks those that aren't blocked, and publishes them. The scientists get a CSV of each line's number of owners and total. A line is blocked if it fails the limits, if a participant's boat there waits, or if it's so close to an earlier release that subtracting one from the other could expose an owner. **A release can't be taken back, and it fixes how its areas are grouped for good.**

A blocked line that has gone out before can be ticked as a **repeat**. It then has the figures that it last had, and the list and the CSV say which release those are from. A repeat is still a publication, so the draft doesn't offer one if a participant in it no longer agrees, a participant's boat there waits, or its figures or their gap from another release fail today's limits.

The protection has limits:
- **The tonnes are the liaisons' rough figures,** and not logbook catches. The checks are only as good as they are.
- **Releases are compared two at a time.** Someone who combines three or more may learn what no pair shows.
- **The app can't tell when two listed areas are the same water,** or overlap. Publishing both lets one be subtracted from the other.
- Differences that cancel out, as when a boat is sold, count towards the gap between two releases. NOTES.md has an example.

## What a liaison can still do
**A liaison can invent an owner,** and record a yes for them, which can make an area pass. **They can also work out a catch, an answer or an owner's fishing grounds by watching results move.** Some 25 edits of a made-up boat give an area's exact total, and that works with a waiting boat too. The app stops none of this, because liaisons recruit by live results. **Activity is the lead's check on it.** It shows every boat that's entered, changed or removed and every answer, with who did it, so read it before publishing.

A merge leaves confirmed boats confirmed. So before merging, check that each of the extra owner's liaisons should look after the kept one.

## Starting it

    ADMIN_EMAIL=you@example.com ADMIN_PASSWORD=a-long-password stet run --watch

Open http://127.0.0.1:8081, sign in as that lead, and invite the liaisons under Team. Until mail is set up, their invitations are printed. Any lead can demote or disable another, which ends that one's unaccepted invitations. This and the tests need Node 22.15 or later, and the tests also use Chromium and Python 3.

    stet prove --thorough && stet test --thorough --scripts

## What's proved and what's tested

The proofs are about calls that return, and take Stet's store on trust.

### Reports
These are proved of what the server replies, against the saved boats, answers and limits. src/on_record.stet says what those mean, and src/report_claims.stet what a true report is.
- An area passes exactly when both limits are met. Each owner who has agreed counts once, with their boats' catches added together, waiting or not, and nobody else counts. So a withdrawal counts at once, in every area, and no area passes on one owner alone.
- The number of owners, and whether one of them dominates, are right. The overview has every area, and each area and owner is given under their own name.
- An owner is shown as enough to fix an area exactly when they're undecided, it fails, and it would pass with their yes. A report leaves out no such owner, if the user is a lead or has a confirmed boat of theirs that fishes there.
- A listed owner carries a warning exactly when they're undecided and their yes would make a passing area fail.
- "It takes N yeses" is the fewest that would do, and "no group can fix this" is true. The group that's worked out would make the area pass, and an owner who's shown as helping is in a smallest such group.
- A passing area is called fragile exactly when some one withdrawal would fail it.
- "Who to ask" has only undecided owners, and is right about each area that it names for them.
- Only the lead's report has the list of everyone's catches.

The rest is only tested: that these queries answer at all, the tonnes that they show, which colleagues they name, that a whole group is shown and no warning is left off the overview, that "Who to ask" is complete and in order, the lead's what-ifs and preview, and getting any of it onto the screen.

### Releases
These are proved for every mutation, including any that's added later. src/publishable.stet says what they mean.
- A new release's lines, unless they're marked as repeats, have just the owners who have agreed, each once, with their catches in its areas added together. Each line meets the current limits, which the release saves, and has no participant's waiting boat. No area is in two of them.
- A new line that shares an area with an earlier one has the same areas. Either no owner's catch differs between them, or the sizes of the differences meet the limits, with the owners whom the history says were merged counted as one. So no line is published that differs from an earlier one in just one owner's catch.
- A line that's marked as a repeat is blocked today. It has exactly the catches of the latest line of those areas that wasn't a repeat, and that release's title, so it tells the scientists no new figure. Everyone in it still agrees, and with merged owners counted as one, it meets the limits and all else above. The comparisons leave out earlier repeats, since each copies a line that is compared.
- Only a lead publishes, each release has its own entry in the history, a saved release never changes, and a published area stays on the list.

It's also proved that each line of a draft has the right number of owners, total and largest catch, and is blocked exactly when it would break one of the first two, which no repeat affects. A blocked line that has been published shows its last figures and their title, and can be repeated exactly when the third allows. No other line shows any.

The rest is only tested: which lines a draft has and in what order, the reasons and names that it gives, that a repeat leaves those as they were, that the chosen lines are the ones published and in the way that they were chosen, refusing figures that changed unseen, the list of releases and who no longer agrees, and all of the CSV. That includes showing a repeat's saved mark, in both.

### Changes
These are proved for every mutation, including any that's added later (src/state.stet):
- Only a lead sets the limits, renames or removes an area, renames or merges owners, or sets someone else's name.
- A liaison changes only their own boats, and can't give or take one.
- A liaison records an answer only for the owner of one of their own confirmed boats.
- No change by a liaison gives them a first confirmed boat of a listed owner, confirms a waiting boat while its owner stays the same, or takes an owner whom they don't look after off the list.
- A merge changes only a boat's owner, so one that waits still does. A hand-over confirms each boat that it changes.
- Only an owner who has agreed can withdraw. An answer is dropped only in a merge, and a merge needs both owners to have the same answer.
- A boat's owner is on the list. An owner who has boats or has answered stays on it, unless they're merged, and so does an area that has boats.
- A change to a boat, an answer or the limits adds an entry to the history, with its maker and its time, and the history is never altered.
- That entry's saved subject names the boats, the answer or the limits that changed, and no other change to those can share it. The sentence that people read, and the areas that it says began or stopped passing, are only tested. Entries from before subjects were saved have none.

It's also proved that an answer is accepted exactly when the user may record it, has seen the current one, and it may follow that one, and that it's then saved as given. The function that turns a boat's form into a row is proved to make it wait exactly when NOTES.md says. For the other mutations, accepting a valid request and refusing a stale screen are only tested.

Checked on every change, and not proved: that a boat's areas are on the list, that names and registrations are unique, and that each invitation with a saved sender either has an active lead behind it or is for an account that's shut out.

### Privacy
Boats, answers, releases and the history are private rows, and src/main.stet lists the functions that can read them. It's proved that:
- The one which opens a boat does so just for its liaison or a lead.
- The one which reads an answer does so just for a lead, or a liaison who has a confirmed boat of that owner's.
- The ones which open the team's activity and a release do so just for a lead.
- The one which opens an owner's history gives a liaison nothing unless they have a confirmed boat of that owner's. It has only answers of that owner and of those merged into them, as they were worded. From a colleague's entry it gives no note, and of the areas saved in it, only those where the liaison's confirmed boats of that owner fish, however they've been renamed. That no entry is missing, and their order, are only tested.

The two that work out a release's line and list the merges can only be called with a lead. The reports read every boat and answer, whoever asks. That no reply gives away more is only tested, by playing scenes twice with different secrets (src/access.tests). The secrets are an email address, a colleague's boat, its catch, which owner answered (even with a waiting boat of each), a shared owner's note, where a colleague's boat of a shared owner fishes, what was published, and whether it was a repeat. Entering a boat or recording an answer has to move an area's result, so some of those tests don't let the liaison do that freely, and "What a liaison can still do" says what they could work out. For entering boats, one test allows any share, so that no result depends on a catch and no route is let off. It and another send a fixed list of good and bad boats, and compare each reply and refusal.

### Everything else
src/whole_study.tests compares the whole server with a plain model, over generated work. Matching names, accounts and invitations, the list of waiting boats, the screens, long names on a phone, and what happens with races, lost replies and crashes are tested by scenes. test/ has scripts that run the built server with 2,000 boats, and that time it on lopsided data, such as a boat with 10,000 areas, a release of 10,000 lines or repeats, and 200 releases of one line.

## The code

src/ is the server, site/ is the page, and share/ has what both use. Start with src/survey.stet for the sums, src/state.stet for the rules, and src/access.stet and src/reports.stet for who sees what. src/drafts.stet judges a release's lines and repeats, and src/releases.stet publishes them. The files that end in _lemmas only guide proofs. `stet prove` keeps its longer searches in proofs/, so commit that.

The page uses Stet's look, data tables, comboboxes, dialogs, toasts and icons. It leaves out tabs, since each screen has its own address; tooltips, since liaisons work on phones; MultiSelect for a boat's areas, since each area needs a catch beside it; and the data table's own ticks in a draft, since a blocked line can be ticked only as a repeat, if at all.

## Putting it online
Stet's pages are experimental, and `stet doc KNOWN.pages` lists their known bugs.

For a hosting service, run `stet release --verify --target x86_64-linux-gnu` and then `stet deploy docker`, which adds a Dockerfile and out/backup. Ship everything in out/, and give it these settings. `stet doc DEPLOY BACKUPS` has the rest.
- HOST=0.0.0.0 serves other machines, and PORT is 8080 by default. HOSTS lists the names that people call it by, separated by commas, such as notes.example.com or a router's nas.lan or nas.fritz.box. The server refuses any other, apart from an address or a local name such as localhost.
- STET_BEHIND_PROXY=https says that a proxy in front of it handles TLS. With no proxy, as on a local network, set it to `none`. Passwords and cookies then travel unencrypted.
- DATA is the folder that it saves in, which has to be on a disk that lasts. After the first start, set DATA_THERE=1, so that it won't start empty if that disk is missing. Back it up with `out/backup --from FOLDER --to NEW_FOLDER`, and never with cp.
- ADMIN_EMAIL and ADMIN_PASSWORD add a study lead. Use an address that's yours, since its mail can reset the password. If no lead can sign in, a new address adds another.
- SMTP is the mail relay's HOST:PORT, and SMTP_LOGIN is user:password@HOST if it needs a login. MAIL_FROM is the sender's address, and SITE_URL is where a mail's links lead.
