# Enough Skippers to Publish

A fisheries team's recruiting list for a logbook study. An area's catches can be published only when enough separate owners take part and none of them dominates. The app shows which areas pass and whose yes would fix the rest, and publishes totals without exposing anyone by subtraction.

- **Port liaisons** enter boats, owners and rough yearly catches, work down a list of who to ask, and record who agrees or withdraws. They can open only their own boats. A boat that they enter for a listed owner whom they don't look after counts at once, but gives them no say over that owner until a lead confirms it.
- **The study lead** sets the two limits, opens every record, confirms the boats that wait, tries out what-ifs, merges an owner who was entered twice, hands boats over, publishes releases, and sees each change to a boat, an answer or the limits.

NOTES.md has the rules.

## Releases
Under Releases, a lead drafts lines of one area or several, ticks those that aren't blocked, and publishes them. The scientists get a CSV of each line's number of owners and total. A line is blocked if it fails the limits, if a participant's boat there waits, or if it's so close to an earlier release that subtracting one from the other could expose an owner. **A release can't be taken back, and it fixes how its areas are grouped for good.**

A blocked line that has gone out before can be ticked as a **repeat**. It then has the figures that it last had, and the list and the CSV say which release those are from. A repeat is still a publication, so the draft doesn't offer one if a participant in it no longer agrees, a participant's boat there waits, or its figures or their gap from another release fail today's limits.

The protection has limits:
- **The tonnes are the liaisons' rough figures,** and not logbook catches. The checks are only as good as they are.
- **Releases are compared two at a time.** Someone who combines three or more may learn what no pair shows.
- **The app can't tell when two listed areas are the same water,** or overlap. Publishing both lets one be subtracted from the other.
- Differences that cancel out, as when a boat is sold, count towards the gap between two releases. NOTES.md has an example.
- **"Withheld" on a line that went out before can hint at a withdrawal.**
- **Restoring older data forgets the releases since,** so the next one isn't checked against them.

A draft also needs reloading if another lead publishes an area that it has combined.

## What a liaison can still do
**A liaison can invent an owner,** and record a yes for them, which can make an area pass. **They can also work out a catch, an answer or an owner's fishing grounds by watching results move.** Some 25 edits of a made-up boat give an area's exact total, and that works with a waiting boat too. The app stops none of this, because liaisons recruit by live results. **Activity is the lead's check on it.** It shows every boat that's entered, changed or removed and every answer, with who did it, so read it before publishing.

A merge leaves confirmed boats confirmed. So before merging, check that each of the extra owner's liaisons should look after the kept one. The merged name then means the kept owner for good, and a boat that's entered under it is theirs. Data from before merged names were saved doesn't have them, so those names can still be entered as new.

## Starting it

    ADMIN_EMAIL=you@example.com ADMIN_PASSWORD=a-long-password stet run --watch

Open http://127.0.0.1:8081, sign in as that lead, and invite the liaisons under Team. Until mail is set up, their invitations are printed. Any lead can demote or disable another, which ends that one's unaccepted invitations. This and the tests need Node 22.15 or later, and the tests also use Chromium and Python 3.

    stet prove --thorough && stet test --thorough --scripts

## What's proved and what's tested

All of the proofs have these limits:
- **An owner means one entry on the list of owners.** Someone who is entered under two names counts twice until they're merged. Someone who has no answer and no merge may leave the list, and if they're entered again they count as a new person. Matching names is only tested.
- They're about what the server saves and replies. The screens and the CSV are only tested, and so is saving a boat with the owner and the catches that were typed.
- They rule out wrong results. That a valid request succeeds, and that one from an out-of-date screen is refused, are proved only for recording an answer, and otherwise tested.
- They take Stet's store and its accounts on trust.

What's proved of "every change" also covers code that's added later, unless it calls `tx.skip_proof()`. None does today.

### Reports
These are proved against the saved boats, answers and limits (src/on_record.stet and src/report_claims.stet):
- An area passes exactly when both limits are met. Each owner who has agreed counts once, with their boats' catches added together, waiting or not, and nobody else counts. So a withdrawal counts at once, in every area, and no area passes on one owner alone.
- The number of owners, and whether one of them dominates, are right. The overview has every area, and each area and owner is given under their own name.
- An owner is shown as enough to fix an area exactly when they're undecided, it fails, and it would pass with their yes. A lead is told of every such owner, and a liaison of each for whom they have a confirmed boat in that area.
- An owner in a report carries a warning exactly when they're undecided and their yes would make a passing area fail.
- "It takes N yeses" is the fewest that would do, and "no group can fix this" is true. An owner who's shown as helping is in a smallest group that would make the area pass.
- "One withdrawal could make it fail" is said exactly when that's true.
- "Who to ask" has only undecided owners, and is right about each area that it names for them.
- Only the lead's report has the list of everyone's catches.

Only tested: the tonnes that reports show, which colleagues they name, that a whole group is shown and no warning is left off the overview, that "Who to ask" is complete and in order, and the lead's what-ifs and preview.

### Releases
These are proved of every change (src/publishable.stet):
- A line that isn't marked as a repeat has today's figures. It counts just the owners who have agreed, each once, with their catches in its areas added together.
- Every line meets the limits of the day, and none goes out while a participant's boat in its areas waits. No area is in two lines of a release.
- A line that shares an area with an earlier one has the same areas. Either no owner's catch differs between the two, or the sizes of the differences meet the limits, with merged owners counted as one. So it's never just one owner's catch that differs. **The two totals can still differ by just one owner's catch,** if other differences cancel out.
- A line that's marked as a repeat is blocked today, and everyone in it still agrees. It has exactly the figures that those areas last had in a release, and the title of the release that they were worked out for. It meets the two rules just above, with merged owners counted as one, but it still gives its old number of owners.
- Only a lead publishes, each release has its own entry in the history, a saved release never changes, and a published area stays on the list.

These are proved of a draft:
- Each line has the right number of owners, total and largest catch.
- A line is blocked exactly when today's figures would break the rules above. Earlier repeats make no difference to that.
- A line shows its last figures and their title exactly when it's blocked and has been published. They're offered as a repeat exactly when the rules above allow one.

Only tested: that a line goes out under the right areas' names, which lines a draft has and in what order, the reasons that it gives, that the ticked lines are the ones published and in the way that they were ticked, that a line which was combined or split away can't be ticked on a slow or broken connection, and the list of releases, with its marks on repeats and who no longer agrees.

### Changes
These are proved of every change (src/state.stet):
- Only a lead sets the limits, renames or removes an area, renames or merges owners, or sets someone else's name.
- A liaison changes only their own boats, and can't give or take one.
- A liaison records an answer only for an owner whom they look after, which takes a confirmed boat.
- A liaison can't, by themselves, start looking after an owner who is already listed, or take one whom they don't look after off the list. Nor can they confirm a waiting boat while its owner stays the same.
- A merge changes nothing about a boat but its owner, so one that waits still does. A hand-over confirms each boat that it changes.
- Only an owner who has agreed can withdraw. An answer is dropped only in a merge, and a merge needs both owners to have the same answer.
- A boat's owner is on the list, and an area that has boats stays on it.
- An owner who has boats, has answered or has had anyone merged into them stays on the list, unless they're merged into another. The oldest merges don't count, since their entries don't save who was kept.
- A merge saves the extra owner's name, and all that were merged into them, with the kept owner, and no change takes one away from a listed owner. That typing such a name finds that owner is only tested.
- Every change to a boat, an answer or the limits adds an entry to the history, which saves whose account made it, when, and which boats, answer or limits it changed. A saved entry is never altered. Activity shows each account under its current name.

It's also proved that an answer is accepted and saved exactly when the user may record it, has seen the current one, and it may follow that one. And a boat's form gives a waiting boat exactly when NOTES.md says. A hand-over's check passes only boats that still have the liaison and the owner whom the lead saw, whatever they're called. That a hand-over makes this check is only tested.

Only tested: how an entry is worded, and the areas that it says began or stopped passing. The oldest entries don't save what they changed, apart from their wording.

Checked on every change, and not proved: a boat's areas are on the list, names and registrations are unique, no owner has a name that was merged into another, and an invitation with a saved sender works only while they're an active lead.

### Privacy
Only the functions that src/main.stet lists can open a saved boat, answer, release or entry in the history. It's proved that, apart from the reports and the server's own checks, they open:
- A boat only for its liaison or a lead.
- An owner's answer only for a lead, or a liaison who looks after that owner.
- The team's activity, a release, and the figures for a draft only for a lead.
- An owner's history only for a lead, or a liaison who looks after that owner. It has only the answers of that owner and of those merged into them. From a colleague's entry a liaison gets no note, and only areas where their own confirmed boats of that owner fish. That no entry is missing, and their order, are only tested.

The reports read every boat and answer, whoever asks. So **it's only tested that no reply tells a liaison more than it should.** src/access.tests plays each scene twice with a different secret, and compares what the liaison is sent. The secrets are an email address, a colleague's boat, its catch, which owner answered, a shared owner's note, where a colleague's boat of a shared owner fishes, what was published, and whether it was a repeat.

Entering a boat or recording an answer has to move an area's result, so some of those tests don't let the liaison do that freely. Two others compare the replies to a fixed list of good and bad boats. "What a liaison can still do" says what a liaison could work out.

### Everything else
src/whole_study.tests compares the whole server with a plain model, over generated work. Matching names and merged names, accounts and invitations, the list of waiting boats, the screens, long names on a phone, and what happens with races, lost replies and crashes are tested by scenes. test/ has scripts that run the built server with 2,000 boats, and that time it on lopsided data, such as a boat with 10,000 areas, a release of 10,000 lines or repeats, and 200 releases of one line.

## The code

src/ is the server, site/ is the page, and share/ has what both use. Start with src/survey.stet for the sums, src/state.stet for the rules, and src/access.stet and src/reports.stet for who sees what. src/drafts.stet judges a release's lines and repeats, and src/releases.stet publishes them. The files that end in _lemmas only guide proofs. `stet prove` keeps its longer searches in proofs/, so commit that.

The page uses Stet's look, data tables, comboboxes, dialogs, toasts and icons. It leaves out tabs, since each screen has its own address; tooltips, since liaisons work on phones; MultiSelect for a boat's areas, since each area needs a catch beside it; and the data table's own ticks in a draft, since a blocked line can be ticked only as a repeat, if at all.

## Putting it online
Stet's pages are experimental, and `stet doc KNOWN.pages` lists their known bugs.

For a hosting service, run `stet release --verify --target x86_64-linux-gnu` and then `stet deploy docker`, which adds a Dockerfile and out/backup. Ship everything in out/, and give it these settings. `stet doc DEPLOY BACKUPS` has the rest.
- HOST=0.0.0.0 serves other machines, and PORT is 8080 by default. HOSTS lists the names that people call it by, separated by commas, such as notes.example.com or a router's nas.lan or nas.fritz.box. The server refuses any other, apart from an address or a local name such as localhost.
- STET_BEHIND_PROXY=https says that a proxy in front of it handles TLS. With no proxy, as on a local network, set it to `none`. Passwords and cookies then travel unencrypted.
- DATA is the folder that it saves in, which has to be on a disk that lasts. After the first start, set DATA_THERE=1, so that it won't start empty if that disk is missing. Back it up with `out/backup --from FOLDER --to NEW_FOLDER`, and never with cp.
- ADMIN_EMAIL and ADMIN_PASSWORD add a study lead. Use an address that's yours, since its mail can reset the password. If no lead can sign in, a new address adds another.
- SMTP is the mail relay's HOST:PORT, and SMTP_LOGIN is user:password@HOST if it needs a login. MAIL_FROM is the sender's address, and SITE_URL is where a mail's links lead.
