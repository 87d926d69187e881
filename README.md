# Enough Skippers to Publish

This web app is a fisheries team's recruiting list for a logbook study. Scientists can report an area's catches only if that exposes no boat owner. The app shows which areas can be reported and whose yes would fix the rest, and it then publishes their totals.

A **port liaison** enters boats, each with its owner and a rough yearly catch for each area that it fishes. They record each owner's **answer**, which is undecided, agreed, declined or withdrawn. A liaison can open only their own boats. A **study lead** can open them all, and can **hand over** a boat to another liaison. A lead also reads **Activity**, which has an **entry** for every change to a boat or an answer.

An owner who has agreed is a **participant**, and counts once, with their boats' catches added together. An area **passes** when it meets **the two limits**, which a lead sets. At first it needs 3 participants, and none with over 50% of their total catch.

The team shares one list of owners. A liaison who has a **confirmed** boat of an owner's **looks after** that owner, and so can see and record their answer. Most boats are confirmed as soon as they're entered. But if a liaison enters one for a listed owner whom they don't look after, it **waits** for a lead to confirm it, though its catch counts at once. If one owner is listed twice, a lead **merges** the extra owner into the kept one.

A **release** is a set of totals that a lead publishes as a CSV file. Each of its **lines** is one area, or several that are combined, and every other area is **withheld**. The lead picks the lines by ticking them in a **draft**. A line is **blocked** if it fails the limits, if a participant's boat there waits, or if it's so close to an earlier release that subtracting one from the other could expose an owner. A blocked line that has been published before may be offered as a **repeat**, which has its last figures and is marked as such.

NOTES.md has the rules in full.

## From an empty list to a release
You need Stet, and Node 22.15 or later. Run this in the project's folder. It saves in data/, which starts empty.

    ADMIN_EMAIL=you@example.com ADMIN_PASSWORD=a-long-password stet run

1. **The lead invites Ann.** Open http://127.0.0.1:8080, and sign in with that address and password. It says "No fishing areas yet". Under Team, press "Invite someone", enter Ann and ann@example.com, and press "Invite". She's listed as an invited port liaison.
2. **Ann joins.** No mail is set up, so the terminal prints her link. Open it in a private window, set a password, and sign in as her.
3. **Ann enters four boats.** For each, press "Add a boat", type its name and its owner, and tick "This is a new owner". Type Minch into "Add an area" and pick it, which adds that area the first time. Then enter the catch, and press "Save the boat". Boats lists all four.

   | Boat | Owner | Catch in the Minch |
   |-|-|-|
   | Tern | Ivor | 12 t |
   | Gull | Una | 10 t |
   | Auk | Wyn | 8 t |
   | Loon | Zoe | 1 t |

4. **Ann records two yeses.** Under Owners, open Ivor, press "Record an answer", choose "They agree to take part", and press "Record". Do the same for Una.
5. **The Minch fails.** Under Areas, it has "2 owners taking part (minimum 3)". Ann is told "An owner has over 50%", and the lead sees "Largest has 54.6% of 22 t". Both are told that one yes is enough, from Wyn. Zoe isn't named, since Ivor would still have 12 t of 23 t.
6. **Wyn's yes passes it.** Ann's "Who to ask" has just Wyn, as enough to fix the Minch. Record that yes there, and the app says "Recorded. Minch now passes." The lead now sees 3 owners, and "Largest has 40.0% of 30 t".
7. **The lead publishes.** Under Releases, press "Draft a release". The Minch is unblocked, with 3 owners and 30 t. Tick it, press "Publish ticked lines", enter the title Spring, and press "Publish". Spring is now listed, and "Download CSV" gives Spring.csv:

       Areas,Owners,Tonnes
       Minch,3,30.0

## The program's limits
### Releases
- A release can't be taken back, and it fixes how its areas are grouped for good.
- The tonnes are the liaisons' rough figures, and not logbook catches. The checks are only as good as they are.
- Releases are compared two at a time. Someone who combines three or more may learn what no pair shows.
- Two totals can differ by just one owner's catch, if other differences cancel out. If a 10 t boat passes from Ivor to Una and Lin joins with 7 t, the differences 10, 10 and 7 meet the limits, though the total moves by just Lin's catch.
- The app can't tell when two listed areas are the same water, or overlap. Publishing both lets one be subtracted from the other.
- "Withheld" on a line that went out before can hint at a withdrawal.
- Restoring older data forgets the releases since, so the next one isn't checked against them.
- Areas and "Who to ask" judge each area alone, on today's answers. So an area that passes may still be blocked.
- A draft needs reloading if another lead publishes an area that it has combined.
- A spreadsheet may read areas such as 27.1 and 27.10 as one number.

### Liaisons and boats
- A liaison can invent an owner and record a yes for them, which can make an area pass. They can also work out a catch, an answer or an owner's fishing grounds by watching results move. Some 25 edits of a made-up boat give an area's exact total, even if that boat waits. The app stops none of this, because liaisons recruit by live results. **Activity is the lead's check on it,** so read that before publishing. It shows who made each change, under their current name.
- A liaison isn't warned when a yes would spoil an area, by making it fail, through a colleague's boat.
- A lead can remove a boat without seeing that it has just been handed over.

### Owners and merges
- Someone who is entered under two names counts twice until they're merged. An owner with no answer and no merge may leave the list with their last boat, and counts as a new person if they're entered again.
- Respelling an owner in the boat form makes a new owner, without the old one's answer. The lead's "Correct the name" keeps the answer.
- An owner who has withdrawn can't be merged with an undecided or declined duplicate until their answers match.
- A merged name means the kept owner for good, so one that was merged by mistake can't be freed. Data from before merged names were saved doesn't have them, and those can still be entered as new.
- A merge leaves confirmed boats confirmed. So first check that each of the extra owner's liaisons should look after the kept one.

### Running it
- Nothing limits how many boats or areas there are, and each change to a boat, an answer or the limits works out every area again.
- Stet's pages are experimental, and `stet doc KNOWN.pages` lists their known bugs.

## What's proved and what's tested
This runs the proofs and the tests, which also need Chromium and Python 3:

    stet prove --thorough && stet test --thorough --scripts

The proofs are about what the server saves and replies, and they take Stet's store and accounts on trust. In them, each name on the list of owners is a different person.

**These are proved of an area's report:**
- An area passes exactly when its participants meet both limits.
- An owner is shown as enough to fix an area exactly when they're undecided, it fails, and it would pass with their yes. A lead is told of every such owner, and a liaison of each for whom they have a confirmed boat there.
- The report is right about the number of participants, the fewest yeses that would do, and whether one withdrawal could fail the area. Any warning that a yes would spoil the area is true.
- "Who to ask" has only undecided owners, and is right about each area that it names.

**These are proved of every change,** including any that later code makes without calling `tx.skip_proof()`:
- A published line meets the limits of the day, and no participant's boat waits in its areas. It has today's figures, unless it's marked as a repeat. A repeat has the last figures of a line that's blocked, and everyone in it still agrees.
- Lines that share an area have the same areas, and are in different releases. Either no owner's catch differs between them, or the sizes of the differences meet the limits, with merged owners counted as one.
- Only a lead publishes, sets the limits, renames or removes an area, renames or merges owners, or hands over a boat.
- A liaison changes only their own boats, and answers only for owners whom they look after. They can't, by themselves, start looking after an owner who is already listed.
- Only an owner who has agreed can withdraw. An answer is dropped only in a merge, which needs both owners to have the same answer, and saves the merged name with the kept owner.
- Each release, and each change to a boat, an answer or the limits, gets an entry that saves who made it, when and what it was about. Neither an entry nor a release ever changes.

It's also proved that a draft has the right figures for each line, and blocks it or offers a repeat exactly when those rules say so. Recording an answer succeeds exactly when the user may record it, has seen the current one, and it may follow that one.

**Privacy is proved in part.** Only the functions that src/main.stet lists can open a saved boat, answer, release or entry. Apart from the reports and the server's own checks, they open a boat only for its liaison or a lead, an owner's answers only for a lead or a liaison who looks after them, and Activity, drafts and releases only for a lead. The reports read every boat and answer, so it's only tested that no reply tells a liaison more than it should. src/access.tests plays scenes twice with different secrets, and compares what the liaison is sent. Some of those scenes don't let them freely enter boats or record answers, since that has to move a result.

**These are checked on every change, and not proved:** a boat's areas are on the list, names and registrations are unique, no owner has a name that was merged into another, and an invitation with a saved sender works only while they're an active lead.

**These are only tested:**
- Tests cover the screens, the CSV, accounts and invitations, and what happens with races, lost replies and crashes. One follows the example above.
- They show that a typed name finds the right owner, merged or not, and that a boat is saved as it was typed.
- They show that other valid requests succeed, that those from an out-of-date screen are refused, and that a release has just the ticked lines, under the right names.
- They check the tonnes and colleagues in a report, that no warning or owner to ask is left out, which lines a draft has and the reasons that it gives, and how entries are worded.

src/whole_study.tests compares the whole server with a plain model, over generated work. The scripts in test/ run the built server with 2,000 boats, and time it on lopsided data, such as a release of 10,000 lines.

## The code
src/ is the server, site/ is the page, and share/ has what both use. Start with src/survey.stet for the sums, src/state.stet and src/rules/ for the rules, and src/access.stet and src/reports.stet for who sees what. src/drafts.stet judges a release's lines, and src/releases.stet publishes them. The proofs' definitions are in src/on_record.stet and src/publishable.stet, and the files that end in _lemmas only guide proofs. `stet prove` keeps its longer searches in proofs/, so commit that. Most tests' helpers are in src/harbor.tests.

While you edit, `stet run --watch` keeps the page up to date at http://127.0.0.1:8081. Change the port in a printed link to 8081 too.

The page uses Stet's look, data tables, comboboxes, dialogs, toasts and icons. It leaves out tabs, since each screen has its own address; tooltips, since liaisons work on phones; MultiSelect for a boat's areas, since each area needs a catch beside it; and the data table's own ticks in a draft, since a blocked line can be ticked only as a repeat, if at all.

## Putting it online
For a hosting service, run `stet release --verify --target x86_64-linux-gnu` and then `stet deploy docker`, which adds a Dockerfile and out/backup. Ship everything in out/, and give it these settings. `stet doc DEPLOY BACKUPS` has the rest.
- HOST=0.0.0.0 serves other machines, and PORT is 8080 by default. HOSTS lists the names that people call it by, separated by commas, such as notes.example.com or a router's nas.lan or nas.fritz.box. The server refuses any other, apart from an address or a local name such as localhost.
- STET_BEHIND_PROXY=https says that a proxy in front of it handles TLS. With no proxy, as on a local network, set it to `none`. Passwords and cookies then travel unencrypted.
- DATA is the folder that it saves in, which has to be on a disk that lasts. After the first start, set DATA_THERE=1, so that it won't start empty if that disk is missing. Back it up with `out/backup --from FOLDER --to NEW_FOLDER`, and never with cp.
- ADMIN_EMAIL and ADMIN_PASSWORD add a study lead. Use an address that's yours, since its mail can reset the password. If no lead can sign in, a new address adds another.
- SMTP is the mail relay's HOST:PORT, and SMTP_LOGIN is user:password@HOST if it needs a login. MAIL_FROM is the sender's address, and SITE_URL is where a mail's links lead.
