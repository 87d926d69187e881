# Notes

README.md explains the words that these rules use, gives the main rules, and lists the program's limits.

## Open questions
None.

## Rules that always hold
### Who may see and do what
- Nobody gets in without an invitation from a study lead, and an invitation stops working when its sender stops being an active lead. Those sent before senders were saved stay valid.
- A liaison can open, change and remove only their own boats. The lead can do that to every boat.
- Only the lead hands a boat to someone else, or confirms one that waits.
- An owner's answer is seen and recorded only by the lead, and by liaisons who look after that owner, which takes a confirmed boat. Nothing that a liaison does alone lets them record the answer of any other listed owner.
- A note on an answer is read only by its writer and the lead.
- Only the lead sets the limits, renames or removes an area, and renames or merges owners. Anyone on the team can add an area or an owner.
- Only the lead is shown an area's total catch, anyone's share of it, and the whole team's activity. README.md says what a liaison can still work out.
- Only leads can draft, publish, see or download a release.

### When an area passes
- An area passes only when enough separate owners take part and none has more than the largest share allowed. It never passes on one owner's catch alone.
- Boats with the same owner count as one participant, with their catches added together, whoever entered them, and whether or not they wait.
- Only an owner who has agreed takes part. A withdrawal counts at once, in every area.
- An owner is shown as enough to fix an area exactly when they're undecided, it fails now, and it would pass with their yes. Nobody who has declined or withdrawn is suggested.

### What's published
- Every published line met both limits when it was published, counting only owners who had agreed, and each once, with their catches in its areas added together.
- No line is published while a participant has a waiting boat in one of its areas.
- Two published lines that share an area have the same areas, and no area is in two lines of a release.
- Between two releases of a line, either no owner's catch differs, or the sizes of the differences met both limits when the later was published. An owner who didn't take part counts as 0, and owners who had been merged by then count as one.
- An unblocked line goes out only with today's figures. A blocked one goes out only as a repeat, which the lead has to choose, and which is always marked. A repeat has exactly the figures that its line last had in a release, and the rules above hold for it on the day that it's repeated. A later draft judges a line just as if its repeats hadn't been made.
- A release has only lines that its lead's draft had, and had ticked, when they published. Nothing is published if one of them can't go out in the way that it was ticked, or if its figures or the limits have changed unseen.
- A release never changes, whatever happens to boats, answers, names or limits. A published area stays on the list.
- A release's file has no owner's name, boat or share, and no area's name or title in it runs as a formula.

### What's saved
- No two owners or areas have the same name, and no two boats have the same registration.
- A boat's owner and areas are always on the lists.
- Only an owner who has agreed can withdraw.
- An answer changes only when someone records a new one. It's never dropped, and its owner stays on the list, unless they're merged.
- Two owners can be merged only when they have the same answer, so a merge never gives or takes away consent.
- Once two owners are merged, the kept one stays on the list, unless they're merged in turn. The merged name goes on meaning them, through later merges and renames, and never becomes a separate owner.
- Every release, and every change to a boat, an answer or the limits, is recorded with who made it, when and what it was about, and that record is never altered.
- Nobody overwrites a change to a boat, an owner, an answer, an area or the limits that they haven't seen, whatever people are called.

## Other rules
### The team
- People on the team may share a name. Team and a hand-over show their addresses, and other screens show names alone. A lead can change their own name, but a liaison keeps the one that they were invited by.
- An invitation's sender is the last lead to send it, since inviting someone again before they've accepted also replaces their name and role. It can be removed only when that person has no boats.
- Any lead can demote or disable another, which ends the invitations of which that one is the sender, even if they come back. Neither the link nor a password reset then lets the invited person in. They stay under Team with any boats, and can't be enabled or handed more until a lead invites them afresh.

### Names
- A name can be up to 80 characters, and wraps within its card on a phone.
- Names and registrations are compared without case, spaces or punctuation. Namesakes need something added, such as their port.
- In an area's name, a break between two digits does count, whichever spaces or punctuation make it. So "27.1.2" is "27 1 2", and isn't "27.12". The signs <, >, ≤ and ≥ count there as letters do, and so does any character that stands for a number, such as Ⅳ or ½. The boat form searches for an area in the same way.

### Boats
- A catch is 0.1 to 1,000,000 tonnes a year, to one decimal place. A boat has one for each area that it fishes, and at least one.
- A registration is optional. A liaison who enters one that's taken is told so, but not whose it is.
- Changing a boat's owner makes it wait or confirms it, just as entering it for that owner would, and the form says beforehand if it will wait. A hand-over confirms it, even to the liaison who has it. No other edit, and no merge, changes whether it waits.
- A waiting boat is marked, and its liaison can open, change and remove it. It doesn't show them its owner's answer, their history or what their yes would do.
- A lead's first screen says how many boats wait, if any do, and leads to a list of them with each one's liaison, owner and who already looks after that owner. A confirmation is refused if the boat's owner, liaison, details, areas or total catch have changed unseen.

### Owners and their answers
- Liaisons see every owner's name, so that nobody is entered and counted twice. A name that isn't on the list has to be confirmed as a new owner, and again if it's retyped. For one that is, the boat form says whose the boat will be.
- A merged name is the one that an owner had when they were merged. The boat form suggests it to everyone, and typing it there is just like typing the kept owner's. Only the kept owner can be renamed to it.
- One answer covers all of an owner's boats, including any that are entered later. Any answer can be set back to undecided, and anyone can agree later.
- An owner whose last boat goes leaves the list too, unless an answer was ever recorded for them or anyone was merged into them. They also stay if it was taken from them by a liaison who didn't look after them, who could otherwise enter them as new.

### Areas and who to ask
- An area can be removed only when no boat fishes there and it's never been published. Having been withheld doesn't count.
- The minimum can be 2 to 1,000 owners, and the largest share a whole number from 1% to 100%.
- Exactly the minimum, or exactly the largest share, passes. Shares are compared exactly, and shown rounded up to a tenth of a percent, so that one over the limit never looks within it.
- A large owner's yes can make a passing area fail, and the app warns of that.
- Where no single yes is enough, the app shows one of the smallest groups of undecided owners that would be.
- Liaisons get live results: whether each limit is met, how many owners take part, how many more yeses it needs, and whether one withdrawal could fail it.
- A liaison is told what an owner's yes would do only in areas where one of their confirmed boats of that owner fishes. For any other owner who is needed, they're pointed to the colleagues who have such a boat, or else told that a lead can name someone.
- Recording an answer tells a liaison which areas it changed, even those where only a colleague's boat of that owner fishes.

### History
- An owner's history has their answers and those of everyone who was merged into them, through any number of merges, as they were worded and newest first.
- A liaison sees who recorded each of those answers. If it was someone else, they're told what it did only in areas where one of their confirmed boats of that owner fishes, under each area's current name.
- Activity records a confirmation as a change to its boat, and leaves out changes to the list of areas and to accounts. It keeps a boat's name, owner and catches after the boat is removed, but not its contact details.

### Drafts
- A draft isn't saved. It starts with the lines published before, and every other area alone. Only areas that have never been published can be combined.
- It gives each line's number of owners, total and largest share, and every reason that blocks it. It names the undecided owners whose yes alone would meet the limits, each participant's waiting boat, and each earlier release that's too close, with the owners who differ.
- A line that's combined or split loses its tick. Until the new lines arrive, the draft says that it's catching up, and nothing can be ticked, combined, split or published. A tick stops counting if another lead's change takes its line out of the draft.
- A line's figures are its number of owners, total and largest share. They and the limits count as seen when the lead ticks it, so a later change refuses the release even if the screen has since shown it. A new name, or a change to a line that isn't ticked, doesn't.

### Repeats
- If just a blocked line's areas have been published together, a draft gives the number of owners and the total that it last had, with the title of the release that they were worked out for, which is never a repeat. It offers them as a repeat, or gives every reason why not.
- A repeat is stopped if one of its participants no longer agrees, if its figures fail today's limits or are now too close to another release of the line, or if an owner who has agreed has a waiting boat in its areas, even one who joined after those figures. Owners who have since been merged count as one for this, but the repeat still gives its old number of owners.
- "Tick all unblocked" ticks no repeat. Ticking one counts the figures on offer and their title as seen, and not today's.
- A repeat goes out under today's area names. The list of releases and Activity mark it with the title that it came from.

### Releases
- A release has a title of 1 to 80 characters, which needn't be unique, and at least one line. It may have only repeats.
- Releases are listed newest first. Each keeps its areas' names, its lead's name and the areas that it withheld as they were then.
- Beside a published line, the lead is told of each participant who no longer agrees. That and the draft give owners their current names, through any merges.
- In a release's CSV, a line is named by its areas in the area list's order, joined by " + ", and lines are in the order of their first areas. Each area that was left out follows, with "withheld" for both figures. A file with a repeat has a fourth column, "Repeated from", which has the title that it came from, and is empty in other rows. A name or a title that a spreadsheet might run has a ' put before it.

### Older data
- Boats from before there was any waiting are confirmed.
- A merge from before entries had subjects isn't followed in an owner's history, and doesn't keep an owner on the list. A participant whose kept owner is missing is named as they were when published.
- A colleague's entry that was saved without its areas' ids names no areas to a liaison.
