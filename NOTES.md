# Notes

## Open questions
None.

## Rules that always hold
Who may see and do what:
- Nobody gets in without an invitation from a study lead.
- An invitation stops working when its sender stops being an active lead. Those sent before senders were saved stay valid.
- A liaison can open, change and remove only their own boats. The lead can do that to every boat.
- Only the lead hands a boat to someone else.
- An owner's answer is seen and recorded only by the lead, and by liaisons who look after that owner. A liaison does so only through a confirmed boat.
- Nothing that a liaison does alone lets them record the answer of a listed owner whom they don't look after.
- Only the lead confirms a boat that waits.
- A note on an answer is read only by its writer and the lead.
- Only the lead sets the limits, renames or removes an area, and renames or merges owners. Anyone on the team can add an area or an owner.
- Only the lead is shown an area's total catch, anyone's share of it, and the whole team's activity. README.md says what a liaison can still work out.
- Only leads can draft, publish, see or download a release.

When an area passes:
- An area passes only when enough separate owners take part and none has more than the largest share allowed.
- Boats with the same owner count as one participant, with their catches added together, whoever entered them, and whether or not they wait.
- Only an owner who has agreed takes part. A withdrawal counts at once, in every area.
- An area never passes on one owner's catch alone.
- An owner is shown as enough to fix an area exactly when they're undecided, it fails now, and it would pass with their yes.
- Nobody who has declined or withdrawn is suggested.

What's published:
- Every published line met both limits when it was published, counting only owners who had agreed, and each once, with their catches in its areas added together.
- No line is published while a participant has a waiting boat in one of its areas.
- Two published lines that share an area have the same areas, and no area is in two lines of a release.
- Between two releases of a line, either no owner's catch differs, or the sizes of the differences met both limits when the later was published. An owner who didn't take part counts as 0, and owners who had been merged by then count as one.
- A release never changes, whatever happens to boats, answers, names or limits. A published area stays on the list.
- A blocked line goes out only as a repeat, which the lead has to choose. An unblocked line goes out only with today's figures.
- A repeat has exactly the figures that its line last had in a release, and is always marked as a repeat. The rules above hold for it too, on the day that it's repeated.
- A later draft judges a line just as if its repeats hadn't been made.
- A release has only lines that its lead's draft had, and had ticked, when they published.
- Nothing is published if a chosen line can't go out in the way that it was chosen, or if its figures or the limits have changed unseen.
- A release's file has no owner's name, boat or share, and no area's name or title in it runs as a formula.

What's saved:
- No two owners or areas have the same name, and no two boats have the same registration.
- A boat's owner and areas are always on the lists.
- Only an owner who has agreed can withdraw.
- An answer changes only when someone records a new one. It's never dropped, and its owner stays on the list, unless they're merged.
- Once two owners are merged, the kept one stays on the list, unless they're merged in turn. The merged name goes on meaning them, through later merges and renames, and never becomes a separate owner.
- Two owners can be merged only when they have the same answer, so a merge never gives or takes away consent.
- Every release, and every change to a boat, an answer or the limits, is recorded with who made it, when and what it was about, and that record is never altered.
- Nobody overwrites a change to a boat, an owner, an answer, an area or the limits that they haven't seen, whatever people are called.

## Other rules
- Liaisons get live results, since they recruit by them: whether each limit is met, how many owners take part, how many more yeses it needs, whether one withdrawal could fail it, and which colleague has an owner worth asking. Recording an answer tells them which areas it changed, even those where only a colleague's boat of that owner fishes.
- Liaisons see every owner's name and merged names, so that nobody is entered and counted twice.
- A share is measured among the owners who have agreed. So a large owner's yes can make a passing area fail, and the app warns of that.
- One answer covers all of an owner's boats, including any that are entered later.
- People on the team may share a name. Team and a hand-over show their addresses, and other screens show names alone.
- The limits start at 3 owners and 50%. The minimum can be 2 to 1,000 owners, and the share a whole number from 1% to 100%.
- Exactly the minimum, or exactly the largest share, passes. Shares are compared exactly, and shown rounded up to a tenth of a percent, so that one over the limit never looks within it.
- A catch is 0.1 to 1,000,000 tonnes a year, to one decimal place. A boat has one for each area that it fishes, and at least one.
- Names and registrations are compared without case, spaces or punctuation. Namesakes need something added, such as their port.
- In an area's name, a break between two digits does count, whichever spaces or punctuation make it. So "27.1.2" is "27 1 2", and isn't "27.12". The signs <, >, ≤ and ≥ count there as letters do, and so does any character that stands for a number, such as Ⅳ or ½. The boat form searches for an area in the same way.
- A name can be up to 80 characters, and wraps within its card on a phone.
- A name that isn't on the list of owners has to be confirmed as a new owner, and again if it's retyped. For one that is, the form says whose the boat will be.
- A merged name is the one that an owner had when they were merged. Typing it in the boat form is just like typing the kept owner's, and the form suggests it as it does theirs. Only the kept owner can be renamed to it. Names from merges in older data aren't remembered.
- When a boat is entered, or its owner is changed, it's confirmed if a lead did that, the owner is new to the list, or that liaison already looks after the owner. Otherwise it waits, and the form says so beforehand.
- Other edits and merges leave a boat waiting or confirmed. A hand-over confirms it, even to the liaison who has it. Boats from before there was any waiting are confirmed.
- A waiting boat's liaison can open, change and remove it, and sees it marked. It doesn't show them its owner's answer, its history or what a yes would do.
- A lead's first screen says how many boats wait, if any do, and leads to a list of them with each one's liaison, owner and who already looks after that owner. A confirmation is refused if the boat's owner, liaison, details, areas or total catch have changed unseen. Activity records it.
- A liaison is pointed only to colleagues who have a confirmed boat of a needed owner in that area. If there's nobody to name, they're told that a lead can.
- A registration is optional. A liaison who enters one that's taken is told so, but not whose it is.
- An owner is undecided, agreed, declined or withdrawn. Any answer can be set back to undecided, and anyone can agree later.
- An owner whose last boat goes leaves the list too, unless an answer was ever recorded for them or anyone was merged into them. They also stay if it was taken from them by a liaison who didn't look after them, who could otherwise enter them as new.
- An area can be removed only when no boat fishes there and it's never been published, and an invitation only when that person has no boats.
- Where no single yes is enough, the app shows one of the smallest groups of undecided owners that would be.
- A liaison sees who recorded each answer of an owner whom they share with a colleague.
- An owner's history also has the entries of everyone who was merged into them, through any number of merges, as they were worded and newest first. The same limits on a colleague's notes and areas apply. A merge from before entries had subjects isn't followed, and doesn't keep an owner on the list.
- Activity keeps a boat's name, owner and catches after the boat is removed, but not its contact details.
- A liaison is told what an owner's yes would do only in areas where one of their confirmed boats of that owner fishes. The same goes for what an answer did, if someone else recorded it. Such an entry gives them each area's current name, and one that was saved without its areas' ids names none.
- Activity leaves out changes to the list of areas and to accounts.
- Inviting someone again before they've accepted replaces their name and role, and makes that lead the sender.
- Disabling or demoting a lead ends each unaccepted invitation that they were the last to send, even if they come back. Neither its link nor a password reset lets that person in. They stay under Team with any boats, and can't be enabled or handed more until a lead invites them afresh.
- Nothing limits how many boats or areas there are, and each change to a boat, an answer or the limits works out every area again.
- A lead can change their own name. A liaison keeps the one that they were invited by.
- Areas and "Who to ask" judge each area alone, on today's answers. So an area that passes may still be blocked in a release.
- A release has a title of 1 to 80 characters, which needn't be unique, and at least one line.
- A draft isn't saved. It starts with the lines published before, and every other area alone. Only areas that have never been published can be combined.
- A line that's combined or split loses its tick. Until the new lines arrive, the draft says that it's catching up, and nothing can be ticked, combined, split or published. A tick stops counting if another lead's change takes its line out of the draft.
- A draft gives each line's number of owners, total and largest share, and every reason that blocks it. It names the undecided owners whose yes alone would meet the limits, each participant's waiting boat, and each earlier release that's too close, with the owners who differ.
- Differences that cancel out count towards the gap between two releases, each by its size. If a 10 t boat passes from Ivor to Una and Lin joins with 7 t, the sizes 10, 10 and 7 meet the limits, though the total moves by just Lin's catch.
- For a blocked line, a draft gives the number of owners and the total that it last had, with the title of the release that they were worked out for, which is never a repeat. It offers them as a repeat, or gives every reason why not. A line has nothing to repeat unless just those areas have been published together.
- A repeat is let off no rule. It's stopped if one of its participants no longer agrees, if its figures fail today's limits or are now too close to another release of the line, or if an owner who has agreed has a waiting boat in its areas, even one who joined after those figures.
- A repeat goes out under today's area names. It keeps its number of owners even if some have since been merged, so long as it meets the limits with them counted as one.
- "Tick all unblocked" ticks no repeat. A release may have only repeats.
- A line's figures are its number of owners, total and largest share. They and the limits count as seen when the lead ticks it, so a later change refuses the release even if the screen has since shown it. A new name, or a change to a line that isn't ticked, doesn't. For a repeat, what counts is the figures on offer and their title, and not today's.
- Releases are listed newest first. Each keeps its areas' names, its lead's name and the areas that it withheld as they were then. An area that was only withheld can still be removed.
- The list of releases, and the release's entry in Activity, mark each repeat with the title that it came from.
- Beside a published line, the lead is told of each participant who no longer agrees. That and the draft give owners their current names, through any merges. One whose kept owner is missing from older data is named as they were when published.
- A release's CSV has the columns Areas, Owners and Tonnes. A line is named by its areas in the area list's order, joined by " + ", and lines are in the order of their first areas. Each area that was left out follows, with "withheld" for both figures. A file with a repeat has a fourth column, "Repeated from", which has that title and is empty in other rows. A name or a title that a spreadsheet might run has a ' put before it.
