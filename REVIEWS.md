# Reviews

## 2027-01-09, of c406ad8
I read the code, and ran the built server by its calls and in Chromium. I tried repeats at 390 pixels, the CSV's download, odd names and titles in it, and catches typed in English and German. I also tried two people editing one boat, stale drafts, leads demoting each other at once, ended and expired invitations, strangers, and a kill during writes. With 5,000 boats, 30 areas and 40 releases, no timed call took over 0.4 s. I found no fault in the sums for an area or a repeat, and no way into a colleague's boat.

The cases below start from TICKET.md's fleet, where Ivor, Una and Wyn have each agreed with 10 t in the Minch.

### Bugs, worst first
1. **An owner whose answers came by a merge is dropped with their last boat, and a release can then expose someone else.**
   - Input: publish Spring (`Minch,3,30.0`). Ann records that Wyn withdraws, and then that Wyn is undecided again. She enters a boat for a new owner, "Wyn Jones", and the lead merges Wyn into Wyn Jones, whose page now shows Wyn's three answers. Ann removes both boats. Later she enters Wyn Jones's 10 t in the Minch again and records a yes, and Lin joins with 7 t.
   - Right: Wyn Jones stays on the list with that history, since NOTES.md keeps an owner if "an answer was ever recorded for them". The Minch is then blocked, naming Lin. That's what happens without the merge.
   - Seen: Wyn Jones left the list, and their page gave 404. Entered again, they had no earlier answers or notes, and Spring still said that Wyn no longer agrees. The Minch was unblocked, and went out as `Minch,4,37.0`. Taking Spring from that gives Lin's 7 t. A test in src/past.tests expects such an owner to leave the list.
2. **A stale hand-over overwrites another lead's, if two liaisons share a name.**
   - Input: two liaisons are called Ann. A lead ticks the first Ann's boat and opens the hand-over. Another lead hands that boat to the second Ann. The first lead then hands it to Bo.
   - Right: it's refused, as it is when the names differ. NOTES.md allows namesakes, and says that nobody overwrites a change to a boat that they haven't seen.
   - Seen: it was accepted without a word, and the second Ann lost the boat.
3. **Areas that differ only by a Roman numeral character count as one.**
   - Input: add the areas "Ⅳa" and "Ⅵa", written with U+2163 and U+2165, as they might be pasted from a document. Add "Ⅶ" (U+2166).
   - Right: there are three new areas. NOTES.md ignores only case, spaces and punctuation in a name.
   - Seen: "Ⅳa is already on the list." Typing "Ⅵa" in the boat form offers Ⅳa first, and no new area. "Ⅶ" gets "Enter a name of up to 80 characters."

### For the owner to decide
I saw each of these. README.md or NOTES.md allows most of them, but they could hurt someone.
- **Four releases can give one owner's catch.** The Minch went out as 30 t, then 45 t with three more owners, then 48 t with three others in their place, and then 70 t with all six and Lin. None was blocked, and 70 − 48 − 45 + 30 is Lin's 7 t.
- **So can two, if a boat changes owner.** With Wyn's 10 t under a new owner, Lin's 7 t went out as `Minch,4,37.0` after `Minch,3,30.0`. The last ticket chose to keep this.
- **A liaison alone can get one real owner's catch published, or work it out.** Beside one real 437.3 t, Bo's three invented owners made the line unblocked, with nothing in the draft to warn the lead. The area passed with his largest boat at 437.5 t and failed at 437.6 t, which gives the real figure.
- **Activity, the only check on that, goes by people's current names.** When the lead renamed themselves "Bo", their earlier entries all read as Bo's, just like the liaison's.
- **A repeat can overstate its owners.** After two of four were merged, it went out as `Minch,4,35.0,Spring`, though the app knew that they were three.
- **Any liaison can hold up a repeat** until a lead deals with their waiting boat, even one of an owner who isn't in its figures. This is NOTES.md's open question.
- **The CSV changes some harmless names, and doesn't protect others.** The title "2026/27" and the area "27-4" are written as `'2026/27` and `'27-4`, though neither is a formula. The areas "27.1" and "27.10" are written bare, so a spreadsheet would read them as one number. An area called "A + B" and the line of A and B get the same name.
- **Enter can pick the wrong area in the boat form.** With "Little Minch" listed, typing "Minch" and pressing Enter adds Little Minch. The form does show which it added.

## 2027-01-09, of 74289e6
The code is as it was for the review above, so I looked where that didn't, with the built server and Chromium. These all held:
- **Screens:** double clicks and taps, reloads and Back with a half-filled form, a lost reply to a new boat, paging, the what-if, and screens left open through a demotion, a hand-over or a sign-out. With 5,000 boats and owners, no timed screen took over 0.9 s.
- **The server:** upgrading three earlier versions' data, a second server on the same folder, a damaged or missing data file or folder, ADMIN_EMAIL set to a member's address, a mail relay that's down or refuses one address, and control characters in areas' names and titles. A data file that's cut short loses its last changes, and the log warns of that.

I didn't try the Docker image, out/backup or a proxy. The cases below start from TICKET.md's fleet, with nothing published and without Lin.

### Bugs, worst first
1. **On a slow connection, a line that the lead has just combined or split away can be ticked and published, which fixes the wrong grouping for good.**
   - Input: each request takes a second. The lead combines the Minch and the Moray, and presses "Tick all unblocked" half a second later. Once the table has caught up, they publish.
   - Right: Minch + Moray is ticked and goes out as `Minch + Moray,4,41.0`, as it does on a fast connection, or else nothing is ticked. A release has only lines of the draft, and a test in src/release_screens.tests says that a line that's combined or split loses its tick.
   - Seen: the old lines stayed, with no sign of loading. Then the table showed Clyde and Minch + Moray, with no tick, but "Publish ticked lines" was enabled. It published `Minch,3,30.0`, so the Moray can never be combined with the Minch. The only hint was that the last dialog listed "Minch".
   - Also seen: with two seconds a request, pressing Split and then "Tick all unblocked" published Minch + Moray, while the table showed them apart and unticked. Combining while offline left the same hidden tick, and ticking the new line as well got "An area can be in only one line."
2. **A draft is stuck if another lead publishes an area that it has combined.**
   - Input: one lead combines the Minch and the Moray in a draft. Another then publishes Clyde + Moray.
   - Right: the first lead gets Clyde + Moray and the Minch, both unblocked, or can split their line to get those. NOTES.md says that only areas that have never been published can be combined.
   - Seen: the draft had Clyde alone and Minch + Moray, both blocked, and the Split button had gone. Each was marked "Published before", beside "This line has never been published". Nothing could be ticked, split or combined. A reload mends it, but a draft isn't saved, and nothing suggests one.
3. **Areas that differ only by < or > count as one.** This is the last review's third bug, with names that are likelier to be typed.
   - Input: add "Minch <6 nm", and then "Minch >6 nm".
   - Right: these are two waters. NOTES.md ignores only case, spaces and punctuation, and these signs carry the meaning.
   - Seen: "Minch <6 nm is already on the list." In the boat form, typing "Minch >6 nm" offered only "Minch <6 nm", and Enter added that.

### For the owner to decide
I saw each of these. README.md or NOTES.md allows most of them, but they could hurt someone.
- **A merged name is forgotten, so one owner can count twice again.** The lead merged "Northern Star Ltd" into Ivor, and Wyn withdrew. Bo later entered an 8 t boat for that company, and the form said only that the name was new. With its yes, `Minch,3,32.0` went out, though that's two owners and Ivor has 69%.
- **A merge can let a liaison undo a withdrawal.** Bo invented "Wyn J", with a yes, and the lead merged that into Wyn. Ann recorded Wyn's withdrawal, Bo set it back to agreed, and Wyn's catch was published. README.md warns of this, but the merge's dialog doesn't say who will gain the owner.
- **A withdrawn owner can't be merged with their duplicate without recording something untrue.** The refusal says to record the right answer for both, but an undecided or declined duplicate can't be recorded as withdrawn, nor the withdrawn owner as declined. It takes a false yes, or setting the withdrawal back to undecided. Meanwhile "Who to ask" suggests the duplicate.
- **Correcting an owner's spelling in the boat form leaves their withdrawal behind.** After Wyn withdrew, Ann changed the boat's owner to a new "Wynn", and "Who to ask" suggested Wynn. She renamed the boat too, and Activity said only "Puffin was changed. Owned by Wynn", with neither earlier name.
- **A liaison can be sent for a yes that fails another area, with no warning.** Lin had 7 t in the Clyde with Bo, and 100 t in the Minch with Ann. Bo was told only that Lin would fix the Clyde, and that yes failed the Minch. The lead's list did warn of it.
- **A liaison can get round the check between releases by adding an area.** After `Minch,3,30.0`, Ann added "The Minch" and moved the catches there. With Lin's 7 t it was unblocked, and went out as `The Minch,4,37.0`.
- **Restoring older data forgets the releases since.** After `Minch,3,30.0`, I put back a copy of the folder from before it. With Lin's 7 t, `Minch,4,37.0` then went out. Nothing can enter a release that the scientists already have, and README.md's advice on backups doesn't mention this.
- **Liaisons are pointed to colleagues who have left.** With Bo disabled, Ann was still told to try "someone on Bo's list".
- **The lead isn't told when an invitation's mail is refused.** The server gave up on it and logged that, and Team went on showing the person as invited.
