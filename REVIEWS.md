# Reviews

## 2027-01-09, of c406ad8
I read the code, and ran the built server by its calls and in Chromium. I tried repeats at 390 pixels, the CSV's download, odd names and titles in it, and catches typed in English and German. I also tried two people editing one boat, stale drafts, leads demoting each other at once, ended and expired invitations, strangers, and a kill during writes. With 5,000 boats, 30 areas and 40 releases, no timed call took over 0.4 s. I found no fault in the sums for an area or a repeat, and no way into a colleague's boat.

The cases below start from TICKET.md's fleet, where Ivor, Una and Wyn have each agreed with 10 t in the Minch.

### Bugs, worst first
1. **An owner whose answers came by a merge is dropped with their last boat, and a release can then expose someone else.**
   - Input: publish Spring (`Minch,3,30.0`). Ann records that Wyn withdraws, and then that Wyn is undecided again. She enters a boat for a new owner, "Wyn Jones", and the lead merges Wyn into Wyn Jones, whose page now shows Wyn's three answers. Ann removes both boats. Later she enters Wyn Jones's 10 t in the Minch again and records a yes, and Lin joins with 7 t.
   - Right: Wyn Jones stays on the list with that history, since NOTES.md keeps an owner if "an answer was ever recorded for them". The Minch is then blocked, naming Lin. That's what happens without the merge.
   - Seen: Wyn Jones left the list, and their page gave 404. Entered again, they had no earlier answers or notes, and Spring still said that Wyn no longer agrees. The Minch was unblocked, and went out as `Minch,4,37.0`. Taking Spring from that gives Lin's 7 t. A test in src/past.tests expects such an owner to leave the list.
2. **A stale hand-over overwrites another lead's, if two liaisons share a name.**
   - Input: two liaisons are called Ann. A lead ticks the first Ann's boat and opens the hand-over. Another lead hands that boat to the second Ann. The first lead then hands it to Bo.
   - Right: it's refused, as it is when the names differ. NOTES.md allows namesakes, and says that nobody overwrites a change to a boat that they haven't seen.
   - Seen: it was accepted without a word, and the second Ann lost the boat.
3. **Areas that differ only by a Roman numeral character count as one.**
   - Input: add the areas "Ⅳa" and "Ⅵa", written with U+2163 and U+2165, as they might be pasted from a document. Add "Ⅶ" (U+2166).
   - Right: there are three new areas. NOTES.md ignores only case, spaces and punctuation in a name.
   - Seen: "Ⅳa is already on the list." Typing "Ⅵa" in the boat form offers Ⅳa first, and no new area. "Ⅶ" gets "Enter a name of up to 80 characters."

### For the owner to decide
I saw each of these. README.md or NOTES.md allows most of them, but they could hurt someone.
- **Four releases can give one owner's catch.** The Minch went out as 30 t, then 45 t with three more owners, then 48 t with three others in their place, and then 70 t with all six and Lin. None was blocked, and 70 − 48 − 45 + 30 is Lin's 7 t.
- **So can two, if a boat changes owner.** With Wyn's 10 t under a new owner, Lin's 7 t went out as `Minch,4,37.0` after `Minch,3,30.0`. The last ticket chose to keep this.
- **A liaison alone can get one real owner's catch published, or work it out.** Beside one real 437.3 t, Bo's three invented owners made the line unblocked, with nothing in the draft to warn the lead. The area passed with his largest boat at 437.5 t and failed at 437.6 t, which gives the real figure.
- **Activity, the only check on that, goes by people's current names.** When the lead renamed themselves "Bo", their earlier entries all read as Bo's, just like the liaison's.
- **A repeat can overstate its owners.** After two of four were merged, it went out as `Minch,4,35.0,Spring`, though the app knew that they were three.
- **Any liaison can hold up a repeat** until a lead deals with their waiting boat, even one of an owner who isn't in its figures. This is NOTES.md's open question.
- **The CSV changes some harmless names, and doesn't protect others.** The title "2026/27" and the area "27-4" are written as `'2026/27` and `'27-4`, though neither is a formula. The areas "27.1" and "27.10" are written bare, so a spreadsheet would read them as one number. An area called "A + B" and the line of A and B get the same name.
- **Enter can pick the wrong area in the boat form.** With "Little Minch" listed, typing "Minch" and pressing Enter adds Little Minch. The form does show which it added.
