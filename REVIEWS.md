# Reviews

## January 8, 2027, at f4c0edc
Tried on the built server: a visitor and an artist on an owner's routes, a repeated request, eight callers handing in, accepting or taking back the same set at once, and a restart after a kill. Six people also repaired, accepted, corrected and took back at random, before and after a close, and the 2,561 lines that this made matched a separate calculation to the yen. With 30,000 sets, searches, statements and the payroll each took under 0.2 s. Tried on the page: odd prices, names, numbers, searches and addresses, the longest text on a phone, screens that were out of date or left open overnight, and a payroll of 70 people.

No share was wrong, no saved work was lost, and no secret got out. Each case below starts from a new salon at 40% and 7 days, on January 8, 2027.

### Bugs, worst first
1. **A deduction that's written with the app's own minus sign is paid as a bonus.**
   - Input: in Chromium, the owner opens Aoi's earnings and chooses Adjust pay. They type or paste `−500` as the amount, with the minus sign that statements use (U+2212), give a reason, and press Add it. Or they paste `−¥1,200`, as a statement writes it.
   - Right answer: ¥500 or ¥1,200 comes off her pay, or the amount is refused. The dialog says, "To take an amount off, begin it with a minus sign."
   - What it did: the sign vanished from the field with no message, and Aoi was given +¥500 or +¥1,200. An adjustment can't be removed. `-500`, `－５００` and `ー500` all come off as they should.
2. **A statement can leave out lines, with no sign that there are more.**
   - Input: Aoi has 26 accepted ¥10,000 sets in January, and 12 in December. On her January statement, choose 10 under Rows per page, press Next page, and then Previous month.
   - Right answer: all 12 of December's lines, or a way to reach them. Each artist is to see what they've gained and lost, and the lines should come to the total above them.
   - What it did: under "Total ¥48,000" and "From 12 sets", it listed two lines of ¥4,000, with no count of rows and no buttons for pages. Without Next page, it listed ten. Her own Earnings did the same, listing 10 of a month's 20 lines. A reload brings them back.
3. **An unseen character gets a ticket paid twice, or gives an artist a colleague's name.** It would have to be done on purpose.
   - Input: Aoi, whose name is `aoi`, hands in ticket `142`, and then `142` followed by U+2800, which is drawn as a blank. Rin changes her name to `aoi` followed by U+2800, and Mio changes hers to U+202E followed by `ioa`. Each of those two hands in a set, and the owner accepts everything.
   - Right answer: the second ticket and both names are refused, or are shown so that they can be told apart. NOTES.md says that no ticket is paid twice, and that spaces and unseen characters don't make a name different.
   - What it did: Review showed two tickets that read 142, and Aoi was paid ¥4,000 on each. The payroll had three rows that read "aoi". A name that's only U+2800 was taken too.

### For the owner to decide
All of these were seen. README.md or NOTES.md allows most of them, but each could cost someone pay or mislead you.
- **Correcting a set's day can shut out a colleague's repair.** Mio repairs Aoi's waiting set of January 2 on January 3, and Aoi corrects it to January 4. Once the set is accepted, Review offers Accept on the repair and then refuses it, so Aoi keeps the ¥400. Should you be warned before you accept such a set?
- **Pay can come off with no reason that its artist can read.** When Aoi's set is taken back, Mio's line of −¥800 gives her none. This is the open question in NOTES.md.
- **A closed month can show one artist's pay under another's name.** After December was closed, Aoi became "Aoi K" and Mio became "aoi". December's download then gave "aoi" Mio's ¥2,000, where it had given ¥4,000. A name with a Cyrillic а also passes for "aoi".
- **What a leaver owes is dropped.** After Aoi left, a repair put her January at −¥400 and paid Mio ¥400. February carries nothing forward, so the salon pays it unless you collect it.
- **A taken-back set can come back at another rate, unmarked.** Once the rate has gone to 50%, correcting it keeps 40%, although Salon says that returning a waiting set changes its rate. But if Aoi withdraws it and hands in the same ticket, it pays ¥5,000 in place of ¥4,000, and Review doesn't say "Accepted before".
- **`142`, `No.142` and `142.` are three tickets,** and each is paid.
- **A repair can be backdated into the guarantee.** One that was dated December 12 and handed in on January 8 was paid. Review's "Handed in … days later" is the only sign.
- **A repairer can work out a colleague's commission,** since ¥800 for two fingers means ¥4,000.

### Smaller things
- If two waiting repairs are on one finger, accepting the first makes the first press of Accept on the second fail with "this has changed since you opened it".
- If a finger is ticked and unticked, and the ticket is left open overnight, Done on stays at yesterday. On a form that wasn't touched, it moves on.
- On a phone, a ticket's page scrolls sideways if its customer, design or reason is one very long word.
