# Reviews
Each describes the app as it was then. The five bugs have since been fixed, as have the points about "Total to pay" and a repair that's shut out, and the open question has been answered.

## January 8, 2027, at f4c0edc
Tried on the built server: a visitor and an artist on an owner's routes, a repeated request, eight callers handing in, accepting or taking back the same set at once, and a restart after a kill. Six people also repaired, accepted, corrected and took back at random, before and after a close, and the 2,561 lines that this made matched a separate calculation to the yen. With 30,000 sets, searches, statements and the payroll each took under 0.2 s. Tried on the page: odd prices, names, numbers, searches and addresses, the longest text on a phone, screens that were out of date or left open overnight, and a payroll of 70 people.

No share was wrong, no saved work was lost, and no secret got out. Each case below starts from a new salon at 40% and 7 days, on January 8, 2027.

### Bugs, worst first
1. **A deduction that's written with the app's own minus sign is paid as a bonus.**
   - Input: in Chromium, the owner opens Aoi's earnings and chooses Adjust pay. They type or paste `−500` as the amount, with the minus sign that statements use (U+2212), give a reason, and press Add it. Or they paste `−¥1,200`, as a statement writes it.
   - Right answer: ¥500 or ¥1,200 comes off her pay, or the amount is refused. The dialog says, "To take an amount off, begin it with a minus sign."
   - What it did: the sign vanished from the field with no message, and Aoi was given +¥500 or +¥1,200. An adjustment can't be removed. `-500`, `－５００` and `ー500` all come off as they should.
2. **A statement can leave out lines, with no sign that there are more.**
   - Input: Aoi has 26 accepted ¥10,000 sets in January, and 12 in December. On her January statement, choose 10 under Rows per page, press Next page, and then Previous month.
   - Right answer: all 12 of December's lines, or a way to reach them. Each artist is to see what they've gained and lost, and the lines should come to the total above them.
   - What it did: under "Total ¥48,000" and "From 12 sets", it listed two lines of ¥4,000, with no count of rows and no buttons for pages. Without Next page, it listed ten. Her own Earnings did the same, listing 10 of a month's 20 lines. A reload brings them back.
3. **An unseen character gets a ticket paid twice, or gives an artist a colleague's name.** It would have to be done on purpose.
   - Input: Aoi, whose name is `aoi`, hands in ticket `142`, and then `142` followed by U+2800, which is drawn as a blank. Rin changes her name to `aoi` followed by U+2800, and Mio changes hers to U+202E followed by `ioa`. Each of those two hands in a set, and the owner accepts everything.
   - Right answer: the second ticket and both names are refused, or are shown so that they can be told apart. NOTES.md says that no ticket is paid twice, and that spaces and unseen characters don't make a name different.
   - What it did: Review showed two tickets that read 142, and Aoi was paid ¥4,000 on each. The payroll had three rows that read "aoi". A name that's only U+2800 was taken too.

### For the owner to decide
All of these were seen. README.md or NOTES.md allows most of them, but each could cost someone pay or mislead you.
- **Correcting a set's day can shut out a colleague's repair.** Mio repairs Aoi's waiting set of January 2 on January 3, and Aoi corrects it to January 4. Once the set is accepted, Review offers Accept on the repair and then refuses it, so Aoi keeps the ¥400. Should you be warned before you accept such a set?
- **Pay can come off with no reason that its artist can read.** When Aoi's set is taken back, Mio's line of −¥800 gives her none. This is the open question in NOTES.md.
- **A closed month can show one artist's pay under another's name.** After December was closed, Aoi became "Aoi K" and Mio became "aoi". December's download then gave "aoi" Mio's ¥2,000, where it had given ¥4,000. A name with a Cyrillic а also passes for "aoi".
- **What a leaver owes is dropped.** After Aoi left, a repair put her January at −¥400 and paid Mio ¥400. February carries nothing forward, so the salon pays it unless you collect it.
- **A taken-back set can come back at another rate, unmarked.** Once the rate has gone to 50%, correcting it keeps 40%, although Salon says that returning a waiting set changes its rate. But if Aoi withdraws it and hands in the same ticket, it pays ¥5,000 in place of ¥4,000, and Review doesn't say "Accepted before".
- **`142`, `No.142` and `142.` are three tickets,** and each is paid.
- **A repair can be backdated into the guarantee.** One that was dated December 12 and handed in on January 8 was paid. Review's "Handed in … days later" is the only sign.
- **A repairer can work out a colleague's commission,** since ¥800 for two fingers means ¥4,000.

### Smaller things
- If two waiting repairs are on one finger, accepting the first makes the first press of Accept on the second fail with "this has changed since you opened it".
- If a finger is ticked and unticked, and the ticket is left open overnight, Done on stays at yesterday. On a form that wasn't touched, it moves on.
- On a phone, a ticket's page scrolls sideways if its customer, design or reason is one very long word.

## January 8, 2027, second review, at 2d50f1b
This looked where the first didn't, on the built server and in Chromium. The first review's bugs haven't been fixed yet, and aren't repeated here.
- **Saved data:** upgrading from three earlier releases and then taking back their entries, each of the store's files cut short, damaged or missing, two servers on one folder, and a kill with 20,000 sets and 4,000 repairs, which restarted in 0.4 s.
- **Accounts:** a shared tablet, two owners demoting each other at once, a password changed or an account disabled while in use, and a mail relay that was down or refused an address.
- **The page:** Japanese input, double taps, Back and reloads in mid-entry, a slow or lost connection, other time zones, plain HTTP on a local network, names that look like formulas in the download, and "Accept all" while a set changed or 1,800 were waiting.
- **Not tried:** backups and `stet deploy docker`, whose tools aren't on the machine that was used.

No share was wrong, no secret got out, and damaged data either lost nothing or stopped the server with a clear message. Both bugs are in Adjust pay. Each case starts from a new salon at 40% and 7 days, on January 9, 2027 in Tokyo.

### Bugs, worst first
1. **An adjustment of 1万 pays ¥1.** This is the same field as the first review's bug 1, but mending only the minus sign would leave it.
   - Input: in Chromium, the owner chooses Adjust pay on an artist's earnings. With Japanese input, they type 1まん and convert it to `1万`, give a reason, and press Add it. Or they enter `3千`, or `▲500`, which is how Japanese accounts write −500.
   - Right answer: ¥10,000, ¥3,000 and −¥500, or the amount is refused, as `1万2000` is. No other amount should be saved.
   - What it did: the field dropped the character with no message, and the artist was given +¥1, +¥3 and +¥500. A `‐` (U+2010) or `–` (U+2013) before 500 was dropped too. An adjustment can't be removed.
2. **After Back, an adjustment that was typed for one month is saved in another.**
   - Input: the owner opens Aoi's earnings from Salon, presses Previous month to reach December, and chooses Adjust pay. They type 5000 and "December bonus", press the browser's Back, and then press Add it.
   - Right answer: the ¥5,000 goes into December, or the dialog closes, as "Close December for good?" does after Back.
   - What it did: the dialog stayed open with what was typed, and put the ¥5,000 into January, so December's payroll lacked it. The dialog names no month, and the only sign was the dimmed page behind it. Forward put a January adjustment into December in the same way.

### For the owner to decide
All of these were seen. NOTES.md allows most of them, but each could cost someone pay or mislead you.
- **"Total to pay" can be less than you have to pay one artist.** Aoi's ¥88,000 set was paid in a closed December, and then taken back and corrected to ¥8,800. With one more ¥10,000 set, her January was −¥27,680. Mio's was ¥40,000, and the payroll said "Total to pay ¥12,320". Aoi's February starts at ¥0, although she hasn't left. Should a debt be shown apart, or carried forward?
- **A repair that's taken back can stay on an open month's payroll.** Yui's repair of December 30 and Rin's of January 2, on the same finger of Kei's set, were accepted and then taken back in that order. December was open, and still paid Yui ¥400 of Kei's, with the opposite in January. Yui has no "Taken back" line, so her statement gives no reason.
- **Correcting a customer's name can change the pay.** Aoi's ¥10,000 set of December 28 was waiting at ¥4,000 when the rate went to 30%. She corrected the name, and it became ¥3,000. The dialog doesn't mention the rate.
- **A set that's handed in late gets today's guarantee.** After the guarantee went to 3 days, Aoi handed in a set of January 2, when it had been 7. Mio's repair of January 7 was refused.
- **A returned repair blocks a colleague's ticket number.** Aoi typed 124 for 142, and Mio entered a repair on it, which you returned. Until Mio withdraws that, Aoi can't correct the number, and the real 124 can't be handed in. You can't withdraw it while Mio's account is enabled.
- **On one day, whoever hands in last gets the finger.** If Mio redoes it in the morning and Rin in the afternoon, but Mio hands hers in after Rin, Mio has the ¥400 and Rin has nothing.

### Smaller things
- A half-typed set follows the day sheet to another day. After following "Work from Dec 28 has been returned to you", Hand in saved today's set under December 28.
- Searching for さとう doesn't find サトウ, nor 高橋 髙橋, nor 山崎 山﨑.
- If the mail relay refuses an invitation's address, only the server's log says so.
