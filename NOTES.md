# Notes

## Open questions
None.

## Rules that always hold
Money
- The shares of a set add up to its original commission, in whole yen, however often a finger is redone.
- However often entries are taken back, each artist's lines on a ticket add up, over all months, to the shares of the fingers that they last worked on, counting only what's accepted now. While the set isn't accepted, everyone's lines on it come to ¥0.
- A ticket's money moves only when an owner accepts or takes back an entry.
- A repair never extends the guarantee, and none is accepted for a day outside it. Review never offers Accept on one that's outside it.
- No ticket is paid twice, and a repair stays on the ticket that it was entered on.
- Accepting, returning or taking back an entry changes nothing that was handed in.
- An accepted entry can't be corrected or withdrawn until it has been taken back.
- An adjustment is saved with exactly the amount that was entered, for the artist and month that it was entered for, or not at all.
- Every line of a statement can be reached, and its lines add up to its total.
- No line of anyone's earnings ever changes. It keeps its ticket number and customer, even once its entry is corrected or withdrawn.
- The reason on a "Taken back" line is exactly what was typed for the taking back that added it, whatever happens to the entry afterwards.
- Once the owner has closed a month, its figures never change.
- No month that has pay in it is closed except by closing that very month.

People
- Only people whom an owner has invited can sign in. A visitor sees nothing.
- An artist hands in work in their own name only, and never for a day that hasn't come. Only they can correct it.
- Only its artist can withdraw an entry, except that an owner can withdraw a returned one while its artist's account is disabled.
- Only an owner accepts, returns or takes back entries, sets the terms, adjusts pay, closes a month or manages people.
- Every artist can look up any ticket: its customer, design and guarantee, and who worked on each finger.
- An artist sees only their own prices, rate and earnings, and how their own sets are shared out. An owner sees everyone's.
- The amount that a repair moved is shown only to the two artists that it moved between, and the owners. The set's artist sees it until the repair is accepted, and can then work it out from how the set is shared out.
- Why an entry was returned or taken back is shown only to its artist and the owners, on a statement too, since a reason can name a price. So a colleague whose pay changes gets the line without it.

## Other rules
- The owner sets the guarantee and the commission. They start at 7 days and 40%, and an artist can have a rate of their own. Commission is on the price as it's typed, with or without tax.
- Days are Tokyo's. A 7-day guarantee on a set from March 1 covers March 1 to March 8.
- Commission is rounded down to the yen. Each finger gets a tenth, and the yen left over go one each to the fingers from the left little finger on.
- A set keeps the length of guarantee that it was first handed in with. It takes the artist's rate each time that it's handed in, until it has been accepted. From then on it keeps that rate.
- The artist copies a ticket's number from the customer's paper ticket. No number can be used twice, so pads that repeat their numbers need a prefix, as in B-0142.
- Ticket numbers that differ only in case, width, spaces, unseen characters, a #, the kind of dash, a dash next to a letter or leading zeros are the same, so B-0142 is b142. A dash between digits counts, so 1-42 isn't 142. A set that was saved with another's number can't be accepted until one of them is corrected or withdrawn. If both have been paid, they stay paid until one is taken back.
- A character that's drawn as a blank, such as U+2800, counts as a space in numbers and names. So it's no ticket number, person's name or customer's name by itself.
- A search can have up to 200 characters.
- A set can't be handed in for, or corrected to, a day more than 90 days before today. One that keeps its day can be corrected and accepted at any age. A repair's day only has to be within its guarantee.
- A price is from ¥1 to ¥1,000,000.
- A repair can be handed in before its set is accepted, but not accepted. Until then, Review says so in place of Accept, for a leaver's repair too. A set that has a repair can't be withdrawn or given another ticket number.
- Correcting a set's day can leave a repair outside its guarantee. Review then says so in place of that repair's Accept, whether or not the set is accepted, and for a leaver's repair too. Return and Withdraw stay. The set names each such repair that's on Review, by artist and day, and can still be accepted, by "Accept all" too.
- A repair after the guarantee is refused. One that was done in time can still be handed in or accepted late.
- A finger was last worked on by whoever did the work on the latest day. Of two repairs on one day, the one that was first handed in later counts as the later.
- The owner can add an adjustment to an artist's pay, with a reason. It's no part of any ticket, so taking back leaves it alone. Its dialog names the artist and the month, and closes without saving if the page moves to another of either.
- An adjustment is from ¥1 to ¥1,000,000 either way. It's entered as digits of either width, with or without commas between the thousands. It may begin with a plus, or any minus sign or dash, and may have ¥ before its digits or 円 after them. Anything else is refused with a message, and stays in the field. That includes a space, both ¥ and 円, and the wave in 〜500, which means "up to".
- An owner may do nails too, and accepts their own entries.
- There's no limit on what one artist can have waiting, and the owner returns entries one at a time.
- A leaver still loses shares, so a month's pay can be below zero. That isn't carried forward.
- "Total to pay" adds up only the payroll's rows above ¥0. If any are below, their sum is beside it as "Owed to the salon", without a minus, in closed months too. The download has neither.
- Whenever a statement has lines that aren't listed, it says how many there are in all. It keeps its page and its rows per page from month to month.
- While someone's account is disabled, Review lists their returned entries with the reasons. An owner can accept each as it stands, or withdraw it after confirming, under the usual rules. That goes by the account when the owner acts. These entries don't count as waiting, and "Accept all" leaves them out.
- Redoing a finger that you already hold moves no money.
- Whoever may not see what a repair moves is shown how many fingers it takes from each artist, as in "2 fingers from Aoi". For an accepted repair, that's what it took when it was accepted.
- Work counts in the month that it was done. If that's closed, it counts on the first day of the next open month.
- A month can be closed once it has ended. That can't be undone. It's refused while an earlier open month has a row on its payroll, even one of ¥0, and the payroll then links to the earliest such month in place of offering to close. Earlier months with no rows close along with it, whatever is waiting in them. An adjustment that's on no payroll doesn't stop a close.
- Nobody can be invited under, or change to, a name that someone else has. Case, width, spaces and unseen characters don't make a name different. A name with any of Unicode's controls for the direction of text, such as U+202E, is refused. One that was saved before these rules stays until it's changed. An owner whom the settings add is called Owner, or Owner 2 and so on if that's taken.
- People may change their names to any that's free, even one that a colleague was paid under. Closed months then show the new name.
- A repairer's gain shows them the set's commission, and so its artist's rate if they know the price. That's allowed, since hiding it would hide their own earnings.
- An invitation can't be withdrawn once that person's pay has been adjusted. Their account can be disabled.
- Review's headings give the year of a day that isn't in this year. On a phone, a ticket's guarantee is above the hands.

Taking back
- On a ticket's page, an owner can take back its accepted set or any accepted repair, with a reason, at any age and any number of times. It's then a returned entry like any other. A ticket's page shows why its set was returned or taken back, until that's handed in again.
- The owner first sees what each artist will gain or lose in each month, leaving out any that comes to ¥0, and how many repairs will wait again. Confirming is refused if any of that has changed, or if the entry has been taken back since, even if it has been accepted again.
- Each finger that a taken-back repair holds goes to whoever last worked on it among the repairs that are still accepted, or else to the set's artist. That counts on the repair's day, comes off the repairer's Gained, and is credited in the receiver's Lost. A repair that stays accepted goes on showing what it moved when it was accepted.
- Taking back a set cancels each amount on its ticket since it was last accepted, including what taking back a repair moved. Each comes off the day and the column that it went into, and the set comes off the count of sets. Its accepted repairs go back to waiting.
- Whatever would count in a closed month counts on the first open day.
- Taking back only adds lines, which begin "Taken back". So a column can change sign, and the chart then draws it striped, on the other side of its line.
- A "Taken back" line gives its reason whole, in quotation marks under its description. Lines that say "Taken back with the set" have the set's reason. The reason for an ordinary return goes on no line, and lines from before reasons were kept have none.
- Review marks an entry that has been accepted before, and shows the old and new value of whatever has been corrected since it was last accepted.
