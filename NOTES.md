# Notes

## Open questions
- **Does an adjustment that's on no payroll count as pay in its month?** An older release could leave one behind when an invitation was withdrawn. It has no row, so today it doesn't stop a later month from being closed.

## Rules that always hold
Money
- The shares of a set add up to its original commission, in whole yen, however often a finger is redone.
- Each finger's share belongs to the artist who last worked on it, counting only accepted repairs.
- No money moves between artists until the owner accepts the repair, and a set earns nothing until it's accepted.
- A repair never extends the guarantee, and none is accepted for a day outside it.
- No ticket is paid twice, and a repair stays on the ticket that it was entered on.
- Accepting or returning an entry changes nothing that was handed in.
- An accepted entry never changes, and nor does a line of anyone's earnings.
- Once the owner has closed a month, its figures never change.
- No month that has pay in it is closed except by closing that very month.

People
- Only people whom an owner has invited can sign in. A visitor sees nothing.
- An artist hands in work in their own name only, and never for a day that hasn't come. Only they can correct it.
- Only its artist can withdraw an entry, except that an owner can withdraw a returned one while its artist's account is disabled.
- Only an owner accepts or returns entries, sets the terms, adjusts pay, closes a month or manages people.
- Every artist can look up any ticket: its customer, design and guarantee, and who worked on each finger.
- An artist sees only their own prices, rate and earnings, and how their own sets are shared out. An owner sees everyone's.
- The amount that a repair moved is shown only to the two artists that it moved between, and the owners. The set's artist sees it until the repair is accepted, and can then work it out from how the set is shared out.
- Why an entry was returned is shown only to its artist and the owners.

## Other rules
- The owner sets the guarantee and the commission. They start at 7 days and 40%, and an artist can have a rate of their own. Commission is on the price as it's typed, with or without tax.
- Days are Tokyo's. A 7-day guarantee on a set from March 1 covers March 1 to March 8.
- Commission is rounded down to the yen. Each finger gets a tenth, and the yen left over go one each to the fingers from the left little finger on.
- A set keeps the length of guarantee that it was first handed in with. It takes the artist's rate each time that it's handed in.
- The artist copies a ticket's number from the customer's paper ticket. No number can be used twice, so pads that repeat their numbers need a prefix, as in B-0142.
- Ticket numbers that differ only in case, width, spaces, a #, the kind of dash, a dash next to a letter or leading zeros are the same, so B-0142 is b142. A dash between digits counts, so 1-42 isn't 142. A set that was saved with another's number can't be accepted until one of them is corrected or withdrawn. If both have been paid, they stay paid.
- A search can have up to 200 characters.
- A set can't be handed in for, or corrected to, a day more than 90 days before today. One that keeps its day can be corrected and accepted at any age. A repair's day only has to be within its guarantee.
- A price is from ¥1 to ¥1,000,000.
- A repair can be handed in before its set is accepted, but not accepted. A set that has a repair can't be withdrawn or given another ticket number.
- A repair after the guarantee is refused. One that was done in time can still be handed in or accepted late.
- A finger was last worked on by whoever did the work on the latest day. Of two repairs on one day, the one that was first handed in later counts as the later.
- Something that's accepted by mistake stands. The owner adds an adjustment to the artist's pay, with a reason, which leaves the set's shares as they were.
- An owner may do nails too, and accepts their own entries.
- There's no limit on what one artist can have waiting, and the owner returns entries one at a time.
- A leaver still loses shares, so a month's pay can be below zero. That isn't carried forward.
- While someone's account is disabled, Review lists their returned entries with the reasons. An owner can accept each as it stands, or withdraw it after confirming, under the usual rules. That goes by the account when the owner acts. These entries don't count as waiting, and "Accept all" leaves them out.
- Redoing a finger that you already hold moves no money.
- Work counts in the month that it was done. If that's closed, it counts on the first day of the next open month.
- A month can be closed once it has ended. That can't be undone. It's refused while an earlier open month has a row on its payroll, even one of ¥0, and the payroll then links to the earliest such month in place of offering to close. Earlier months with no rows close along with it, whatever is waiting in them.
- Nobody can be invited under, or change to, a name that someone else has. Case, width, spaces and unseen characters don't make a name different. An owner whom the settings add is called Owner, or Owner 2 and so on if that's taken.
- People may change their names to any that's free, even one that a colleague was paid under. Closed months then show the new name.
- A repairer's gain shows them the set's commission, and so its artist's rate if they know the price. That's allowed, since hiding it would hide their own earnings.
- An invitation can't be withdrawn once that person's pay has been adjusted. Their account can be disabled.
