# Notes

## Open questions
None.

## Rules that always hold
An *entry* is a set or a repair. A *line* is one amount on an artist's monthly statement.

### Money
- The shares of a set add up to its original commission, in whole yen, however often a finger is redone.
- Over all months, each artist's lines on a ticket add up to the shares of the fingers that they last worked on, counting only what's accepted now. While the set isn't accepted, everyone's lines on it come to ¥0.
- A ticket's money moves only when an owner accepts or takes back an entry.
- A repair never extends the guarantee, and is never accepted, or offered for acceptance, for a day outside it.
- No ticket is paid twice, and a repair stays on the ticket that it was entered on.
- Accepting, returning or taking back an entry changes nothing that was handed in. An accepted entry can't be corrected or withdrawn until it has been taken back.
- An adjustment is saved with exactly the amount, the artist and the month that were entered, or not at all.
- Every line of a statement can be reached, and the lines add up to its total.
- No line ever changes. Whatever happens to its entry, it keeps its ticket number, its customer, and the exact reason for the taking back that added it.
- A closed month never reopens, its figures never change, and a month that has pay in it is only closed by closing that very month.

### People
- Only people whom an owner has invited can sign in. A visitor sees nothing.
- An artist hands in work in their own name, and never for a day that hasn't come. Only they can correct or withdraw it, except that an owner can withdraw a returned entry while its artist's account is disabled.
- Only an owner accepts, returns or takes back entries, sets the terms, adjusts pay, closes a month or manages people.
- Every artist can look up any ticket's customer, design and guarantee, and who worked on each finger. They see only their own prices, rate and earnings, and how their own sets are shared out. An owner sees everyone's.
- What a repair moved is shown only to the two artists that it moved between, and the owners. The set's artist sees it until the repair is accepted, and can then work it out from the set's shares.
- Why an entry was returned or taken back is shown only to its artist and the owners, even on a colleague's line, since a reason can name a price.

## Other rules
### Sets and repairs
- A price is from ¥1 to ¥1,000,000, and commission is on the price as it's typed, with or without tax. The yen that don't divide by ten go one each to the fingers from the left little finger on.
- Days are Tokyo's. A 7-day guarantee from March 1 covers March 1 to March 8. A repair for any other day is refused, but one that was done in time can be handed in or accepted at any age, and so can a corrected set that keeps its day.
- A finger was last worked on by whoever redid it on the latest day. Of two repairs on one day, the one that was first handed in later counts. Redoing a finger that you hold moves no money.
- Whoever may not see what a repair moves is told how many fingers it takes, as in "2 fingers from Aoi". An accepted repair goes on showing what it took when it was accepted.
- A ticket's page shows why its set was returned or taken back, until that's handed in again. On a phone, the guarantee is above the hands. A search for a ticket can have up to 200 characters.

### Numbers and names
- No two tickets share a number, and no two people share a name. Case, width, spaces, unseen characters and blanks such as U+2800 make no difference, and by themselves are no number, name or customer. In a number, nor do a #, the kind of dash, a dash next to a letter or leading zeros. So B-0142 is b142, but 1-42 isn't 142, and paper pads that repeat their numbers need a prefix.
- People can take any free name that has no control for the direction of text, such as U+202E, and closed months then show the new name. An owner whom the settings add is called Owner, or Owner 2 and so on.
- Numbers and names that were saved before those rules stay until they're changed. A set that shares its number can't be accepted until one of the two is corrected or withdrawn. If both were paid, they stay paid until one is taken back.

### Review
- An owner may do nails too, and accepts their own entries.
- A repair can be handed in before its set is accepted, and correcting the set's day can leave it outside the guarantee. Review then says why in place of Accept, for a leaver's repair too, and gives the guarantee as the reason if both apply. The set names each repair on Review that's outside its guarantee, by artist and day, and can still be accepted, by "Accept all" too.
- Review lists the returned entries of anyone whose account is disabled, with the reasons. An owner can accept each as it stands, or withdraw it after confirming, if the account is still disabled then. They don't count as waiting, and "Accept all" leaves them out.
- Review marks an entry that has been accepted before, with the old and new value of whatever has been corrected since. Its headings give the year of a day that isn't in this year.

### Taking back
- On a ticket's page, an owner can take back its accepted set or repairs, with a reason, at any age and any number of times. They first see each change to an artist's month that isn't ¥0, and how many repairs will wait again. Confirming is refused if any of that has changed, or if the entry has been taken back since.
- Each finger that a taken-back repair holds goes to whoever last worked on it among the rest. That counts on the repair's day, comes off the repairer's Gained, and is credited in the receiver's Lost.
- Taking back a set cancels each amount on its ticket since it was last accepted, including what taking back a repair moved. Each comes off its own day and column, and the set comes off the count of sets. A column can thus change sign, and the chart then draws it striped, on the other side of its line.
- The lines that this adds begin "Taken back", and give the whole reason in quotation marks under the description. Those that say "Taken back with the set" have the set's reason. An ordinary return's reason is on no line, and lines from before reasons were kept have none.

### Pay and months
- An owner can adjust an artist's pay, with a reason. That's no part of any ticket, so taking back leaves it alone. The dialog names the artist and the month, and closes unsaved if the page moves to another of either. Someone whose pay has been adjusted can be disabled, but their invitation can't be withdrawn.
- An adjustment is from ¥1 to ¥1,000,000 either way, in digits of either width, with or without commas between the thousands. It may begin with a plus, or any minus sign or dash, and may have ¥ before its digits or 円 after them. Anything else is refused and stays in the field, including a space, both ¥ and 円, and the wave in 〜500, which means "up to".
- A month's pay can be below ¥0, as when a leaver loses shares, and that isn't carried forward. The payroll's "Total to pay" adds up the rows above ¥0, and any that are below come to "Owed to the salon", without a minus. The download has neither figure.
- A statement says how many lines it has whenever some aren't listed. It keeps its page and its rows per page from month to month.
- A month can't be closed while an earlier open one has a row on its payroll, even of ¥0, and the payroll then links to the earliest such month. Earlier months with no rows close along with it, whatever is waiting in them, and even if they have an adjustment that's on no payroll. Whatever would count in a closed month counts on the first open day.
