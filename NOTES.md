# Notes

## Open questions about the spec
None.

## Rules that must always hold
The *entries in force* are those that weren't voided, as last corrected, in their original order. The rules about sources, here and below, apply to them alone.

1. Nothing that was confirmed is lost in a crash: an entry, a correction or a void is in the journal, on disk, before it's confirmed or counts in a report.
2. Replaying the journal gives the same inventory as the original session, and every activity and sensitivity report is exactly what a new ledger would give that had only the entries in force.
3. A split divides every nuclide among the parts, with nothing gained or lost on any date. A part that was given an activity has that much of the parent on the day of the split, to the digits that a report shows.
4. A disposed source reports zero on every date after its disposal, and can't be split.
5. A chain with one member follows plain exponential decay, and a longer one follows the Bateman equations, even if its half-lives are equal or far apart.
6. A refused entry, correction or void changes nothing, and ends no warning. An accepted entry changes no activity before its own date, and a correction none before the earlier of its old and new dates.
7. Nothing is erased: the history only grows, and nothing that's recorded later changes an answer `--as-of N`.
8. Ledgers that earlier versions wrote give the same lines and answers as they did then.
9. Recovering a journal that was cut short never changes, reorders or invents a line, and always comes with a warning.
10. Nothing depends on today's date but the warning about a date in the future.

## Other rules
- Dates are whole days, and a year is 365.25 of them. An entry or a correction gets a warning for each different date that's too far ahead, including a reference date.
- A source is held from the date of its receipt, even if it was certified earlier. It still counts on the day of its disposal, but not on the day of its split, when its parts take its place.
- The inventory lists only the sources that are held on the date. Asking for any other by its id gives zeros and the reason.
- A source may arrive before its reference date. Its parent's activity is then worked backward, and its daughters grow in from its arrival.
- Entries may be recorded out of date order, but a split or a disposal can't be dated before its source was held. A source that was split or disposed of takes no further entry, whatever the date.
- A split has two parts or more. A part has no receipt of its own to correct or void.
- A split's stated activities are compared with the source's to the 15 digits that a line shows, which goes for the parent's activity in all that was received too. So the unit doesn't matter, and 0.3Bq and 0.7Bq leave nothing of 1Bq. That's refused, with a message that says how much the source has. To use a source up, make the last part the `rest`.
- An id is one word, and is compared character by character. It's taken while any entry in force uses it, even after a disposal. Otherwise it's unknown, and free.
- An invisible character is one of Unicode's default-ignorable ones, and the refusal gives its code point. A source that already has one in its id can still be used, but a corrected split can't keep such a part.
- A receipt keeps the half-lives that it was recorded with. If receipts give one nuclide different half-lives, the inventory has one total for it, and a sensitivity to each. The same length in another unit isn't a different one.
- A chain is one line of descent, with up to 20 different nuclides. Decays that branch off it aren't followed.
- An activity in Bq, whether certified or on arrival, can't exceed 1e40. A certified one can't be under 1e-40, and a part's stated activity and a half-life's number have the same range.
- Reports have seven significant digits. An activity under 1e-100 Bq is shown as 0, and has no sensitivity.
- A correction takes its entry's place, and can change anything but the source's id. It carries through to the source's parts: one that was given an activity keeps it, and the `rest` takes up the difference, if that leaves it something.
- A correction or a void that's refused because entries would no longer fit gives the line of the first, which may be the corrected one.
- A correction is refused if it would leave the entry's line as it is, whatever its reason. So the same activity in another unit is refused, but the same half-life in another unit is a correction.
- A reason is one line of printable text, with no tab, and isn't blank. It's kept as it was typed, and may begin with a dash.
- An option that takes a value can't be repeated, even with the same value. A flag can.
- `history --numbered` gives each line's number in the full history, which for an entry in force is that of the line that last set it.
- `--as-of N` takes a whole number from 1 up. One that's beyond the history is refused, however large it is.
- A command waits for another that's writing to the same ledger.
- A change is counted in journal.end before it's confirmed. If the disk fails to save that, the change is confirmed with a warning.
- In a journal that was cut short, a line is whole only if the byte that ends it is there. If a crash left lines in both of the journal's files, the newer one decides.
