# Notes

## Open questions about the spec
- **Does a source count on the day of its disposal?** The spec says zero on every date *after* it, so it still counts on that day. That errs toward reporting too much.
- **What do the daughters hold on the reference date?** A certificate gives one activity, so it's taken as the parent's, with no daughters yet. A source that was already old when it was certified has more of a slow daughter (Pb-210 under Ra-226) than is reported.
- **How is a wrong entry corrected?** The spec has no way, so there's none: an entry is permanent. Dates aren't compared with today's, so a future one is accepted.
- **Should a journal whose length can't be checked be refused?** Without a whole journal.end, a command warns and goes on. A crash can leave a sound ledger that way, and refusing it would lock the officer out of confirmed entries. The next entry ends the warnings, and can even if it's refused. The alternative is a command with which the officer accepts the journal as it is.
- **Should an older copy of the whole ledger be noticed?** It isn't, since nothing is kept outside its folder. That would take a count of entries kept somewhere else.
- **Are ids that look alike the same id?** They're compared character by character. So one that's pasted with an invisible character, or with ä as two characters, is a new id, and the same source could be received twice. The alternative is to refuse such ids in new entries.
- **Which nuclear data should the built-in chains follow?** Their figures are from memory, and each receipt keeps them for good. They need checking against the laboratory's table before real use.

## Rules that must always hold
1. Nothing that was confirmed is lost in a crash: an entry is in the journal, on disk, before it's confirmed or counts in a report.
2. Replaying the journal gives the same inventory as the original session.
3. A split divides every nuclide among the parts, with nothing gained or lost on any date.
4. A disposed source reports zero on every date after its disposal, and can't be split.
5. A chain with one member follows plain exponential decay, and a longer one follows the Bateman equations, even if its half-lives are equal or far apart.
6. A refused entry changes nothing, and an accepted one changes no activity before its own date.

## Other rules
- Dates are whole days, and a year is 365.25 of them.
- A source holds nothing before the date of its receipt, even if it was certified earlier.
- A source may arrive before its reference date. Its parent's activity is then worked backward, and its daughters grow in from its arrival.
- A split has two parts or more, and uses the source up: from that date it reports zero, and its parts report their shares.
- Entries may be recorded out of date order, but a split or a disposal can't be dated before its source was held. A source that was split or disposed of takes no further entry, whatever the date.
- An id is one word, is case-sensitive, and is never used again, even after a disposal.
- A receipt keeps the half-lives that it was recorded with. If receipts give one nuclide different half-lives, the inventory has one total for it, and a sensitivity to each. The same length in another unit isn't a different one.
- A chain is one line of descent, with up to 20 different nuclides. Decays that branch off it aren't followed.
- An activity in Bq, whether certified or on arrival, can't exceed 1e40. A certified one can't be under 1e-40, and a half-life's number has the same range.
- Reports have seven significant digits. An activity under 1e-100 Bq is shown as 0, and has no sensitivity.
- The inventory lists only the sources that are held on the date. Asking for any other by its id gives zeros and the reason.
- A command waits for another that's writing to the same ledger.
