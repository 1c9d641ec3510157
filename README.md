# Decaying Source Inventory

`sources` keeps a laboratory's ledger of sealed sources. It records receipts, splits and disposals in a journal, and reports the activity of one source or of the whole inventory on any date, with daughters by the Bateman equations. A wrong entry can be corrected or voided, and stays on the record.

## Use
`stet build -o tmp/sources` builds it. With that on your PATH:

    sources receive S1 Sr-90 37MBq --reference 2020-01-01 --on 2020-02-01
    sources split S1 S1a=1 S1b=3 --on 2024-05-01
    sources dispose S1a --on 2026-03-15
    sources history
    sources activity --on 2027-01-07 --unit MBq
    sources sensitivity S1b --on 2027-01-07 --unit MBq

The last prints this. A sensitivity is the percentage by which the activity changes for each percent added to that half-life (∂ ln A / ∂ ln T).

    On 2027-01-07: S1b is held
    source  nuclide  activity (MBq)  half-life     sensitivity (% per %)
    S1b     Sr-90    23.43644        Sr-90=28.79y  +0.168944
    S1b     Y-90     23.44239        Sr-90=28.79y  +0.168690
    S1b     Y-90     23.44239        Y-90=64.05h   +0.000254
    S1b     total    46.87883        Sr-90=28.79y  +0.168817
    S1b     total    46.87883        Y-90=64.05h   +0.000127

- **Splits** go by whole-number weights, so S1a above gets a quarter. Or give the activities themselves, written as on a receipt, with exactly one part as the `rest`, which takes what the others leave:

      sources split S1 S1a=10MBq S1b=rest S1c=100uCi --on 2024-05-01

  Each is the activity of the chain's parent on the day of the split, and the daughters go with it, in the proportions that they have in the source. The split is refused unless they come to less than the source has. If you correct an earlier entry, these parts keep their activities, and the `rest` changes. In either form, `sensitivity` gives a part the percentages that its source would have had. It doesn't allow for a half-life's effect on the split itself, that is, on how much of the source a stated activity takes.
- **Chains.** `sources chains` lists the built-in ones. Their figures haven't been checked against a nuclear data table, so compare them with yours before you rely on them. To use other figures or nuclides, write the chain out. Half-lives are in us, ms, s, min, h, d or y, and `@` gives the share of the previous member's decays that lead to a daughter:

      sources receive G1 Mo-99=65.94h,Tc-99m=6.007h@87.6% 2Ci --reference 2027-01-08 --on 2027-01-05

- **Ids.** A new source's id can't have an invisible character (one of Unicode's default-ignorable ones), as pasted text may. The message gives its code point, such as U+200B. A source that already has such an id can still be used. Visible letters that only look alike, such as a Latin A and a Greek one, make different ids.
- **Dates.** If an entry or a correction has a date or a reference date that's more than 90 days after today (UTC), it's recorded as usual, with a warning on standard error. Other wrong dates pass in silence, such as one in the past or a month ahead, so read the line that's confirmed.
- **Correcting.** Give the whole command as it should have been, with `--correct REASON`. It replaces that source's receipt, split or disposal in its place, and carries through to the source's parts. Anything but the source's id can change:

      sources receive S1 Sr-90 3.7MBq --reference 2020-01-01 --on 2020-02-01 --correct "misread the certificate"

- **Voiding.** `void receipt ID`, `void split ID` and `void disposal ID` withdraw that entry. Reports count only the *entries in force*: those not voided, as last corrected, in their original order. A correction or a void is refused if any of those would then be refused, and the message gives the first. Put that one right first.

      sources void disposal S1a --reason "it was S7 that went"

- **The record.** `history` lists every line that was confirmed, wrong ones included. `--current` lists only the entries in force. `--numbered` gives each line's number in the full history, which for an entry in force is that of the line that last set it.
- **Looking back.** With `--as-of N`, `activity`, `sensitivity` and `history` answer as they did when the history had N lines.
- **The ledger** is the folder ./ledger, or the one that `--ledger FOLDER` names. The first receipt creates it. To back it up, copy the whole folder while no command is running. Once this version has recorded, corrected or voided a split of either form, earlier versions refuse the ledger. So does one from before corrections and voids, once it has any of those.
- **Exit codes** are 1 if the ledger refuses the command, 2 for a mistake in the command line, such as giving an option's value twice, 3 if the ledger is missing or damaged or the disk fails, and 4 if the command was carried out but its output was lost. After a crash or a 3, repeat the command, which is refused if the entry, correction or void was kept. `history` shows that too, but a disk that has failed a write can show an entry and still lose it.

The code has three layers: src/physics, src/ledger and src/command.

## What's proved
The first six rules count only the entries in force. What the proofs leave out comes after the list.
- **Entries.** An entry is accepted exactly when its new ids are unused, its source is there to split or dispose of, a split's stated activities come to less than its source has, and a receipt's parent comes to at most 1e40 Bq on arrival. A refused entry changes no source.
- **Receipts and disposals.** A receipt adds one source, which holds all of its material from its date. A disposal marks one source as disposed of on its date. Neither changes any other source.
- **Splits.** The parts get exact fractions of the same material, which add up to the source's. With weights, the fractions are in proportion to them. A part with a stated activity gets the fraction that has that much of the parent on the split's date. The parts take the source's place on the split's date, with no gap or overlap, and no other source changes.
- **Zeros.** Once a source is disposed of, no later entry undoes that (only a void does), and every split of it is refused. Each of a source's nuclides measures zero after its disposal, from its split on, and before it was held.
- **The past.** An entry changes no source's activities or sensitivities on any date before its own, and the sources that it adds measure zero then.
- **Activities.** A chain's parent, and so a one-member chain, is computed as exactly A₀ × exp(−ln 2 × t / T), in floating point. A held source's total is the sum of its fraction of each member's activity. If its chain names no nuclide twice, it has that fraction under each one's name. The daughters' activities are only tested, including the date from which they grow in.
- **The entries in force.** The ledger is exactly what a new one would be, given only the entries in force.
- **Corrections and voids.** One is accepted exactly when its source has such an entry in force, every entry in force is then still accepted, and a correction changes the entry's line. A correction takes that entry's place, a void removes it and leaves the source none of that kind, and no other entry changes. A refused one changes nothing in the history.
- **A correction and the past.** Before both its old and its new date, the same sources are held as without it, with the same activities and sensitivities.
- **Nothing is erased.** An accepted command adds one line to the end of the history, and changes no other. Looking back to line N gives exactly the lines, the entries in force and the ledger that there were then.
- **Recording.** An entry, a correction or a void is written only if it was accepted, and confirmed only after the log has reported it synced. A command writes at most one record, and a report writes none. The program's own code never removes a file. It saves over one only when there's no whole journal.end, the change was accepted, and it has first made two copies. That this mends a cut, and that the copies are of the journal's files and go into a new folder, is only tested.
- **Replay.** A line that this version saves reads back as the same line. So a session's records, read in order, give exactly that session's history, and the history alone decides the ledger.

The proofs rely on Stet's libraries, and say nothing of a run that stops on an internal error (a panic). These steps around the proved rules are only tested:
- Turning what you typed into the right entry, or into a report on the right source, date and `--as-of` line.
- Giving each command the whole of the journal's history, to report on or to check a new entry against.
- Rounding activities to 15 digits, which a split by activity does before it compares and divides them.
- Adding up the inventory, and printing the answers.

## What's only tested
- The daughters' activities and the sensitivities. For chains of up to 20 members, with equal, close and distant half-lives, the printed digits are compared with 400-digit arithmetic. So are those of sources that arrived before or after their reference date.
- That a report shows a part's stated activity, and its source's sensitivities. On generated splits, the activity is right to two parts in 10¹⁴. That rounding neither leaves a `rest` nor takes one away, on a reference date or on the day that the source was given its activity. On other days, a source's activity is only good to about 15 digits, so rounding decides a closer call than that.
- Turning a part's exact fraction into a float, and adding up the inventory, which round. In the tests, splits change totals by less than one part in 10¹². The whole program's activity reports and history are compared with a plain model's, on generated entries, corrections and voids.
- That the printed reports are a new ledger's, that `--as-of` prints every earlier answer again, and that a refusal gives the right entry's line. These use generated commands too.
- That each command takes under a second with 5,000 entries and 1,000 corrections, on the built-in chains. A report's time grows with its rows: the whole inventory's `sensitivity` took half a second for 5,000 radium sources, so more parts or longer chains can take it over a second.
- That each run is given all of the log's records, in order, and that confirmed entries, corrections and voids survive kills, power cuts, disk faults and simultaneous commands. So does what a report has shown, unless the disk had failed a write. That the checks below notice damage and partial restores. That a cut journal gives exactly its whole lines and takes new ones, with cuts at every byte, after crashes, and with faults as it's mended. That the warning about lost entries lasts until the history has a new line. A ledger that the first version wrote still gives the same reports, and can be corrected. One with an earlier version's corrections and voids reads as it did.
- Which dates get the warning about the future. The compiler checks that no other code reads today's date.
- Every unit of activity and of time, against its definition. That includes turning a half-life into the days of T above.
- Reading the command line, which refuses a repeated option, a new id with an invisible character, a chain that names a nuclide twice and a split that mixes its two forms, and wording the lines and the reports.
- The built-in chains, though not against a data table. A test fails if any figure changes, and each parent's half-life agrees within 5% with its specific activity, which is also from memory.

## What's checked on each run
Each run checks the journal's checksums, that each correction or void had an entry to act on, and that the entries now in force keep the ledger's rules, and refuses a damaged journal. It also refuses a journal that was emptied, or has lost entries from its end, but only as far as the file journal.end can show that, which notes the length after each write:
- If journal.end is missing or damaged, the command warns on standard error, and goes on with the entries before any cut or damage at the journal's end. Compare `history` with your records before you record anything, since the first entry, correction or void that's accepted ends the warnings by writing a new note. A refused one doesn't.
- An entry is noted before it's confirmed, and the command warns if the disk fails to save the note. The loss of an entry that was never noted isn't noticed. Nor is any loss if journal.end was replaced by an older copy too, as when the whole folder is, or if the journal was replaced by another ledger's that has at least as many entries.
- A journal that was cut short is refused as "cut short" or as "damaged". If there's no backup, remove journal.end to go on with every line that's whole before the cut. If the journal's files need mending, the first change that's accepted does that, after copying them into the folder cut-1 (or cut-2, and so on) inside the ledger. Damage that has whole lines after it isn't a cut, and needs a backup.
