# Reviews

## 2027-01-07, after splits by activity (51db88d)
**No bug found.**

### What was tried
- **Answers.** 24,000 random receipts, splits of both forms, disposals, corrections and voids on the built-in chains, against a separate model in 120-digit arithmetic. Every acceptance, refusal, activity and sensitivity agreed, and `--as-of` gave each earlier report again.
- **Edges.** Malformed and mixed parts, ids such as `rest`, `10MBq` and `x=1`, activities that use a source up exactly, 1e-40 Bq out of 1e40 Bq, the years 0000 and 9999, and extreme half-lives.
- **The version before the ticket.** Its splits by weight give the same lines and reports, and its ledger opens. It refuses a ledger with a new split, as README.md says.
- **Storage.** 377 killed writers, 30 splits of one source at once, a journal cut or changed at every byte, one appended to itself, a missing file, links, a ledger inside another, the folder replaced while a writer waited, closed or full output, and reports piped into commands. Nothing that was confirmed went missing unnoticed, except as in 2 below.
- **Size.** With 5,000 splits in a line and 1,000 corrections, the slowest command took 0.6 s. A split into 90,000 stated parts took 0.2 s. Memory grows with a line of large weights: a correction took 490 MB with 11-digit weights, and 14 MB with activities.

### For the owner to decide
Each of these follows from TICKET.md, README.md or NOTES.md, but could hurt a user.

1. **A `rest` can be far more sensitive to a half-life than its report says.** Receive 1GBq of Co-60 on 2020-01-01, and split it `a=200MBq b=rest` on 2030-01-01. `sensitivity` gives both parts +1.315 on that day. Correct the receipt to a half-life 1% longer, and `a` doesn't change, while `b` rises 5.1%. The ticket allows this, but the report that an inspector sees doesn't mention it.
2. **Some mistakes with backups lose entries unnoticed.**
   - Copy an older journal.0 and journal.end over the ledger, and a source that was disposed of since is held again, with no warning.
   - Copy in journal.0 alone, from another ledger or from a copy that was used separately. If it has at least as many lines, its entries replace the ledger's, with no warning. README.md didn't name this case.
   - With journal.end missing and the journal cut from five entries to three, commands warn only until the next entry is recorded.
3. **A mistyped year is accepted without a warning.** `receive Y Ir-192 1GBq --reference 2030-01-01 --on 2020-01-01` puts 7.8e23 Bq in the inventory. `dispose D --on 2206-01-01` is confirmed, and D goes on counting.
4. **Ids that look alike are different sources.** `S1` can be received again with a zero-width space or a soft hyphen after it, as pasted text may have, and the two can't be told apart in a report.
5. **A `rest` may be next to nothing.** With 33336008.4 Bq in a source, `a=33.336MBq b=rest` leaves `b` on the ledger with 8.4 Bq, and the confirmation doesn't say so. For a third of 1Bq, a refusal says that the parts have to come to less than 0.333333333333333Bq, but a part of just that much is accepted, and leaves 3e-16 Bq.
6. **A stated activity that's halfway between two printed figures may show as either.** `a=12345675Bq` showed as 1.234567e+07 when split off on 8 of 15 days, and as 1.234568e+07 on the others. A receipt of that much shows 1.234568e+07.
7. **The built-in half-lives still haven't been checked against a data table.** This review had none to hand either.

### What's called proved
In a scratch copy, all the claims were still proved after these slips: using only the journal's first line for reports and for checking new entries, taking a receipt's reference date as its arrival, looking back to the wrong line, growing daughters from the wrong date, and counting stated activities to two digits. README.md already called the last one only tested, and now says so of the others.

## 2027-01-07, a second look at the same code (a1a572f)
**One bug found.** It needs an interrupted command and, later, a journal that's cut short with no backup. I found no wrong activity, and no confirmed entry that was lost without a warning.

### The bug: after any crash, a journal that's cut short may have no way back
README.md says: "If there's no backup of a journal that was cut short, remove journal.end to go on with the entries that are left." That fails if a command was ever interrupted as it wrote, and the cut reaches the entries from before that.

**Input.** `strace` only times the Ctrl-C. Without it, 25 of 200 interrupts sent in a `dispose`'s first 6 ms left the entries in journal.1, as this one does.

    for i in $(seq 100); do sources receive S$i Co-60 1GBq --reference 2020-01-01 --on 2020-01-01; done
    strace -f -o /dev/null -e inject=fdatasync:signal=INT:when=1 sources dispose S1 --on 2021-01-01
    sources dispose S1 --on 2021-01-01   # repeated, as README.md says; history then has all 101 lines
    truncate -s 8192 ledger/journal.1    # the entries are now in this file, of 8,579 bytes
    rm ledger/journal.end
    sources history
    sources dispose S2 --on 2021-01-01

**The right answer.** A warning, the 90-odd receipts that are still whole, and then the disposal. That's what README.md promises, here and where it says that without journal.end a command "goes on with the entries before any cut". Without the second and third lines, the same cut to journal.0 does give 93 receipts and the disposal.

**What it did.** Both commands said "the journal is damaged" and exited with 3, so a cut of 387 bytes put all 101 entries out of reach. On a smaller ledger with six entries from before the interruption, every cut that reached one of them did the same, and every later cut could be got past.

### What was tried
- **Real disk faults.** 6,525 runs of `receive` and `history`, with an error or a signal at each file call in turn: I/O errors, a full disk, no access, Ctrl-C and kills. They began from no ledger, a sound one, and three that had crashed before. Each entry was whole or absent, was kept if confirmed, and was safe to repeat.
- **Ledgers that had crashed.** Cut or changed at every byte, with and without journal.end, and with a file missing.
- **A slow or odd system.** A sync that took 40 s while a writer and a reader waited, a read-only disk, no locks, a limit on file size, and all three standard streams closed.
- **Chains that are written out.** 1,500 random inventories, with up to 20 members, branching, equal, close and extreme half-lives, nuclides shared between chains, and every unit. All 167,430 rows of `sensitivity` agreed with a separate model in 1,500-digit arithmetic.
- **The command line.** Reasons and ids that look like options or are in other scripts, odd numbers and dates, repeated options, and odd folder names.

### For the owner to decide
These are in addition to the seven above.

1. **Old material is reported too low if its certificate is recent.** Daughters start at zero on the reference date, as NOTES.md says, and a receipt can't say that they've already grown in. 37MBq of Sr-90 totals 37 MBq on that date, where a sealed source has about 74. 37MBq of Ra-226 that was certified a year ago shows 1.1 MBq of Pb-210, where a 70-year-old source has about 33. Neither the reports nor README.md mention it.
2. **Long chains make `sensitivity` slow.** NOTES.md promises under a second for 5,000 entries, and only README.md limits that to the built-in chains. For an inventory of one source in 5,000 parts, it took up to 2.6 s with the Th-232 series, and 6 s with the U-238 series. With 20 members whose half-lives run from 10 to 11.9 days, it took 197 s. I don't count that as a bug, since no real chain is like it.
3. **A copy that has only journal.0 can be written to, but not read.** An interrupted `cp` can leave one. `history` exits with 3, so it can't be compared with your records first, as README.md advises. `dispose` warns and goes ahead, even if the journal is cut short too, and that ends the warnings.
4. **An option that's given twice takes its last value, with no warning.** `receive B Co-60 1GBq --reference 2020-01-01 --on 2020-01-01 --on 2021-01-01` records 2021. With two `--ledger`s, the entry goes into the second, and the confirmation doesn't name it.
