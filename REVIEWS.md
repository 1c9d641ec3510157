# Reviews

## 2027-01-07, after splits by activity (51db88d)
**No bug found.**

### What was tried
- **Answers.** 24,000 random receipts, splits of both forms, disposals, corrections and voids on the built-in chains, against a separate model in 120-digit arithmetic. Every acceptance, refusal, activity and sensitivity agreed, and `--as-of` gave each earlier report again.
- **Edges.** Malformed and mixed parts, ids such as `rest`, `10MBq` and `x=1`, activities that use a source up exactly, 1e-40 Bq out of 1e40 Bq, the years 0000 and 9999, and extreme half-lives.
- **The version before the ticket.** Its splits by weight give the same lines and reports, and its ledger opens. It refuses a ledger with a new split, as README.md says.
- **Storage.** 377 killed writers, 30 splits of one source at once, a journal cut or changed at every byte, one appended to itself, a missing file, links, a ledger inside another, the folder replaced while a writer waited, closed or full output, and reports piped into commands. Nothing that was confirmed went missing unnoticed, except as in 2 below.
- **Size.** With 5,000 splits in a line and 1,000 corrections, the slowest command took 0.6 s. A split into 90,000 stated parts took 0.2 s. Memory grows with a line of large weights: a correction took 490 MB with 11-digit weights, and 14 MB with activities.

### For the owner to decide
Each of these follows from TICKET.md, README.md or NOTES.md, but could hurt a user.

1. **A `rest` can be far more sensitive to a half-life than its report says.** Receive 1GBq of Co-60 on 2020-01-01, and split it `a=200MBq b=rest` on 2030-01-01. `sensitivity` gives both parts +1.315 on that day. Correct the receipt to a half-life 1% longer, and `a` doesn't change, while `b` rises 5.1%. The ticket allows this, but the report that an inspector sees doesn't mention it.
2. **Some mistakes with backups lose entries unnoticed.**
   - Copy an older journal.0 and journal.end over the ledger, and a source that was disposed of since is held again, with no warning.
   - Copy in journal.0 alone, from another ledger or from a copy that was used separately. If it has at least as many lines, its entries replace the ledger's, with no warning. README.md didn't name this case.
   - With journal.end missing and the journal cut from five entries to three, commands warn only until the next entry is recorded.
3. **A mistyped year is accepted without a warning.** `receive Y Ir-192 1GBq --reference 2030-01-01 --on 2020-01-01` puts 7.8e23 Bq in the inventory. `dispose D --on 2206-01-01` is confirmed, and D goes on counting.
4. **Ids that look alike are different sources.** `S1` can be received again with a zero-width space or a soft hyphen after it, as pasted text may have, and the two can't be told apart in a report.
5. **A `rest` may be next to nothing.** With 33336008.4 Bq in a source, `a=33.336MBq b=rest` leaves `b` on the ledger with 8.4 Bq, and the confirmation doesn't say so. For a third of 1Bq, a refusal says that the parts have to come to less than 0.333333333333333Bq, but a part of just that much is accepted, and leaves 3e-16 Bq.
6. **A stated activity that's halfway between two printed figures may show as either.** `a=12345675Bq` showed as 1.234567e+07 when split off on 8 of 15 days, and as 1.234568e+07 on the others. A receipt of that much shows 1.234568e+07.
7. **The built-in half-lives still haven't been checked against a data table.** This review had none to hand either.

### What's called proved
In a scratch copy, all the claims were still proved after these slips: using only the journal's first line for reports and for checking new entries, taking a receipt's reference date as its arrival, looking back to the wrong line, growing daughters from the wrong date, and counting stated activities to two digits. README.md already called the last one only tested, and now says so of the others.
