# Decaying Source Inventory

`sources` keeps a laboratory's ledger of sealed sources. It records receipts, splits and disposals in a journal, and reports the activity of one source or of the whole inventory on any date, with daughters by the Bateman equations.

## Use
`stet build -o tmp/sources` builds it. With that on your PATH:

    sources receive S1 Sr-90 37MBq --reference 2020-01-01 --on 2020-02-01
    sources split S1 S1a=1 S1b=3 --on 2024-05-01
    sources dispose S1a --on 2026-03-15
    sources history
    sources activity --on 2027-01-07 --unit MBq
    sources sensitivity S1b --on 2027-01-07 --unit MBq

The last prints this. A sensitivity is the percentage by which the activity changes for each percent added to that half-life (∂ ln A / ∂ ln T).

    On 2027-01-07: S1b is held
    source  nuclide  activity (MBq)  half-life     sensitivity (% per %)
    S1b     Sr-90    23.43644        Sr-90=28.79y  +0.168944
    S1b     Y-90     23.44239        Sr-90=28.79y  +0.168690
    S1b     Y-90     23.44239        Y-90=64.05h   +0.000254
    S1b     total    46.87883        Sr-90=28.79y  +0.168817
    S1b     total    46.87883        Y-90=64.05h   +0.000127

- **Splits** go by whole-number weights, so S1a above gets a quarter.
- **Chains.** `sources chains` lists the built-in ones. Their figures haven't been checked against a nuclear data table, so compare them with yours before you rely on them. To use other figures or nuclides, write the chain out. Half-lives are in us, ms, s, min, h, d or y, and `@` gives the share of the previous member's decays that lead to a daughter:

      sources receive G1 Mo-99=65.94h,Tc-99m=6.007h@87.6% 2Ci --reference 2027-01-08 --on 2027-01-05

- **The ledger** is the folder ./ledger, or the one that `--ledger FOLDER` names. The first receipt creates it. To back it up, copy the whole folder while no command is running.
- **Exit codes** are 1 if the ledger refuses the command, 2 for a mistake in the command line, 3 if the ledger is missing or damaged or the disk fails, and 4 if the command was carried out but its output was lost. After a crash or a 3, `history` shows whether the entry was kept, and repeating it can't record it twice.

The code has three layers: src/physics, src/ledger and src/command.

## What's proved
- A split's parts get exact fractions of the same material, in proportion to their weights, which add up to the source's. They take its place on the split's date, with no gap or overlap, and no other source changes.
- Once a source is disposed of, it stays so, every split of it is refused, and each of its nuclides measures zero on every later date.
- An entry is accepted exactly when its new ids are unused, its source is there to split or dispose of, and a receipt's activity passes a range check. A refused entry changes no source.
- Recording an entry succeeds only after the ledger has accepted it and the log has reported it synced. An entry's bytes decode to the same entry.
- A one-member chain's activity is computed as exactly A₀ × exp(−ln 2 × t / T), in floating point.

## What's only tested
- The daughters' activities and the sensitivities. For chains of up to 20 members, with equal, close and distant half-lives, the printed digits are compared with 400-digit arithmetic.
- Scaling activities by a part's fraction and adding them up, which round. In the tests, splits change totals by less than one part in 10¹².
- That replaying the journal rebuilds the session's ledger, and that confirmed entries survive kills, power cuts, disk faults and simultaneous commands.
- Reading the command line, converting units and printing the reports.

## What's checked on each run
Each run checks the journal's checksums and the ledger's rules as it replays it, and refuses a damaged one. It also refuses a journal that was emptied, or has lost entries from its end, but only as far as the file journal.end can show that, which notes the length after each write:
- If journal.end is missing or cut off, the command warns on standard error, and goes on with the entries before any cut or damage at the journal's end. Compare `history` with your records before you record anything, since that writes a new note and ends the warnings.
- If journal.end is out of date, as it can be after a crash or a disk fault, the loss of later entries isn't noticed. Nor is any loss, if a character inside the note was changed too, or if the whole folder was replaced by an older copy.
