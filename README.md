# Decaying Source Inventory

`sources` is a command for a laboratory's radiation safety officer. It keeps a ledger of sealed sources as they're received, split and disposed of. It then works out their activity on any date, including the daughters that grow in, by the Bateman equations.

## Finding the inventory's activity
Build the program, and go to an empty folder. The examples on this page run in order.

    stet build -o tmp/sources
    export PATH="$PWD/tmp:$PATH"
    cd "$(mktemp -d)"

Record what happened, and then ask what the laboratory holds:

    sources receive S1 Sr-90 37MBq --reference 2020-01-01 --on 2020-02-01
    sources receive S2 Co-60 10MBq --reference 2023-06-01 --on 2023-06-15
    sources split S1 S1a=1 S1b=3 --on 2024-05-01
    sources dispose S1a --on 2026-03-15
    sources activity --on 2027-01-07 --unit MBq

The last command prints this:

    On 2027-01-07: 2 sources held
    source       nuclide  activity (MBq)
    S2           Co-60    6.226369
    S2           total    6.226369
    S1b          Sr-90    23.43644
    S1b          Y-90     23.44239
    S1b          total    46.87883
    all sources  Co-60    6.226369
    all sources  Sr-90    23.43644
    all sources  Y-90     23.44239
    all sources  total    53.1052

A receipt gives the parent nuclide's certified activity, its reference date and the day of arrival. The split is by whole-number weights, so S1a got a quarter.

The first receipt creates the ledger in the folder ./ledger, or in the one that `--ledger FOLDER` names. To back it up, copy the whole folder while no command is running.

## Other jobs
Either report can take one source's id. `sensitivity` gives the percentage by which each activity changes for each percent added to a half-life:

    sources sensitivity S1b --on 2027-01-07 --unit MBq

A split can give the parent's activity in each part on that day, and the daughters go with it in proportion. The activities have to come to less than the source has, and exactly one part takes the `rest`:

    sources split S1b S1c=10MBq S1d=100uCi S1e=rest --on 2026-06-01

`sources chains` lists the built-in chains. To use other figures or nuclides, write the chain out. Half-lives are in us, ms, s, min, h, d or y, and `@` gives the share of the previous member's decays that lead to a daughter:

    sources receive G1 Mo-99=65.94h,Tc-99m=6.007h@87.6% 2Ci --reference 2027-01-08 --on 2027-01-05

To correct an entry, give the command as it should have been, with a reason. To withdraw a receipt, a split or a disposal, void it. Either is refused if an entry would then no longer fit, so put that one right first.

    sources receive S1 Sr-90 38MBq --reference 2020-01-01 --on 2020-02-01 --correct "misread the certificate"
    sources void disposal S1a --reason "it was S7 that went"

Reports count only the *entries in force*, which are those not voided, as last corrected. `history` lists every line that was confirmed, and with `--current` only those entries. With `--as-of N`, a report or the history answers as it did after line N.

    sources history --numbered
    sources activity --on 2027-01-07 --as-of 4

The exit code is 1 if the ledger refuses a command, and 2 for a mistake in the command line. It's 3 if the ledger is missing or damaged or the disk fails, and 4 if the command was carried out but its output was lost.

## After a crash or a cut journal
The journal is the two files journal.0 and journal.1, and journal.end notes its length. Each run checks the journal's checksums, its length and the ledger's rules, and refuses a damaged one.

After a crash, or exit code 3:
1. If the disk is full or failing, fix that first.
2. Repeat the command. It's refused if it was kept the first time. Don't rely on `history` for this, since a disk that has failed a write can show an entry and still lose it.

If the journal is refused as "cut short" or "damaged":
1. Restore the whole folder from a backup, if you have one, and skip to step 3.
2. Otherwise remove journal.end. Commands now warn that entries may have been lost, and go on with every line that's whole before the cut. Damage that has whole lines after it isn't a cut, and needs a backup.
3. Compare `history` with your records before you record anything. Do that too whenever a command warns that journal.end is missing or damaged.
4. Record what's missing. The first change that's accepted ends the warning. If it has to mend the journal's files, it first copies them into a new folder in the ledger, such as cut-1.

## Limits
- Daughters start at zero on the reference date, so old material with a recent certificate is reported too low. 1mCi of Ra-226, sealed on 1960-01-01 and certified on 2020-01-01, shows 0.196 mCi of Pb-210 on 2027-01-07, where it has 0.883. The way round is to give the day of sealing as the reference date, with the parent's activity on that day, here 1.026334mCi.
- The built-in chains haven't been checked against a nuclear data table, so compare their figures with yours.
- A part has its source's sensitivities. They don't allow for a half-life's effect on how much of the source a stated activity takes.
- A decayed activity is only good to about 15 digits, so rounding decides a closer call on whether a split leaves a `rest`.
- A date over 90 days after today (UTC) is recorded with a warning. Other wrong dates pass in silence, so read the line that's confirmed.
- A new id can't have an invisible character, but letters that only look alike, such as a Latin A and a Greek one, make different ids.
- A copy of a ledger that has only one of the journal's two files can't be read.
- Lost entries go unnoticed if journal.end never counted them, or was replaced by an older copy too, as when the whole folder is. The same goes for a journal that was replaced by another ledger's with at least as many entries.
- Versions from before splits by activity refuse a ledger once this one has recorded, corrected or voided any split. Those from before corrections refuse one that has a correction or a void.
- With 5,000 entries and 1,000 corrections, each command takes under a second on the built-in chains. More parts or longer chains can make a report take longer.

## What's proved
These rules are about the entries in force. The proofs rely on Stet's libraries, and say nothing of a run that stops on an internal error.

- An entry is accepted exactly when its new ids are unused, its source is there to split or dispose of, its stated activities fit, and its parent has at most 1e40 Bq on arrival. It changes no source but its own and its parts, and no activity before its own date. A refused one changes nothing.
- A split's parts take the source's place with no gap or overlap. Their exact fractions add up to the source's, and follow the weights or the stated activities.
- A source measures zero before it's held, from its split on, and after its disposal. Once it's disposed of, it can't be split.
- A chain's parent decays as A₀ × exp(−ln 2 × t / T), in floating point. A held source's total is the sum of its fraction of each member's activity.
- The ledger is what a new one would be, given only the entries in force. A correction or a void is accepted exactly when there's such an entry, all those in force then still fit, and a correction changes the entry's line. A correction changes no activity before both its old and its new date.
- The history only grows, and looking back to a line gives the ledger as it was then.
- A change is written only if it was accepted, and confirmed only after the log has reported it synced. Reading the records back in order gives the same history.
- The program's own code removes no file. It saves over one only for an accepted change with no whole journal.end, after making two copies.

## What's only tested
- The daughters' activities and the sensitivities are compared with 400-digit arithmetic, on chains of up to 20 members. That includes the date from which daughters grow in.
- Reading the command line, converting units, rounding to 15 digits, turning fractions into floats, adding up the inventory and printing are only tested. So is giving each command the whole journal. The whole program is compared with a plain model, on generated entries, corrections and voids.
- Confirmed changes survive simulated kills, power cuts, disk faults and simultaneous commands. Other tests cover noticing damage, the warnings, and recovering from a cut, including which files are copied and where.
- Tests also time the commands, open earlier versions' ledgers, and run the examples above.

## Working on it
The code has three layers: src/physics, src/ledger and src/command. The tests of the whole program are in src/scenes, with a file for each subject, and NOTES.md has the finer rules. To check a change, run `stet prove --thorough` and then `stet test --thorough --scripts`.
