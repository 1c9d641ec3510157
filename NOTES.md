# Notes

## Open questions about the spec
- **Does a source count on the day of its disposal?** The spec says zero on every date *after* it, so it still counts on that day. That errs toward reporting too much.
- **What do the daughters hold on the reference date?** A certificate gives one activity, so it's taken as the parent's, with no daughters yet. A source that was already old when it was certified has more of a slow daughter (Pb-210 under Ra-226) than is reported.
- **How is a wrong entry corrected?** The spec has no way, so there's none: an entry is permanent. Dates aren't compared with today's, so a future one is accepted.

## Rules that must always hold
1. Nothing that was confirmed is lost in a crash: an entry is in the journal, on disk, before it counts.
2. Replaying the journal gives the same inventory as the original session.
3. A split divides every nuclide among the parts, with nothing gained or lost on any date.
4. A disposed source reports zero on every date after its disposal, and can't be split.
5. A chain with one member follows plain exponential decay, and a longer one follows the Bateman equations, even if its half-lives are equal or far apart.
6. A refused entry changes nothing, and an accepted one changes no activity before its own date.
