# Decaying Source Inventory

A ledger of a laboratory's sealed sources. SPEC.md says what it's for, and NOTES.md has its rules.
