# A Number Between Two Pages
A UDP server that issues permanent, sortable labels for scanned pages. SPEC.md describes it.
