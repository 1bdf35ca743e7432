# Find the Hidden Plug

A bookkeeping mystery for the terminal. SPEC.md describes it.
