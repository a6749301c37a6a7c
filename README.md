# Frost on the Tent Wall

A growth duel for the terminal. SPEC.md describes it.
