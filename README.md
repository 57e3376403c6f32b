# Tap Phrase Notebook

A TCP dialogue that tracks a tap dancer's weight and rhythm step by step. SPEC.md describes it.
