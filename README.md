# Stamps on a Coconut

A puzzle for the terminal about making exact postage on bare coconuts. SPEC.md describes it.
