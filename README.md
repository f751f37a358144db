# Repeatable samples of a corpus

An HTTP article store that serves balanced, citable samples of its collection. SPEC.md describes it.
