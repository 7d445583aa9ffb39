# Don't Wake the Sleepwalker

A game for any line-by-line TCP client. SPEC.md describes it.
