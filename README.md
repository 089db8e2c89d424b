# The Bubbling Number Fountain

A shared sorting game, played over TCP with a plain line-by-line client. SPEC.md describes it.
