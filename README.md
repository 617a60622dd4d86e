# crossid

Links the entries of observing logs to the objects of a catalog. SPEC.md has the brief.
