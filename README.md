# histogram

An equal-width histogram that needs no range in advance. SPEC.md describes it.
