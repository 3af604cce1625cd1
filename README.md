# wiring

A Stet package that keeps a simulated insect brain's connections in one k-squared tree. SPEC.md
describes it.
