# The Wait for a Garage

A tower block's waiting list for garages and storage rooms, as an HTTP service on Postgres. SPEC.md has the brief, and NOTES.md has the rules.
