# Variance Hearing Docket

An HTTP service that keeps a zoning board's docket. SPEC.md has the brief, and NOTES.md has the rules.
