# Splicing economic series

An HTTP service on Postgres that joins an old statistical series to its replacement, and redirects
the formulas and draft tables that depended on either.
