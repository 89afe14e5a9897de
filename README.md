# Throttle Table Registry

An HTTP service on Postgres that keeps a fleet's clock-throttling tables. SPEC.md describes it.
