# Batching request relay

A TCP relay that bundles many callers' small requests into batches for workers. SPEC.md describes it.
