# Leveling Cabinet Bids

An HTTP service that makes subcontractors' sealed bids comparable. SPEC.md describes it.
