# Motion capture take repair

An HTTP service that stages repairs to a day's motion capture takes. SPEC.md describes it.
