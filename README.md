# Lab Control Run Standing

Replays a lab's control measurements through warning and rejection rules, and decides which sample
results may be released and which must be rerun.
