# Stack Sample Squeezer

A compressor for profiler recordings. SPEC.md describes it.
