# Notes
## Open questions
- SPEC.md names no format for a recording. This reads one sample a line: a time, a thread and the frames, as README.md shows. Other formats have to be converted first.
- SPEC.md doesn't say which recursion is folded. Here it's any cycle of one to eight functions, once it goes on for eight more frames. Shorter runs are cheaper as plain calls.

## Rules that must always hold
1. Every sample comes back with its thread, its time and its exact frames, in the order that it was recorded.
2. Folding recursion never changes a stack's depth.
3. When the callee tables fill up, the packer and the unpacker discard exactly the same entries.
4. Asking for a time range gives every sample in it, and no other.
5. A damaged or incomplete archive is reported, and never unpacked as wrong samples.
6. A run that fails leaves the file that it was to replace as it was.
