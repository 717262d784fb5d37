# Notes

## Open questions about the spec
- A file that would fit on some empty drive is never cut, as the spec says, even when cutting it is
  the only way to make the set fit. Planning then fails and asks for more room. Should there be an
  option to allow that cut?

## Rules that must always hold
1. Every byte of every file is assigned to exactly one drive.
2. No drive's planned load exceeds its stated capacity.
3. A file is cut only if it's too large for every drive.
4. A file takes its real name during reassembly only when all its pieces have arrived and passed
   their checksums, even if the power fails on the way.
5. Whatever order the drives come in, I get back the tree that was planned, and until then I'm told
   just which drives are still needed.
6. Nothing of mine is overwritten or removed: not in the source, on a drive or at the destination.
