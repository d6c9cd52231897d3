# Notes

## Open questions about the spec
- **What are "raw pixels"?** Taken as 8-bit gray, RGB or RGBA samples, either with no header or in a binary PGM or PPM file. Deeper samples are refused, since the spec has eight planes for each color.
- **What is "the rest" of a picture?** Taken as whatever most of its informative tiles show. So in a picture that was enlarged as a whole, it's the part that wasn't enlarged that is flagged.
- **How flat is flat?** Taken as a tile in which no pixel differs from the one beside or below it by more than 2, in any color. That covers gentle gradients, which repeat pixels by nature.

## Rules that must always hold
1. The planes recombine into the exact file that I gave. If they can't, I get an error and no picture.
2. A flat tile is marked as uninformative, and never counts as evidence for anything.
3. A part of my picture is flagged only if it differs from the rest, and every tile that differs is in exactly one region.
4. Every flagged region comes with the counts behind it.
5. The report never calls my picture genuine or fake.
6. No file of mine is overwritten, and a damaged input gets a message and not a crash.
