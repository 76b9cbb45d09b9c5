# Notes

## Open questions
- **Do tool sizes use the same digits as positions?** The spec lists them together, so a size with no
  decimal point is read by the same convention as a position.
- **Where is the board's corner in the file's coordinates?** The spec doesn't say, and old files put
  their origin anywhere. So the board's size is compared with the span of the holes.
- **May a person's choice override a declaration?** We take "always outranks" to mean no. A wrong
  declaration has to be corrected in the file.

## Rules that must always hold
1. What my file declares is never overruled, by a guess or by an option.
2. If several conventions fit equally and place holes differently, I get no converted file until I
   choose one.
3. No hole is lost or added, and every hole keeps its tool.
4. A missing coordinate repeats the previous one.
5. The converted file can be read in only one way, and no position or size in it is rounded.
6. My original file is never changed.
