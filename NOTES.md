# Notes

## Open questions about the spec
- **Who declares the header lines?** Taken to be whoever runs the survey, by a count or a prefix. With no declaration, no line is ignored, since ignoring a reading could lose it.
- **Which part of a line is the value?** Two dry gauges write the same lines if their clocks agree, so "one repeated value" can't mean one repeated line. Taken to be the last field that isn't a date or a time, unless the user names another.
- **How long is a long overlap?** Taken to be 32 readings, where a stretch of one value counts as one reading. The user can choose another number.
- **How is a file's station known?** Taken to be the folder that it's shelved in, since names are inconsistent and headers are ignored.

## Rules that must always hold
1. A file is called redundant only when all its readings appear, in order, in files being kept.
2. Every overlap is confirmed byte for byte.
3. A stretch of one repeated value is never enough to join two downloads.
4. Two downloads that share a long stretch are always put in the same chain, whatever they're called.
5. Removing the redundant files never breaks a chain, or hides that two copies disagree.
6. The survey never changes the archive.
7. A file that wasn't surveyed is named, and is never relied on to hold a reading.
