# Notes

## Open questions about the spec
None.

## Rules that must always hold
1. A file is called redundant only when all its readings appear, in order, in files being kept.
2. Every overlap is confirmed byte for byte.
3. A stretch of one repeated value is never enough to join two downloads. Two gauges that each show one repeated value are never joined because the survey picked among several fields, or when the options rightly name the separator and the value.
4. Two downloads that share a long stretch are always put in the same chain, whatever they're called.
5. Removing the redundant files never breaks a chain, and never leaves damaged copies in place of a good one.
6. The survey never changes the archive.
7. A file that wasn't surveyed is named, and is never relied on to hold a reading.
8. A header count never ignores a line that looks like the first reading after it.

## Other rules
- The user declares headers, and with no declaration no line is ignored. If a counted line is the first reading, every later line that isn't blank is a reading too, even one that's counted or has a prefix. A file with nothing after its declared header has no readings.
- Line endings (LF or CR LF), blank lines and a leading byte order mark aren't part of any reading. All other bytes are, so `1.20` and `1.2` differ. CR alone ends no line.
- Without `--separator`, fields are separated by tabs if the line has any, or else by semicolons, or else by commas, or else by spaces. With it or without, spaces in a row are one separator, and a separator inside double quotes doesn't count, unless the whole line is quoted.
- A field is a date or a time if it has a colon, a digit and then `-` or `/`, two dots, or eight digits before any dot. So is AM or PM by itself, and any field with two numbers in it, such as 8h15 or 31 Jan 2026. Decimals, thousands, an exponent and a unit such as m3 don't make a second number.
- A reading's value is empty if all of its fields are dates or times, or if it lacks the field that `--value-field` names. That counts as a known value.
- A download that's empty, or too short or too flat to make an overlap, is kept and is in no chain, even if it has an exact copy.
- Several kept files may hold a redundant one between them, but each has to agree with it wherever they overlap, and to overlap the next by enough to be joined.
- Of identical copies, the one that's kept is under the right station if any is, and then the first by name. Otherwise a misfiled download may be one to keep.
- Copies that share a long stretch and differ elsewhere are in one chain, and neither stands in for the other. A last line that was cut off is such a difference.
- Divergences are reported between kept files only. Differences that are less than a long stretch apart are reported as one.
- If readings repeat, as they can with no times, two downloads may line up in several ways. The longest way with no disagreement is used if there is one, even if a longer way has a difference in it, and no divergence is then reported for them.
- A file's station is its folder. A chain belongs to the station that holds most of its downloads, and the rest are misfiled, including any that are under no station. A tie is reported as a tie. So a logger that's moved with its memory intact shows as misfiled.
- A break lies between two chains of one station, even if they touch or share a little. A tied chain, or one under no station, has no breaks.
- A chain is listed in the order that its downloads start, counted in readings. Beyond a download that lacks a block of readings, that order can be off by the size of the block.
- Breaks are in order of date if readings begin with one such as 2026-01-31, 2026/01/31 or 31.01.2026, and then of the time that follows it. Time zones are ignored. With no such date, the report says that the order isn't known.
- Hidden names, symbolic links, special files and a file's second name (a hard link or a bind mount) aren't surveyed. They're named in the report, or on standard error with `--list`, and are on neither list.
