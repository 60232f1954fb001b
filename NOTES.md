# Notes

## Open questions about the spec
- Should a date be taken for the value if it's in the field that `--value-field` names? It is, because a real value such as `-99999999` can look like one, and the ticket changes only values that were empty. So if the level comes first and each day's date has a line of its own, `--value-field 1` can still join two dry gauges, against rule 3. With no `--value-field`, they aren't joined.
- Does the rule about a NUL cover the layouts file? It's taken to be about downloads alone. So a NUL in a layouts file is an ordinary byte, though one that's marked as UTF-16 is refused.

## Rules that must always hold
1. A file is called redundant only when all its readings appear, in order, in files being kept.
2. Every overlap is confirmed byte for byte.
3. A stretch of one repeated value is never enough to join two downloads. Two gauges that each show one repeated value are never joined because the survey picked among several fields, or when the options rightly name the separator and the value. A line with no value never helps to join two downloads.
4. Two downloads that share a long stretch are always put in the same chain, whatever they're called and whatever their layouts. A shared stretch is long only if it's long as each of the two is read.
5. Removing the redundant files loses no reading and breaks no chain, whatever their layouts, and never leaves damaged copies in place of a good one.
6. The survey never changes the archive, so an `--output` FILE inside it is refused.
7. A file that wasn't surveyed, such as one in a recycle bin, is named or is in a folder that is, and is never relied on to hold a reading. Nor is one that has a NUL among its first 512 bytes.
8. A header count never ignores a line that looks like the first reading after it.
9. A download is read by one layout alone, chosen by its contents. Moving or renaming it, or adding a layout that doesn't match it, never changes its readings or their values.
10. A line that isn't blank is ignored only if that download's own layout, or the command line where it has none, declares it.
11. The file that `--output` names has either the whole output of the run or just what it had before, even if the survey is killed or the disk fills.
12. A break that an undated chain of its station might fill always has a remark.

## Other rules
- The user declares headers and footers, and with no declaration no line is ignored. If a counted line is the first reading, every later line up to the footer that isn't blank is a reading too, even one that's counted or has a prefix. A file with nothing between its declared header and its footer has no readings.
- A layout's markers may be on different lines, and in any order. They're looked for before any header or footer is taken off. A file that's in UTF-16 or isn't text is counted under `no layout`.
- The layouts file needn't be UTF-8: its markers and prefixes are compared byte for byte, and so is `--footer-prefix`. Names that differ in case are different. One in UTF-16 is refused, and one with no layouts in it is accepted. Only the first mistake that's met is reported, and a missing marker is met at the end of its layout.
- Line endings (LF or CR LF), blank lines and a leading byte order mark aren't part of any reading. All other bytes are, so `1.20` and `1.2` differ. CR alone ends no line.
- Without `--separator`, fields are separated by tabs if the line has any, or else by semicolons, or else by commas, or else by spaces. With it or without, spaces in a row are one separator, and a separator inside double quotes doesn't count, unless the whole line is quoted.
- A field is a date or a time if it has a colon, a digit and then `-` or `/`, two dots, or eight digits before any dot. So is AM or PM by itself, and any field with two numbers in it, such as 8h15 or 31 Jan 2026. Decimals, thousands, an exponent and a unit such as m3 don't make a second number.
- A download that's empty, or too short or too flat to make an overlap, is kept and is in no chain, even if it has an exact copy.
- Several kept files may hold a redundant one between them, but each has to agree with it wherever they overlap, and to overlap the next by enough to be joined.
- Where layouts pick different values, a download is kept if part of an overlap is long as it's read, but wouldn't be as the file that takes over that part is read, or as the other download is. Other holders aren't then tried.
- Of identical copies, the one that's kept is under the right station if any is, and then the first by name. Otherwise a misfiled download may be one to keep.
- Copies that share a long stretch and differ elsewhere are in one chain, and neither stands in for the other. A last line that was cut off is such a difference.
- Divergences are reported between kept files only. Differences that are less than a long stretch apart are reported as one.
- If readings repeat, as they can with no times, two downloads may line up in several ways. The longest way with no disagreement is used if there is one, even if a longer way has a difference in it, and no divergence is then reported for them.
- A file's station is its folder. A chain belongs to the station that holds most of its downloads, and the rest are misfiled, including any that are under no station. A tie is reported as a tie. So a logger that's moved with its memory intact shows as misfiled.
- A break lies between two chains of one station, even if they touch or share a little. A tied chain, or one under no station, has no breaks.
- A chain is listed in the order that its downloads start, counted in readings. Beyond a download that lacks a block of readings, that order can be off by the size of the block.
- Breaks are in order of date if readings begin with one such as 2026-01-31, 2026/01/31 or 31.01.2026, and then of the time that follows it. Time zones are ignored. A station's undated chains come after its dated ones, in the order of their numbers, and the report says that the order isn't known.
- Wherever a download is the first by name, names are compared folder by folder, so `a/z` comes before `a-b/a`.
- The layouts file is known by what it is and not by its path, so a hard link to it is `the layouts file` too. That reason comes before any other, but a hidden folder or a recycle bin is still named only as a whole.
- Hidden names, recycle bins, symbolic links, special files and a file's second name (a hard link or a bind mount) aren't surveyed. They're named in the report, or on standard error with `--list`, and are on neither list.
- `--output` follows a symbolic link, even one that leads to nothing yet, and the link stays. It's where the link leads that has to be outside the archive. A file's other hard links keep the old contents. A layouts file that's outside the archive is replaced like any other.
- A pipe, a device or a name such as /dev/stdout can't be replaced whole, so `--output` refuses it. It also refuses a file that the user may not write, or one in a folder that they may not write. A file that's replaced keeps its permissions.
- If the options, the layouts file or the archive's folder are refused, that's reported in place of a fault in `--output`.
- If the disk fails only once the file has been replaced, it counts as saved. The exit code is the usual one, and standard error warns that a power cut could undo the save.
