# Notes

## Rules that must always hold
1. A file is called redundant only when all its readings appear, in order, in files being kept. Removing the redundant files breaks no chain, whatever their layouts, and never leaves damaged copies in place of a good one.
2. Every overlap is confirmed byte for byte.
3. A stretch of one repeated value is never enough to join two downloads, and a line with no value never helps to. Two gauges that each show one repeated value are never joined because the survey picked among several fields, or when the options rightly name the separator and the value. But whatever the named field holds is the value, even a date: see "Two dry gauges can still be joined" in README.md.
4. Two downloads that share a stretch that's long as each of them is read are always put in the same chain, whatever they're called and whatever their layouts.
5. The survey never changes the archive, so an `--output` FILE inside it is refused.
6. A file that wasn't surveyed is named, or is in a folder that is, and is never relied on to hold a reading. Nor is a download that has a NUL among its first 512 bytes.
7. A download is read by one layout alone, chosen by its contents. Moving or renaming it, or adding a layout that doesn't match it, never changes its readings or their values.
8. A line that isn't blank is ignored only if the download's own layout, or the command line where it has none, declares it. A header count never ignores a line that looks like the first reading after it.
9. The file that `--output` names has either the whole output of the run or just what it had before, even if the survey is killed or the disk fills.
10. A break that an undated chain of its station might fill always has a remark.

## Other rules
Readings and values:
- Line endings (LF or CR LF), blank lines and a leading byte order mark aren't part of any reading. All other bytes are, so `1.20` and `1.2` differ.
- Once the readings have begun, every line up to the footer that isn't blank is a reading, even one that's counted or has a header's prefix.
- Spaces in a row are one separator, and a separator inside double quotes doesn't count, unless the whole line is quoted. Where spaces are only guessed to divide a line that has no quotes, or is wholly quoted, a CR or a form feed divides it too.
- A field is a date or a time if it has a colon, a digit and then `-` or `/`, two dots, or eight digits before any dot. So is AM or PM by itself, and any field with two numbers in it, such as 8h15 or 31 Jan 2026. Decimals, thousands, an exponent and a unit such as m3 don't make a second number.

Layouts:
- A layout's markers may be on different lines, and in any order. They're looked for before any header or footer is taken off. A file that's in UTF-16 or isn't text is counted under `no layout`.
- The layouts file needn't be UTF-8, and a NUL in it is an ordinary byte, but one in UTF-16 is refused. Its markers and prefixes are compared byte for byte, and so is `--footer-prefix`.
- A layouts file may have no layouts, or names that differ only in case. Only the first mistake that's met is reported, and a missing marker is met at the end of its layout.

What's kept:
- A download that's empty, or too short or too flat to make an overlap, is kept and is in no chain, even if it has an exact copy.
- Of identical copies, the one that's kept is under the right station if any is, and then the first by name. Otherwise a misfiled download may be one to keep. Names are always compared folder by folder, so `a/z` comes before `a-b/a`.
- Where layouts pick different values, a download is kept if part of an overlap is long as it's read, but wouldn't be as the file that takes over that part is read, or as the other download is. Other holders aren't then tried.

The report:
- Copies that share a long stretch and differ elsewhere, even in a last line that was cut off, diverge, and neither stands in for the other. Divergences are reported between kept files only, and differences that are less than a long stretch apart are reported as one.
- If readings repeat, two downloads may line up in several ways. The longest way with no disagreement is used if there is one.
- A chain is listed in the order that its downloads start, counted in readings. Beyond a download that lacks a block of readings, that order can be off by the size of the block.
- A chain belongs to the station that holds most of its downloads, and the rest are misfiled, including any that are under no station. So a logger that's moved with its memory intact shows as misfiled. A tie is reported as a tie.
- A break lies between two chains of one station, even if they touch or share a little. A tied chain, or one under no station, has no breaks.
- Breaks are in order of date if readings begin with one such as 2026-01-31, 2026/01/31 or 31.01.2026, and then of the time that follows it. Time zones are ignored. A station's undated chains follow in the order of their numbers, and the report says that the order isn't known.

What isn't surveyed:
- Symbolic links, special files and a file's second name (a hard link or a bind mount) aren't surveyed. With `--list`, all that isn't surveyed is named on standard error.
- The layouts file is known by what it is and not by its path, so a hard link to it is `the layouts file` too. That reason comes before any other, but a hidden folder or a recycle bin is named only as a whole.

Saving the output:
- `--output` follows a symbolic link, even one that leads to nothing yet, and the link stays. It's where the link leads that has to be outside the archive. A name such as /dev/stdout is refused.
- A file that's replaced keeps its permissions, and its other hard links keep the old contents.
- If the options, the layouts file or the archive's folder are refused, that's reported in place of a fault in `--output`.
- If the disk fails only once the file has been replaced, it counts as saved. The exit code is the usual one, and standard error warns that a power cut could undo the save.
