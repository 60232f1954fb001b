# survey

Finds which river gauge downloads are contained in others or continue them, and picks a small set that holds every reading. It goes by the files' contents, and not by their names or headers. It also reports breaks in a station's record, files shelved under the wrong station, and places where two copies agree and then diverge. It never changes the archive.

## Running it

Build it with `stet build`, which writes tmp/main, and copy that to a folder on your PATH as `survey`. An archive has a folder for each station. Each download is a text file with a reading on each line, oldest first. A file that begins with the bytes FF FE or FE FF is in UTF-16, which isn't read. It counts as a download with no readings, is always kept, and is named in a section of its own. Any other file with a NUL among its first 512 bytes, such as a tar file or a photo, *isn't text*. It's treated in the same way, and named in the next section.

Hidden files and folders aren't surveyed, and nor is a *recycle bin*, which is a folder inside the archive that's named `#recycle`, `@Recycle` or `$RECYCLE.BIN`, in any letter case. They're named under `Not surveyed`.

    mkdir -p archive/avon archive/wye
    { echo '# Avon, spring'; seq 1 100; } > archive/avon/spring.csv
    { echo '# AVON'; seq 30 130; } > archive/wye/summer.csv
    seq 60 160 > archive/avon/autumn.csv
    seq 300 400 > archive/avon/winter.csv
    seq 320 420 | sed 's/^390$/999/' > archive/avon/winter-copy.csv
    survey archive --header-prefix '#'

That prints:

    5 downloads with 504 readings, in 2 chains
    4 to keep, 1 redundant

    Chain 1: avon
      keep       avon/spring.csv: 100 readings
      redundant  wye/summer.csv: 101 readings, contained in avon/spring.csv + avon/autumn.csv
      keep       avon/autumn.csv: 101 readings, continues avon/spring.csv (41 shared)

    Chain 2: avon
      keep       avon/winter.csv: 101 readings
      keep       avon/winter-copy.csv: 101 readings

    Breaks
      avon: nothing joins chain 1 to chain 2, and their order isn't known
        ends    avon/autumn.csv:101: 160
        begins  avon/winter.csv:1: 300

    Shelved under the wrong station
      wye/summer.csv belongs under avon, which has 2 of the 3 downloads in chain 1

    Copies that diverge
      avon/winter-copy.csv and avon/winter.csv agree for 70 readings, and then differ
        avon/winter-copy.csv:71: 999
        avon/winter.csv:91: 390

| Option | What it does |
|-|-|
| `--header-lines N` | Ignores the first N lines of a file. But if any of them look like the first reading after the header, the readings begin at the earliest. Two lines *look alike* if they're the same once each run of digits is replaced by `0`. |
| `--header-prefix TEXT` | Then ignores lines that begin with TEXT, up to the first reading. It can be repeated. |
| `--footer-prefix TEXT` | Before the header is looked for, takes lines that begin with TEXT off the end of a file, passing over blank ones, until one doesn't. It can be repeated. |
| `--layouts FILE` | Reads each make of logger in its own way, as shown below. |
| `--min-overlap N` | Joins two downloads only if they share N readings in a row, 32 by default. A stretch counts for one more than its changes of value, and a change is between two neighboring readings whose values are known and differ. |
| `--separator NAME` | Divides every reading at `tab`, `semicolon`, `comma` or `space` alone. By default each line is divided at the first of those four that it has, so set this if lines have spaces and a decimal comma. |
| `--value-field N` | Says which field is the value, counting from 1. By default it's the one that isn't a date or a time. A reading has *no known value* if that field is blank or missing, or if it has several that could be the value, counting empty ones. So set this if lines also have a station, a flag, a record number or a battery voltage, or their files will be kept as too flat to place. |
| `--station-depth N` | Says how many folders make a station's name: 1 by default, 2 for COUNTRY/STATION, or 0 if the archive is one station. |
| `--list keep`, `--list redundant` | Prints just those paths. With `-0`, each ends with a NUL byte. |
| `--output FILE` | Saves the report or the list in FILE, in place of printing it, as shown below. |

    survey archive --header-prefix '#' --list redundant -0 | xargs -0 -r ls -l

The exit code is 0 for a finished survey, whatever it found, and 1 if part of the archive couldn't be read. It's 2 if nothing was printed or saved because of the options, the layouts file, the archive's folder, the output file or a path that needs `-0`, 3 if the output couldn't be written, and 141 if its reader went away.

The archive is held in memory, and needs about three times its size, or more if its lines are very short. On four cores, 8,000 files with 40 million readings (660 MB, already cached) took 2 seconds and 2 GB. Every two downloads that overlap are compared, so 1,000 files of 8,000 readings that all overlap took 5 to 10 seconds, and twice as many of twice the size took ten times as long. The time for a comparison depends mostly on the shorter of the two, so a corrected record of 3 million readings beside 10,950 of its downloads took a second or two, whatever its name or layout. It takes longer if the same stretch of readings comes many times in the record, as it can with no dates. The findings describe the files as they were read, so don't act on them if the archive has changed since. NOTES.md has the finer rules.

## Saving the output

    survey archive --header-prefix '#' --list redundant -0 --output gone.txt

FILE gets exactly what would have been printed, and one that's already there is replaced without asking. Standard error and the exit code are the usual ones, so it's also written if part of the archive couldn't be read. With exit code 2 or 3, it stays as it was, or isn't created. Even if the survey is killed or the disk fills, FILE never has just a part of the output.

FILE is refused if it's a folder, a pipe or a device, if its folder doesn't exist, or if you may not write it or its folder. It's also refused if it's inside the archive, so from there, write `survey . --output ../report.txt`.

The output first goes to a hidden draft beside FILE, so the disk needs room for both. A survey that's killed, or a disk that keeps failing, can leave that draft behind. The next save of FILE removes it.

## Several makes of logger

A layouts file says how to tell each make's downloads, and how to read them.

    mkdir -p makes/avon makes/rhein
    toa5() { printf '"TOA5","avon"\n"RECORD","Level"\n'; seq "$1" "$2" | sed 's/.*/&,0.&/'; }
    pegel() { printf 'Pegel Rhein\nDatum;Zeit;Wert;Status\n'; seq -f '31.01.2026;08:00;%g;G' "$1" "$2"; echo ENDE; }
    toa5 100 199 > makes/avon/a.dat
    toa5 160 259 > makes/avon/b.dat
    pegel 100 199 > makes/rhein/a.txt
    pegel 130 229 > makes/avon/stray.txt
    pegel 160 259 > makes/rhein/c.txt
    cat > layouts.txt <<'END'
    [campbell]
    marker "TOA5"
    header-lines 2
    value-field 2

    # Our German loggers
    [pegel]
    marker Datum;Zeit
    header-lines 2
    footer-prefix ENDE
    value-field 3
    END
    survey makes --layouts layouts.txt

That prints:

    5 downloads with 500 readings, in 2 chains
    4 to keep, 1 redundant

    Layouts
      campbell: 2 downloads, first avon/a.dat
      pegel: 3 downloads, first avon/stray.txt
      no layout: 0 downloads

    Chain 1: avon
      keep       avon/a.dat: 100 readings
      keep       avon/b.dat: 100 readings, continues avon/a.dat (40 shared)

    Chain 2: rhein
      keep       rhein/a.txt: 100 readings
      redundant  avon/stray.txt: 100 readings, contained in rhein/a.txt + rhein/c.txt
      keep       rhein/c.txt: 100 readings, continues rhein/a.txt (40 shared)

    Shelved under the wrong station
      avon/stray.txt belongs under rhein, which has 2 of the 3 downloads in chain 2

`[NAME]` begins a layout, and a name has ASCII letters, digits and hyphens. A setting is a word, one space, and then its value, which is exactly the rest of the line. The words are `marker`, `header-lines`, `header-prefix`, `footer-prefix`, `separator` and `value-field`. All but `marker` mean what the options do. Markers and prefixes can be repeated, and each layout needs a marker. Blank lines, and lines that begin with `#`, are ignored. A mistake is refused, with its file and line.

A layout matches a download if each of its markers appears, exactly, within one of the download's first 50 lines, counting blank ones. The first match in the file reads it, and settings that it leaves out have their defaults, whatever the command line says. With no match, the command line's options apply. `--min-overlap` and `--station-depth` serve the whole archive. The layouts file may be in the archive, and then it isn't surveyed.

Downloads with different layouts are compared like any others, since a copy may have lost its header. But what they share has to be long as each of the two is read. Where layouts pick different values from the same readings, an extra file may be kept.

Each different choice of separator and value field takes another pass over the archive, so with four, the 8,000 files above took 4 to 5 seconds. Two copies that diverge take about ten times as long to compare if they differ in that choice.

## Limits

### Two dry gauges can still be joined

No rule can tell every line's meaning. These can still join two dry gauges, and then one may be called redundant:
- A line's only plain field is taken for its value, even if it's a bare time, as in `2026-01-31,0815`. So is a record number beside a value that looks like a date or a time, such as `-99999999` or `0A3F`. Give `--value-field`.
- A line that's divided in the wrong place gives the wrong value. Without `--separator space`, that of `2026-01-31T08:15 0,00 134` is `00 134`. Naming a separator that a line doesn't have makes it one field. If a whole line is quoted, quotes inside it hide no separator.
- A mark such as `NaN`, `-` or `""` is a value, so a level that it replaces in some lines counts as changing. So does a date or a time in the field that `--value-field` names, as with `--value-field 1` where each day's date has a line of its own.
- Where spaces divide a line, a missing field moves the later ones up, so `--value-field` can land on a record number.

No change is counted beside a reading with no known value, or across it. So a gauge whose level is missing from every other line is kept as too flat to place.

### Other limits

`--header-lines` can still be too large for a file:
- A counted reading is ignored if neither it nor an earlier line looks like the first one after the header. That can happen with a minus sign, a `NaN` or an extra field. The file may then be called redundant without it, so use prefixes if headers differ in length.
- A file that ends within the count has no readings, and is kept.
- A counted header line that looks like a reading is taken for one, and so are the lines after it. That can keep a file that isn't needed, and show a false divergence, as a header that isn't declared can.

Markers and footers go by text alone:
- A marker is plain text, in the download's own encoding, and case and spaces count. It can't span two lines, isn't seen after line 50, and never matches a file that's in UTF-16 or isn't text.
- It matches anywhere in those lines, even in a reading or a note, so a short one can claim another make's files. Put the most particular layout first, and check the counts under `Layouts`. A file that's read by the wrong layout can have readings ignored as a header or a footer, and be called redundant without them.
- A copy that has lost its markers is read by the command line's options. If those give it no known value, it's kept and is in no chain.
- A footer ends at the last line that has none of its prefixes, so every line of it needs one. Otherwise that line and those above it are readings, which can keep a file that isn't needed and show a false divergence. So can a footer in the middle of a file, or one that was cut off within its prefix.
- A file's last readings are ignored if they begin with a footer's prefix, and the file may then be called redundant without them. Choose a prefix that no reading can have.
- `--header-prefix` matches only UTF-8 text. For other bytes, use a layout's `header-prefix`.

A backup is told only by a NUL:
- A later NUL is an ordinary byte. So a backup with none in its first 512 bytes, such as downloads joined by `cat`, is read as a download. It can make the others redundant, and join their gauges.
- A real download with such a NUL isn't read, even if that's only in its header, or it's in UTF-16 with no byte order mark. It's kept, but a break may be shown where it belongs.

A recycle bin is told only by its name:
- One with another name, such as `RECYCLER` or `Trash`, is surveyed, and its copy may be the one that's kept. So is a bin that's given as the archive, or that the archive is in.
- A download whose only copy is in a bin is on neither list, and a break may be shown where it belongs.

And in the report:
- A file whose lines end in CR alone is one reading, and is kept.
- Where readings repeat, a short clean overlap outweighs a longer one with a difference in it, and hides that divergence.
- If a chain's first or last reading has no date, as when it was cut off, the one next to it in that download dates that end if it can, and is quoted in the breaks. No other reading is tried, and a date such as `2026/11/1` or `01/02/2026` isn't read. A chain that still lacks a date at one or both ends is *undated*, and is put last.
- If a station has an undated chain, each of its breaks that has no other remark ends with `, and an undated chain may lie between them`, wherever that chain really belongs. A chain that's tied or under no station, or a download that's in no chain, gives no such warning.
- Downloads that share less than `--min-overlap` aren't joined, so a break may be shown where no reading is missing.
- A file's station is only its folder, so a chain that's mostly misfiled is given to the wrong one.

## What's proved, and what isn't

A stretch is *long* if it counts for `--min-overlap` readings or more. One that two downloads share has to be long as each of them is read.

The proofs are about a run that finishes, and take Stet's own libraries as given. They cover the files that were read, and the lines that were taken for readings. So they don't protect a measurement that's taken for a header or a footer, or a dry gauge whose clock or counter is taken for its value. Limits, above, says when those happen. The two lists are covered, but the report is only tested.

Proved:
- A file is read by the first layout whose markers are all in its first 50 lines, or else by the command line's. Its name plays no part, and nor does a layout that doesn't match it.
- A file's readings are exactly its lines between the header and the footer, apart from blank lines, in order. A file that's marked as UTF-16, or isn't text, has none.
- Only blank lines, and those that a file's own layout declares, are in its header or footer. `--header-lines` never ignores a line that looks like the first reading.
- Every overlap that's found is the same readings in both downloads, byte for byte. It's long, and isn't one repeated value. With no value field named, that's so whichever field is really the value, unless that field is taken for a date or a time.
- A value is never empty, and only two neighboring readings that both have one make a change. So a line with no known value adds nothing to what a stretch counts for.
- Two downloads that share a long stretch are always in one chain, whatever their layouts. Only overlaps hold a chain together, and no download is in two.
- If one of a station's chains is undated, each of its breaks is given a remark. Finding the station's chains and the readings at their ends, reading a date and printing the remark are only tested.
- Each `--list` has exactly the paths of the downloads with its verdict, one to a line, or with a NUL after each under `-0`. Without `-0`, a list is refused if a path has a line break in it. Spaces are let through, and plain `xargs` splits a path at them, so use `-0` and `xargs -0`.
- Without `--output`, the program writes no file, apart from its standard output and error.
- With `--output`, nothing goes to standard output. The program tries to save only the whole output, only in FILE, and only after checking that FILE is outside the archive. The exit code is 0 or 1 just when the save reports success. That check and the save itself are only tested.

Checked on every run, before any finding is printed. The check is proved, and the program would crash if it failed:
- All the readings of a redundant download appear, in order, in downloads that are kept.
- Each of those, once lined up with it, agrees with it wherever both have a reading, and shares a long stretch with the next.
- Where a kept download takes its place in a long part of an overlap, that part is long by the layouts of the two downloads that now share it.

Proved to follow from that check, whether a list is printed or handed over to be saved:
- Removing the redundant files breaks no chain, whatever their layouts.
- Removing the files that `--list redundant` names loses no reading, and it names only files that were read. If the printing fails partway, that holds for the whole paths that were printed. It takes for granted that different files have different paths.
- The files that `--list keep` names hold every reading, if the exit code is 0. Files that weren't surveyed, such as hidden ones and those in a recycle bin or behind a symbolic link, are on neither list.
- On the same terms, a file that's marked as UTF-16, or isn't text, is always on `--list keep`, and never on `--list redundant`. It's never relied on to hold a reading.

Only tested:
- Reading the archive: that each file is read whole and once, and that one that isn't surveyed is named and never relied on. That's tried with each call to the disk failing in turn.
- That nothing in a recycle bin is read.
- That a pipe gets only whole paths, of up to 4 KB, if the survey is killed. Output that's redirected to a file on a full disk can still end with part of a path, so save a list by `--output`.
- That `--output` leaves FILE whole or as it was. That's tried with a kill, a power cut and a failure at each call to the disk, with a full disk, and with two surveys at once.
- That a FILE in the archive is refused, whichever links lead there. A bind mount is only imitated, and one of a single file, of a hidden folder in the archive or of a folder inside a recycle bin, isn't noticed.
- Reading the options and the layouts file, passing them on to the survey, and telling that file from a download.
- Spelling a file's path, and all of the report: that it shows the chains and verdicts that were found, and its counts.
- How a line is divided into fields, which of them are dates or times, and that the value is then the right one. All that's said above about long stretches rests on that.
- That the check passes, and that anything is found redundant at all.
- That no smaller set would do, where all copies agree, lines don't repeat and layouts pick the same values. That's compared with trying every set.
- The order of a chain, which way repeating readings are lined up, and breaks, stations and divergences. That removing the redundant files hides no disagreement is tested only on lines that don't repeat, in one layout.

Overlaps, a whole archive's chains and what's kept are also compared with slow models, on readings with times, unknown values, dry spells, damage and different value fields, at small minimums and at 32. All of the test data is made up.
