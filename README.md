# survey

A river gauge keeps its latest readings in a circular memory, so each visit's download overlaps earlier ones, and an archive fills up with copies. `survey` finds which downloads are contained in others or continue them, and picks a small set that holds every reading, so that you can remove the rest. It goes by the files' contents, and not by their names or headers. It never changes the archive itself.

It also reports breaks in a station's record, files shelved under the wrong station, and places where two copies agree and then diverge.

## Cleaning up an archive

Build the program from this folder, and move to an empty one to try it:

    stet build -o tmp/survey
    PATH="$PWD/tmp:$PATH"
    cd "$(mktemp -d)"

An archive has a folder for each station. Each download is a text file with a reading on each line, oldest first. These commands make a small archive:

    mkdir -p archive/avon archive/wye
    { echo '# Avon, spring'; seq 1 100; } > archive/avon/spring.csv
    { echo '# AVON'; seq 30 130; } > archive/wye/summer.csv
    seq 60 160 > archive/avon/autumn.csv
    seq 300 400 > archive/avon/winter.csv
    seq 320 420 | sed 's/^390$/999/' > archive/avon/winter-copy.csv

**First, survey it.** The option says that a header's lines begin with `#`.

    survey archive --header-prefix '#'

That prints:

    5 downloads with 504 readings, in 2 chains
    4 to keep, 1 redundant

    Chain 1: avon
      keep       avon/spring.csv: 100 readings
      redundant  wye/summer.csv: 101 readings, contained in avon/spring.csv + avon/autumn.csv
      keep       avon/autumn.csv: 101 readings, continues avon/spring.csv (41 shared)

    Chain 2: avon
      keep       avon/winter.csv: 101 readings
      keep       avon/winter-copy.csv: 101 readings

    Breaks
      avon: nothing joins chain 1 to chain 2, and their order isn't known
        ends    avon/autumn.csv:101: 160
        begins  avon/winter.csv:1: 300

    Shelved under the wrong station
      wye/summer.csv belongs under avon, which has 2 of the 3 downloads in chain 1

    Copies that diverge
      avon/winter-copy.csv and avon/winter.csv agree for 70 readings, and then differ
        avon/winter-copy.csv:71: 999
        avon/winter.csv:91: 390

A *chain* is a group of downloads that overlaps join. Two downloads overlap if they share a *long* stretch, which by default is 32 readings in a row, where a repeated value counts once. Here wye/summer.csv is redundant, because two files that are kept hold all its readings. The two winter files differ in one reading, so both are kept.

**Then read the report.** Every line that the options take for a header or a footer is ignored, so make sure that they fit your files, and see [Limits](#limits). If your lines have more than a date, a time and a value, add `--value-field`.

**Last, remove the redundant files.** Save their list, with the same options, and pass it to `rm`:

    survey archive --header-prefix '#' --list redundant -0 --output gone.txt &&
      xargs -0 -r rm -v -- < gone.txt

That prints:

    removed 'archive/wye/summer.csv'

Always use `-0` and `xargs -0`, since plain `xargs` splits a path at its spaces. The list describes the files as they were read, so don't act on it if the archive has changed since.

## What's proved, and what's only tested

These are the promises that matter most, and the compiler proves them for any archive:
- **Removing the files that `--list redundant` names loses no reading,** and breaks no chain. The files that `--list keep` names hold every reading, if the exit code is 0.
- **Every overlap is the same readings in both downloads, byte for byte.** It's long, and isn't one repeated value.
- **Two downloads that share a long stretch are always in one chain.**
- **Without `--output`, the program writes no file.**

The first of those rests on a check that's made on every run, before any finding is printed. That check is proved, and the program would crash if it failed. That it passes is only tested.

The proofs cover the files that were read, and the lines that were taken for readings. So they don't protect a measurement that's taken for a header or a footer, or a dry gauge whose clock or counter is taken for its value. Limits, below, says when those happen.

Reading the archive from the disk, picking the value out of a line, saving the output whole, and keeping as few files as possible are only tested. So is the report, with its breaks, stations and divergences. [The proofs and tests in detail](#the-proofs-and-tests-in-detail) has the rest.

## Limits

The first three kinds can cost you a file that you needed, so check them before you remove anything.

### Readings can be taken for a header or a footer

A file may then be called redundant without those readings.
- `--header-lines` can be too large for a file. A counted reading is ignored if neither it nor an earlier line looks like the first one after the header, as can happen with a minus sign, a `NaN` or an extra field. So use prefixes if headers differ in length.
- A file's last readings are ignored if they begin with a footer's prefix. Choose a prefix that no reading can have.
- A layout's marker matches even in a reading or a note, so a short one can claim another make's files, and read them with the wrong header or footer. Put the most particular layout first, and check the counts under `Layouts`.

### Two dry gauges can still be joined

No rule can tell every line's meaning. If something that changes is taken for a dry gauge's value, its file may be called redundant beside another gauge's.
- A line's only plain field is taken for its value, even if it's a bare time, as in `2026-01-31,0815`. So is a record number beside a value that looks like a date or a time, such as `-99999999` or `0A3F`. Give `--value-field`.
- Whatever the field that `--value-field` names holds is the value, even a date or a time. So `--value-field 1` can join two dry gauges if the level comes first and each day's date has a line of its own.
- A line that's divided in the wrong place gives the wrong value. Without `--separator space`, that of `2026-01-31T08:15 0,00 134` is `00 134`. Naming a separator that a line doesn't have makes it one field. If a whole line is quoted, quotes inside it hide no separator.
- A mark such as `NaN`, `-` or `""` is a value, so a level that it replaces in some lines counts as changing.
- Where spaces divide a line, a missing field moves the later ones up, so `--value-field` can land on a record number.

### The wrong file can be kept or replaced

- A backup is told only by a NUL in its first 512 bytes. One that has none there, such as downloads joined by `cat`, is read as a download. It can make the others redundant, and join their gauges.
- A recycle bin is told only by its name. One with another name, such as `RECYCLER` or `Trash`, is surveyed, and its copy may be the one that's kept. So is a bin that's given as the archive, or that the archive is in.
- `--output` can replace the layouts file, if that's outside the archive, and gives no warning.

### A large archive can run out of memory

The archive is held in memory. It usually needs about three times its size, or more if its lines are very short. But memory also grows with the number of overlapping pairs, so that figure can be far out: 8,760 copies of one small download took 8.8 GB. A file that's larger than memory stops the survey with exit code 102.

### The report can mislead

A break may be shown where no reading is missing:
- A break can quote the wrong end of a chain if a download lacks a block of readings.
- A chain that's tied between two stations fills neither station's break, and gives no warning. Nor does a chain that's under no station, or a download that's in no chain.
- Downloads that share less than `--min-overlap` aren't joined. A download that isn't read, or whose only copy is in a recycle bin, leaves a break too.
- If a chain's first or last reading has no date, as when it was cut off, the one next to it in that download dates that end if it can, and is quoted. No other reading is tried, and a date such as `2026/11/1` or `01/02/2026` isn't read. A chain that still lacks a date at one or both ends is *undated*, and is put last. Each of its station's breaks that has no other remark then ends with `, and an undated chain may lie between them`, wherever that chain really belongs.

Divergences and stations can be wrong too:
- With no times in the lines, a spell of flicker can hide a divergence and show false ones, depending on the files' names.
- Where readings repeat, a short clean overlap outweighs a longer one with a difference in it, and hides that divergence.
- A circular memory that's saved in the order that it's stored, and not oldest first, isn't understood.
- A file's station is only its folder, so a chain that's mostly misfiled is given to the wrong one.

### A file that isn't needed can be kept

- No change of value is counted beside a reading with no known value, or across it. So a gauge whose level is missing from every other line is too flat to place. So is a copy that has lost its markers, if the command line's options give it no known value.
- A header or a footer that's taken for readings can keep a file, and show a false divergence. That happens if it isn't declared, or if a counted header line looks like a reading. It also happens if a footer is in the middle of a file, was cut off within its prefix, or has a line with none of the prefixes.
- `--header-prefix` matches only UTF-8 text. For other bytes, use a layout's `header-prefix`.
- A file that ends within the `--header-lines` count has no readings, and one whose lines end in CR alone has just one. Both are kept.
- A real download with a NUL in its first 512 bytes is kept and isn't read, even if the NUL is only in its header, or the file is in UTF-16 with no byte order mark.

## Options

| Option | What it does |
|-|-|
| `--header-lines N` | Ignores the first N lines of a file. But if any of them look like the first reading after the header, the readings begin at the earliest. Two lines *look alike* if they're the same once each run of digits is replaced by `0`. |
| `--header-prefix TEXT` | Then ignores lines that begin with TEXT, up to the first reading. It can be repeated. |
| `--footer-prefix TEXT` | Before the header is looked for, takes lines that begin with TEXT off the end of a file, passing over blank ones, until one doesn't. It can be repeated. |
| `--layouts FILE` | Reads each make of logger in its own way, as shown below. |
| `--min-overlap N` | Joins two downloads only if they share N readings in a row, 32 by default. A stretch counts for one more than its changes of value, and a change is between two neighboring readings whose values are known and differ. |
| `--separator NAME` | Divides every reading at `tab`, `semicolon`, `comma` or `space` alone. By default each line is divided at the first of those four that it has, so set this if lines have spaces and a decimal comma. |
| `--value-field N` | Says which field is the value, counting from 1. By default it's the one that isn't a date or a time. A reading has *no known value* if that field is blank or missing, or if it has several that could be the value, counting empty ones. So set this if lines also have a station, a flag, a record number or a battery voltage, or their files will be kept as too flat to place. |
| `--station-depth N` | Says how many folders make a station's name: 1 by default, 2 for COUNTRY/STATION, or 0 if the archive is one station. |
| `--list keep`, `--list redundant` | Prints just those paths. With `-0`, each ends with a NUL byte. |
| `--output FILE` | Saves the report or the list in FILE, in place of printing it. |

The exit code is 0 for a finished survey, whatever it found, and 1 if part of the archive couldn't be read. It's 2 if nothing was printed or saved because of the options, the layouts file, the archive's folder, the output file or a path that needs `-0`. It's 3 if the output couldn't be written, 102 if memory ran out, and 141 if the output's reader went away.

NOTES.md has the finer rules.

## Files that aren't read

Two kinds of file count as downloads with no readings, are always kept, and are named in sections of their own. One that begins with the bytes FF FE or FE FF is in UTF-16. Any other with a NUL among its first 512 bytes, such as a tar file or a photo, *isn't text*.

Hidden files and folders aren't surveyed at all. Nor is a *recycle bin*, which is a folder inside the archive that's named `#recycle`, `@Recycle` or `$RECYCLE.BIN`, in any letter case. Whatever isn't surveyed, including what's behind a symbolic link, is on neither list, and the report names it or its folder under `Not surveyed`.

## Saving the output

With `--output FILE`, FILE gets exactly what would have been printed, and one that's already there is replaced without asking. Standard error and the exit code are the usual ones, so it's also written if part of the archive couldn't be read. With exit code 2 or 3, it stays as it was, or isn't created. Even if the survey is killed or the disk fills, FILE never has just a part of the output.

FILE is refused if it's a folder, a pipe or a device, if its folder doesn't exist, or if you may not write it or its folder. It's also refused if it's inside the archive, so from there, write `survey . --output ../report.txt`.

The output first goes to a hidden draft beside FILE, so the disk needs room for both. A survey that's killed, or a disk that keeps failing, can leave that draft behind. The next save of FILE removes it, but if two killed surveys each left a draft, it removes only one.

## Several makes of logger

A layouts file says how to tell each make's downloads, and how to read them.

    mkdir -p makes/avon makes/rhein
    toa5() { printf '"TOA5","avon"\n"RECORD","Level"\n'; seq "$1" "$2" | sed 's/.*/&,0.&/'; }
    pegel() { printf 'Pegel Rhein\nDatum;Zeit;Wert;Status\n'; seq -f '31.01.2026;08:00;%g;G' "$1" "$2"; echo ENDE; }
    toa5 100 199 > makes/avon/a.dat
    toa5 160 259 > makes/avon/b.dat
    pegel 100 199 > makes/rhein/a.txt
    pegel 130 229 > makes/avon/stray.txt
    pegel 160 259 > makes/rhein/c.txt
    cat > layouts.txt <<'END'
    [campbell]
    marker "TOA5"
    header-lines 2
    value-field 2

    # Our German loggers
    [pegel]
    marker Datum;Zeit
    header-lines 2
    footer-prefix ENDE
    value-field 3
    END
    survey makes --layouts layouts.txt

That prints:

    5 downloads with 500 readings, in 2 chains
    4 to keep, 1 redundant

    Layouts
      campbell: 2 downloads, first avon/a.dat
      pegel: 3 downloads, first avon/stray.txt
      no layout: 0 downloads

    Chain 1: avon
      keep       avon/a.dat: 100 readings
      keep       avon/b.dat: 100 readings, continues avon/a.dat (40 shared)

    Chain 2: rhein
      keep       rhein/a.txt: 100 readings
      redundant  avon/stray.txt: 100 readings, contained in rhein/a.txt + rhein/c.txt
      keep       rhein/c.txt: 100 readings, continues rhein/a.txt (40 shared)

    Shelved under the wrong station
      avon/stray.txt belongs under rhein, which has 2 of the 3 downloads in chain 2

`[NAME]` begins a layout, and a name has ASCII letters, digits and hyphens. A setting is a word, one space, and then its value, which is exactly the rest of the line. The words are `marker`, `header-lines`, `header-prefix`, `footer-prefix`, `separator` and `value-field`. All but `marker` mean what the options do. Markers and prefixes can be repeated, and each layout needs a marker. Blank lines, and lines that begin with `#`, are ignored. A mistake is refused, with its file and line.

A layout matches a download if each of its markers appears, exactly, within one of the download's first 50 lines, counting blank ones. A marker is plain text, in the download's own encoding, and case and spaces count. It can't span two lines, and never matches a file that's in UTF-16 or isn't text. The first match in the file reads it, and settings that it leaves out have their defaults, whatever the command line says. With no match, the command line's options apply. `--min-overlap` and `--station-depth` serve the whole archive. The layouts file may be in the archive, and then it isn't surveyed.

Downloads with different layouts are compared like any others, since a copy may have lost its header. But what they share has to be long as each of the two is read. Where layouts pick different values from the same readings, an extra file may be kept.

## Speed

On four cores, 8,000 files with 40 million readings (660 MB, already cached) took 2 seconds and 2 GB. Every two downloads that overlap are compared, so 1,000 files of 8,000 readings that all overlap took 5 to 10 seconds, and twice as many of twice the size took ten times as long.

The time for a comparison depends mostly on the shorter of the two, so a corrected record of 3 million readings beside 10,950 of its downloads took a few seconds at most, whatever its name or layout. It takes longer if the same stretch of readings comes many times in the record, as it can with no dates.

Each different choice of separator and value field takes another pass over the archive, so with four, the 8,000 files above took 4 to 5 seconds. Two copies that diverge take about ten times as long to compare if they differ in that choice.

## The proofs and tests in detail

The proofs are about a run that finishes, and take Stet's own libraries as given. A stretch is long if it counts for `--min-overlap` readings or more, and one that two downloads share has to be long as each of them is read.

### What's redundant

The check on every run is that all the readings of a redundant download appear, in order, in downloads that are kept. Each of those, once lined up with it, agrees with it wherever both have a reading, and shares a long stretch with the next. Where a kept download takes its place in a long part of an overlap, that part is long by the layouts of the two downloads that now share it.

These are proved to follow from that check, whether a list is printed or handed over to be saved:
- Removing the redundant files breaks no chain, whatever their layouts.
- Removing the files that `--list redundant` names loses no reading, and it names only files that were read. If the printing fails partway, that holds for the whole paths that were printed. It takes for granted that different files have different paths.
- The files that `--list keep` names hold every reading, if the exit code is 0.
- On the same terms, a file that's marked as UTF-16, or isn't text, is always on `--list keep`, and never on `--list redundant`. It's never relied on to hold a reading.

It's only tested that the check passes, and that anything is found redundant at all. So is that no smaller set would do, where all copies agree, lines don't repeat and layouts pick the same values. That's compared with trying every set.

### Reading the files

It's proved that:
- A file is read by the first layout whose markers are all in its first 50 lines, or else by the command line's. Its name plays no part, and nor does a layout that doesn't match it.
- A file's readings are exactly its lines between the header and the footer, apart from blank lines, in order. A file that's marked as UTF-16, or isn't text, has none.
- Only blank lines, and those that a file's own layout declares, are in its header or footer. `--header-lines` never ignores a line that looks like the first reading.

It's only tested that each file is read whole and once, that nothing in a recycle bin is read, and that a file that isn't surveyed is named and never relied on. Reading the archive is tried with each call to the disk failing in turn. Reading the options and the layouts file, passing them on to the survey, and telling that file from a download are only tested too.

### Overlaps and chains

It's proved that:
- Every overlap that's found is the same readings in both downloads, byte for byte. It's long, and isn't one repeated value. With no value field named, that's so whichever field is really the value, unless that field is taken for a date or a time.
- A value is never empty, and only two neighboring readings that both have one make a change. So a line with no known value adds nothing to what a stretch counts for.
- Two downloads that share a long stretch are always in one chain, whatever their layouts. Only overlaps hold a chain together, and no download is in two.

All that's said about long stretches rests on how a line is divided into fields, which of them are dates or times, and that the value is then the right one. Those are only tested, and so are the order of a chain and which way repeating readings are lined up.

Overlaps, a whole archive's chains and what's kept are also compared with slow models. That's done on readings with times, unknown values, dry spells, damage and different value fields, at small minimums and at 32. All of the test data is made up.

### The lists, the report and saving

It's proved that:
- Each `--list` has exactly the paths of the downloads with its verdict, one to a line, or with a NUL after each under `-0`. Without `-0`, a list is refused if a path has a line break in it. Spelling a file's path is only tested.
- If one of a station's chains is undated, each of its breaks is given a remark. Finding the station's chains and the readings at their ends, reading a date and printing the remark are only tested.
- Without `--output`, the program writes no file, apart from its standard output and error.
- With `--output`, nothing goes to standard output. The program tries to save only the whole output, only in FILE, and only after checking that FILE is outside the archive. The exit code is 0 or 1 just when the save reports success.

It's only tested that:
- The report shows the chains and verdicts that were found, with the right counts, breaks, stations and divergences. That removing the redundant files hides no disagreement is tested only on lines that don't repeat, in one layout.
- `--output` leaves FILE whole or as it was. That's tried with a kill, a power cut and a failure at each call to the disk, with a full disk, and with two surveys at once.
- A FILE in the archive is refused, whichever links lead there. A bind mount is only imitated, and one of a single file, of a hidden folder in the archive or of a folder inside a recycle bin, isn't noticed.
- A pipe gets only whole paths, of up to 4 KB, if the survey is killed. Output that's redirected to a file on a full disk can still end with part of a path, so save a list by `--output`.
