# Reviews

## 2027-01-09, at 3d59b0e

Four bugs, none of which loses a reading.

Tried on the built program:
- 10,000 random archives with changed, missing, repeated and cut lines, compared with a model in Python, and surveyed again without the redundant files. No reading was lost, no chain was parted or broken, and the right one of two identical copies was kept.
- A gauge's whole record in one file beside its downloads, an archive inside an archive, files replaced during a run, 600 odd names, a path of 6 KB, overlaps of 31 and 32, and the largest numbers that the options take.
- `--output` with odd paths, links into and out of the archive, closed or full standard streams, a size limit, eight runs at once and 150 kills. FILE was always whole or as it was.

Not tried: another user's permissions, bind mounts, and an archive larger than memory.

### Bugs

This makes the input for the first three:

```python
import datetime, os
t0 = datetime.datetime(2026, 1, 1)
R = [f"{t0 + datetime.timedelta(minutes=15 * i):%Y-%m-%d %H:%M},{i * i % 997 / 1000:.3f}\n"
     for i in range(1050000)]
def put(path, lines):
    os.makedirs(os.path.dirname(path), exist_ok=True)
    open(path, "w").writelines(lines)

put("cut/avon/jan.csv", R[0:2900])
put("cut/avon/feb.csv", R[2976:5600] + ["2026-02-"])
put("cut/avon/mar.csv", R[5664:8600])

put("block/avon/a.csv", R[0:1000])
put("block/avon/b.csv", R[300:500] + R[980:1200])
put("block/avon/c.csv", R[1200:2000])

for i in range(3640):
    put(f"slow/avon/{i}.csv", ["Logger X\n"] + R[i * 288:i * 288 + 2000])
put("slow/avon/all.csv", [r if i % 1500 else r[:17] + "9.999\n" for i, r in enumerate(R)])
put("./layouts.txt", ["[x]\n", "marker Logger X\n", "header-lines 1\n", "value-field 2\n"])
```

1. **A last line that's cut off within its date gives a false break.** Run `survey cut`. Every whole reading begins with a date, so by NOTES.md the breaks are in order of date: January to February, and February to March. That's what's printed without the cut line. With it, the report says with no warning that a break runs from `jan.csv:2900: 2026-01-31 04:45` to `mar.csv:1: 2026-03-01 00:00`, as if February were missing. It then puts February after March, and says that "their order isn't known".

2. **A break begins before its chain's last reading.** Run `survey block`. b.csv lacks a block, and takes up again 20 readings before the end of a.csv. Chain 1 ends at `b.csv:420: 2026-01-13 11:45`, just 15 minutes before c.csv begins. The report says `ends avon/a.csv:1000: 2026-01-11 09:45`, so two days that a kept file of that chain holds are shown as missing. NOTES.md lets a missing block upset the order in which a chain is listed, but not where it ends. The random archives showed the same at a chain's beginning.

3. **A corrected record beside its downloads takes minutes with `--layouts`.** all.csv is a gauge's whole record, with no header and one value in 1,500 corrected, and the archive has 8 million readings. `survey slow --header-prefix Logger` takes 1.8 seconds. `survey slow --layouts layouts.txt` gives the same findings in 198 seconds, on four cores, and takes 0.4 without all.csv. It should take seconds: README.md allows about ten times as long for such copies, and this is over a hundred.

4. **The next save doesn't always remove a draft.** Start two surveys with the same `--output f`, stop each by SIGSTOP once its draft appears, and kill both. Then run one to the end. README.md says that the next save removes a killed survey's draft, but the second one, `.f.HASH-2.saving~`, is still there. FILE itself is right.

### Known gaps, for the owner to decide

README.md or NOTES.md names each of these, apart from the last two. Each was seen, with exit code 0.

A file can be called redundant though it has readings that no other has:
- With `--header-lines 2`, a copy that has no header and begins with the levels -0.002 and -0.001, and then positive ones, loses those two. Of these three, this needs the least bad luck.
- `marker CR` matches the note `# SCREEN cleaned`, and that layout's `header-lines 4` takes three flagged readings.
- `--footer-prefix E` takes last readings that begin with the flag `E`.

Two dry gauges are joined, and one's file is called redundant, if their lines are like:
- `2026-01-31 08:15,0.00`, with the level left empty in every fourth line. If spaces divide the lines and a record number follows, it happens even with `--separator space --value-field 2`.
- `2026-01-31 08:15,17,-99999999`, `2026-01-31T08:15 0,00 134` or `2026-01-31,0815`.

Others:
- `--layouts f --output f` replaces the layouts file with the report, without a word.
- A station's folder that's a symbolic link is on neither list, so a copy made from `--list keep` lacks it. Only standard error says so.
- Two copies of one download under the wrong station outvote one under the right station, which is then reported as misfiled.
- With no times in the lines, two copies that begin and end with the same 40 values are said to continue one another, and a difference in the middle isn't reported.
- UTF-16 with no byte order mark shows false divergences.
- Without `-0`, a path with a space in it is listed. If `avon/visit 2` is redundant, `--list redundant | xargs rm` removes `avon/visit`, which was the one to keep. README.md's own example uses `-0`, and is safe.
- A file of random bytes in a station's folder, standing in for a photo, is a chain of its own, and gives that station a break.

## 2027-01-09, second review, at 4bfb0f4

Five more bugs. The first puts a station's only file on the redundant list. The code hasn't changed since the review above, so its four bugs are still open.

Tried on the built program, where that review didn't look:
- 40,000 random archives read by two layouts, with headers, footers, blank lines, CR LF and damage, half of them with no times. None crashed or lost a reading, and removing the redundant files split no chain. Every quoted line was at the line number given. Where lines had times, no divergence after a long stretch was left out.
- 3,000 runs with `--output` in which `strace` made a system call fail, once or from then on, with errors that include a denied permission and a full disk. FILE was as it had been after exit code 2 or 3, and whole after 0. After 1, what wasn't read was named. A draft stayed only where the calls kept failing.
- An archive and a FILE reached by `link/..`, empty and dashed arguments, a layouts file from a pipe, and FILE's owner, group and ACL, which were kept.
- The same files under other names, thousands of copies of one download, and a file larger than memory.

Not tried: running as another user, and bind mounts.

### Bugs

This makes the input for all five:

```python
import datetime, os
t0 = datetime.datetime(2026, 1, 1)
def at(minutes): return t0 + datetime.timedelta(minutes=minutes)
def put(path, lines):
    os.makedirs(os.path.dirname(path), exist_ok=True)
    open(path, "w").writelines(lines)

dry = []
for day in range(20):
    dry += [f"{at(1440 * day):%Y-%m-%d}\n"] + [f"{at(15 * i):%H:%M},0.000\n" for i in range(96)]
put("days/avon/a.csv", dry)
put("days/wye/a.csv", dry)

V = [f"{1 + i / 1000:.3f}\n" for i in range(4000)]
V[100:140] = V[3500:3540] = ["0.410\n", "0.411\n"] * 20
put("flicker/avon/a.csv", V[:3000])
put("flicker/avon/b.csv", V[1000:2000] + ["9.999\n"] + V[2001:])

for month, first in [(10, 10), (11, 1), (12, 10)]:
    put(f"dates/avon/{month}.csv",
        [f"2026/{month}/{day} {hour}:00,{day}.{hour}\n" for day in range(first, 25) for hour in range(24)])

R = [f"{at(5 * i):%Y-%m-%d %H:%M},{i * i % 997 / 1000:.3f}\n" for i in range(3155000)]
for i in range(8760):
    put(f"same/avon/{i:04}.csv", R[:100])
for i in range(10950):
    put(f"whole/avon/d{i}.csv", R[i * 288:i * 288 + 600])
put("whole/avon/all.csv", [r if i % 500 else r[:17] + "9.999\n" for i, r in enumerate(R)])
```

1. **Two dry gauges are joined if each day's date has a line of its own.** Run `survey days --separator comma --value-field 2`. Every level in both files is 0.000, none is missing, and the options are right. So by SPEC.md and rule 3 of NOTES.md, neither file can be joined, and both are kept. The program puts them in one chain and calls `wye/a.csv` redundant, so a clean-up leaves wye with no record of those 20 days. It does the same with no options. This is close to the known gap about an empty level, but it needs no fault in the logger or its data.

2. **A real divergence is left out and two false ones are shown, depending on the files' names.** Run `survey flicker`. The lines have no times. The two files share 2,000 readings, of which one differs, and outside that overlap each has a spell of 40 in which the level flickers. The report should give `a.csv:2001: 3.000` against `b.csv:1001: 9.999`. It never mentions those. It says that the copies diverge at `a.csv:100` and `a.csv:141`, where they don't overlap at all, and lists b.csv as the earlier. Rename a.csv to c.csv, and the report is right, though README.md says that it goes by contents and not by names. No way of lining them up is free of disagreement, so this isn't the known gap about a short clean overlap.

3. **Dates with no leading zeros give a false break.** Run `survey dates`. Its three undamaged files are from October, November and December, with dates such as `2026/10/10` and `2026/11/1`. The breaks should be October to November and November to December, or else all be marked as of unknown order. The report says with no warning that one runs from `2026/10/24 23:00` to `2026/12/10 0:00`, as if November were missing, and then puts November last. That's the wrong answer of bug 1 in the review above, but with no line cut off.

4. **An archive of 20 MB takes 8.8 GB of memory.** Run `survey same`. It has 8,760 copies of one download of 100 readings, as from a stopped logger that was polled hourly for a year. README.md says that an archive needs about three times its size unless its lines are very short, and these have 23 bytes. It warns that many overlaps take time, but not memory. The answer is right, after 34 seconds, but took over 400 times the archive's size, which is more than many laptops have. With 4,000 copies it took 1.7 GB.

5. **A corrected record beside its downloads takes minutes without `--layouts` too.** Run `survey whole`. It has 30 years of daily downloads, and the whole record with one value in 500 corrected, which makes 10 million readings. It should take seconds, as README.md gives 2 for 40 million. It took 163 seconds on four cores. With all.csv renamed to whole.csv it took 28, and without that file, less than one.

### Known gaps, for the owner to decide

Each of these follows from a rule or a limit in README.md or NOTES.md, and each was seen.

The clean-up can remove the files that a user would want to keep:
- After `tar cf backup.tar avon wye` at the top of the archive, every download of both stations is redundant, "contained in backup.tar". The two gauges become one chain, wye's files are said to belong under avon, and avon's real break is no longer shown.
- A recycle bin whose name has no leading dot is surveyed. `avon/#recycle/a.csv` comes first by name, so it's kept, and `avon/a.csv` is redundant.

Others:
- If February's only download is under avon and also under wye, its chain is tied, and avon is shown with a break from January to March, though it has February.
- A circular memory that's saved in the order that it's stored, with its newest readings first, is accepted without a word. It was said to continue a copy with which it shares 900 readings, and the one that differs wasn't reported.
- One file that's larger than memory, such as a card's image, stops the whole survey with a stack trace and exit code 102, which README.md doesn't list. The file isn't named.
