# Reviews

## 2027-01-09, at 3d59b0e

Four bugs, none of which loses a reading.

Tried on the built program:
- 10,000 random archives with changed, missing, repeated and cut lines, compared with a model in Python, and surveyed again without the redundant files. No reading was lost, no chain was parted or broken, and the right one of two identical copies was kept.
- A gauge's whole record in one file beside its downloads, an archive inside an archive, files replaced during a run, 600 odd names, a path of 6 KB, overlaps of 31 and 32, and the largest numbers that the options take.
- `--output` with odd paths, links into and out of the archive, closed or full standard streams, a size limit, eight runs at once and 150 kills. FILE was always whole or as it was.

Not tried: another user's permissions, bind mounts, and an archive larger than memory.

### Bugs

This makes the input for the first three:

```python
import datetime, os
t0 = datetime.datetime(2026, 1, 1)
R = [f"{t0 + datetime.timedelta(minutes=15 * i):%Y-%m-%d %H:%M},{i * i % 997 / 1000:.3f}\n"
     for i in range(1050000)]
def put(path, lines):
    os.makedirs(os.path.dirname(path), exist_ok=True)
    open(path, "w").writelines(lines)

put("cut/avon/jan.csv", R[0:2900])
put("cut/avon/feb.csv", R[2976:5600] + ["2026-02-"])
put("cut/avon/mar.csv", R[5664:8600])

put("block/avon/a.csv", R[0:1000])
put("block/avon/b.csv", R[300:500] + R[980:1200])
put("block/avon/c.csv", R[1200:2000])

for i in range(3640):
    put(f"slow/avon/{i}.csv", ["Logger X\n"] + R[i * 288:i * 288 + 2000])
put("slow/avon/all.csv", [r if i % 1500 else r[:17] + "9.999\n" for i, r in enumerate(R)])
put("./layouts.txt", ["[x]\n", "marker Logger X\n", "header-lines 1\n", "value-field 2\n"])
```

1. **A last line that's cut off within its date gives a false break.** Run `survey cut`. Every whole reading begins with a date, so by NOTES.md the breaks are in order of date: January to February, and February to March. That's what's printed without the cut line. With it, the report says with no warning that a break runs from `jan.csv:2900: 2026-01-31 04:45` to `mar.csv:1: 2026-03-01 00:00`, as if February were missing. It then puts February after March, and says that "their order isn't known".

2. **A break begins before its chain's last reading.** Run `survey block`. b.csv lacks a block, and takes up again 20 readings before the end of a.csv. Chain 1 ends at `b.csv:420: 2026-01-13 11:45`, just 15 minutes before c.csv begins. The report says `ends avon/a.csv:1000: 2026-01-11 09:45`, so two days that a kept file of that chain holds are shown as missing. NOTES.md lets a missing block upset the order in which a chain is listed, but not where it ends. The random archives showed the same at a chain's beginning.

3. **A corrected record beside its downloads takes minutes with `--layouts`.** all.csv is a gauge's whole record, with no header and one value in 1,500 corrected, and the archive has 8 million readings. `survey slow --header-prefix Logger` takes 1.8 seconds. `survey slow --layouts layouts.txt` gives the same findings in 198 seconds, on four cores, and takes 0.4 without all.csv. It should take seconds: README.md allows about ten times as long for such copies, and this is over a hundred.

4. **The next save doesn't always remove a draft.** Start two surveys with the same `--output f`, stop each by SIGSTOP once its draft appears, and kill both. Then run one to the end. README.md says that the next save removes a killed survey's draft, but the second one, `.f.HASH-2.saving~`, is still there. FILE itself is right.

### Known gaps, for the owner to decide

README.md or NOTES.md names each of these, apart from the last two. Each was seen, with exit code 0.

A file can be called redundant though it has readings that no other has:
- With `--header-lines 2`, a copy that has no header and begins with the levels -0.002 and -0.001, and then positive ones, loses those two. Of these three, this needs the least bad luck.
- `marker CR` matches the note `# SCREEN cleaned`, and that layout's `header-lines 4` takes three flagged readings.
- `--footer-prefix E` takes last readings that begin with the flag `E`.

Two dry gauges are joined, and one's file is called redundant, if their lines are like:
- `2026-01-31 08:15,0.00`, with the level left empty in every fourth line. If spaces divide the lines and a record number follows, it happens even with `--separator space --value-field 2`.
- `2026-01-31 08:15,17,-99999999`, `2026-01-31T08:15 0,00 134` or `2026-01-31,0815`.

Others:
- `--layouts f --output f` replaces the layouts file with the report, without a word.
- A station's folder that's a symbolic link is on neither list, so a copy made from `--list keep` lacks it. Only standard error says so.
- Two copies of one download under the wrong station outvote one under the right station, which is then reported as misfiled.
- With no times in the lines, two copies that begin and end with the same 40 values are said to continue one another, and a difference in the middle isn't reported.
- UTF-16 with no byte order mark shows false divergences.
- Without `-0`, a path with a space in it is listed. If `avon/visit 2` is redundant, `--list redundant | xargs rm` removes `avon/visit`, which was the one to keep. README.md's own example uses `-0`, and is safe.
- A file of random bytes in a station's folder, standing in for a photo, is a chain of its own, and gives that station a break.
