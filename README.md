# snowpack

Prints each basin's snowpack as a percentage of its median for a date. It reads one file for each network of stations, several at once.

Build it with `stet build`, and try it on the made-up files in example/:

    $ tmp/main --date 2027-04-01 --basins example/basins.txt example/courses.txt example/automated.txt
    Basin    Index  Current mm  Median mm  Counted      Left out
    Animas    103%         820        800  07M12        632:CO:SNTL (no median)
                                           713:CO:SNTL
    Dolores    94%         470        500  713:CO:SNTL  08M07 (no current value)
    Gila         -          12          0  08S01        -

A station counts only if it has both a current value and a median, and isn't [withdrawn](#withdrawing-a-station). The index is rounded half up, and is `-` if the median sum is zero.

The options may come in any order, before or after the networks' files. An option that's given more than once is refused, even with the same value. An ordinary file may be named more than once as a network's, and counts at each place where it's named. A pipe or a terminal that's named more than once is refused, under any names, even if one of them is the basins file's.

## Values from near the date

`--within DAYS` also uses the records from up to DAYS days before or after the date, by the real calendar. DAYS is a whole number from 0 to 15. Without the option it's 0, and only the date counts.

    $ tmp/main --date 2027-04-01 --within 5 --basins example/basins.txt example/courses.txt example/automated.txt
    Basin    Index  Current mm  Median mm  Counted                   Left out
    Animas    104%        1330       1280  07M12                     -
                                           632:CO:SNTL (2027-03-30)
                                           713:CO:SNTL
    Dolores    94%         660        700  713:CO:SNTL               -
                                           08M07 (2027-03-27)
    Gila         -          12          0  08S01                     -

A value goes with the station's median for the day on which it was measured, or else with its median for the date. A station counts by one day alone: the nearest that has a value and a median to go with it, or the earlier of two that are equally near. That day is shown after its id, unless it's the date.

Here 08M07 was surveyed five days early, and uses its median for 04-01. 632:CO:SNTL has a value on the date but no median for it, so it counts by March 30, which has both.

| Left out with | When the station has |
|-|-|
| `withdrawn` | a withdrawal in the window, whatever else it has or lacks |
| `no median` | a value in the window, but no median to go with any |
| `no current value` | no value in the window, but a median for the date |
| `no current value or median` | no value in the window, and no median for the date |

## Withdrawing a station

When a station's reading is bad and nobody knows the true value, withdraw it with a line in any network's file. It has just these three fields:

    713:CO:SNTL  withdrawn  2027-04-01

A withdrawal for a day in the window takes the station out of both sums, in each of its basins:

    $ tmp/main --date 2027-04-01 --basins example/basins.txt example/courses.txt example/automated.txt example/withdrawals.txt
    Basin    Index  Current mm  Median mm  Counted  Left out
    Animas    117%         350        300  07M12    632:CO:SNTL (no median)
                                                    713:CO:SNTL (withdrawn)
    Dolores      -           0          0  -        713:CO:SNTL (withdrawn)
                                                    08M07 (no current value)
    Gila         -          12          0  08S01    -

The station doesn't fall back on another day that's as near to the date or farther. No value or correction undoes a withdrawal, wherever it's written, so to lift one, delete its line. Writing it twice is the same as writing it once, and one for a day outside the window does nothing. One in the window for a station that's in no basin is named on standard error. A withdrawal doesn't change the exit code.

**There's one exception,** since widening the window never drops a station that was counted. A station still counts if a day that's nearer to the date than all of its withdrawals has a value and a median to go with it. So one that's withdrawn for March 29 still counts by its value for April 1, even with `--within 5`. A withdrawal for the date itself always takes it out. Each station that counts despite a withdrawal in the window is named once on standard error, with the day by which it counts:

    snowpack: 713:CO:SNTL: counts by 2027-04-01, though withdrawn for a farther day

## The files

The basins file lists each basin's stations. A station may be in several basins. Its id is made of ASCII letters, digits and `: - _ .`, and isn't a lone `-`.

    Dolores = 713:CO:SNTL 08M07

Every network's file has the same format: one record on each line, in whole millimetres of water. A median is for that day of every year.

    713:CO:SNTL  median      04-01       500 mm
    713:CO:SNTL  current     2027-04-01  740 mm
    713:CO:SNTL  correction  2027-04-01  470 mm
    713:CO:SNTL  withdrawn   2027-04-01

Records for days outside the window aren't used. A correction replaces its own day's current value, whichever file it's in. Between two records of one kind for one day, the later line wins, or the one in the file that's named later. Both sorts of file may have blank lines, and lines that begin with `#`.

**Ids must be unique across networks,** since an id means the same station in every file. Only one sort of clash is noticed: two `current` lines, in one file or in two, that give different amounts for the day by which a station counts. The later line still wins, and unless that day has a correction, the station is named once on standard error:

    snowpack: 713: different current values for 2027-04-01

Nothing is said if the medians or the corrections differ, or if one network gives the value and another the median. Neither this warning nor the one about a withdrawal changes the table or the exit code.

The basins file is read first, and then as many networks' files at once as there are cores. So named pipes that are all filled by one writer should be filled in the order in which they're named, or the run may wait forever. If the basins file is one of them, fill it before the rest.

If an ordinary file of either sort is changed while it's being read, the command names it and prints no table. But **a half-written file that stands still while it's read can't be told from a whole one,** and a download leaves one whenever it pauses. Even `cp` leaves an empty one for a moment. So to refresh a file safely, write it under another name in the same folder, and move it into place once it's complete. A run then gives the old version's table or the new one's.

    cp download/automated.txt automated.new && mv automated.new automated.txt

| Exit code | Meaning |
|-|-|
| 0 | The table was printed. |
| 1 | The table was printed without some rejected lines, which are listed on standard error. |
| 2 | There's no table, because an option is wrong or repeated, a pipe or a terminal is named twice, the basins file is wrong, or a file couldn't be read or changed while it was read. |
| 3 | The table couldn't be written. |

## What's proved, and what's tested

Each step below is proved by itself. That the command joins the steps up correctly is only tested, and the proofs say nothing of a run that crashes.

Proved:
- **A line of a network's file** is accepted exactly when it has the five fields above, or a withdrawal's three, each of them valid. The record then has the station, kind, date and any amount that were written. Any other line is rejected, unless it's a comment or blank.
- **A valid line of a network's file that was cut short** never passes for a different record. But nothing notices whole lines that are missing, or an id that was cut short in the basins file.
- **A record is used** exactly when it has the date of a day in the window, or that day's month and day if it's a median. It's used for that day alone.
- **A line of the basins file** adds its stations to its basin, and changes no other. A bad line makes reading the file fail.
- **A record that's used is sent** once to each basin that lists its station, and to no other. A basin has just the stations that were listed for it. The table's figures are taken only after every file has been read, at the last place where it's named and at no other. Telling which names are one file is only tested.
- **For each day, a station keeps** its last correction, or else its last value, and its last median. "Last" goes by file and line, whichever file is read first. A value is replaced, and never added to.
- **A station counts** exactly when some day has a value and a median to go with it, and is nearer to the date than all of the station's withdrawals. It counts by the nearest such day, or the earlier of two. Basins that got the same records for it, in any order, count it by the same day, value and median.
- **A withdrawn day's value never counts,** in whatever order the records come. Nor does the value of a day that's as far from the date or farther, but a nearer day's still can. A second copy of a withdrawal changes nothing.
- **A wider window** keeps the narrower one's records, on the same days, and adds only farther ones. Those never drop a station that was counted, or change its day, its value or its median, even if they're withdrawals.
- **A basin's two sums** are over exactly the stations that count, each with its one value and that value's median. The basin lists those stations as counted, each with its day. It lists every other one as left out, and picks the reason that fits, which is a withdrawal whenever there is one.
- **A station that counts gets a warning** about a withdrawal exactly when it has one in the window. It gets one about different values exactly when the day by which it counts has two `current` lines with different amounts, and no correction. Neither depends on the order in which the records come. The list of warnings has each of these once, with that day, and no others.
- **The index** is the nearest whole percentage, with a half rounded up, and is absent exactly when the median sum is zero.
- **A basin's rows** have its index, its sums and its two lists of stations, each under its own heading. A counted station has its day after its id exactly when that isn't the date. The Counted column has a lone dash only if no station was counted.

Only tested:
- The joins between the steps. These include passing on the options, reading every line of each file, keeping all that the basins file listed, matching each basin to the records that are sent to it, and putting the rows together into the table.
- That each rejected line is listed on standard error, with the right reason, that stations in no basin are named there, and that the warnings are printed there.
- The words that are printed for why a station is left out, the wording of messages, and the exit codes.
- Which spellings are the same basin's name, and the order of a basin's stations.
- That no table is printed when an option is repeated, or DAYS isn't from 0 to 15.
- That a file which changes while it's read is refused, and that one which is replaced by `mv` gives one version's table. Six sorts of change are tried before each of a run's file operations, and three on a real disk.
- That a pipe or a terminal that's named twice is refused without a wait. This is tried on real ones, under several names each.
- That nobody sees a record half applied, even one that moves a station to another day or withdraws it, and that records which arrive together act as if they came one at a time. This is tried under many simulated orders of tasks, with a station that's in three basins.
- That the networks are read at the same time, which is tried with two named pipes, and that a run with more pipes than cores finishes if they're filled in order.

To test the first four of those, the command's exit code and every byte of its output are compared with a simple model's. The basins files, dates, windows and networks are generated, and have withdrawals, bad lines, mixed line ends and look-alike basin names too. Wrong or repeated options, a wrong basins file and failures to read or write are tried by fixed cases and simulated faults.

Checked at run time: that a basin is only given its own stations' records, and that its sums fit in their 128-bit integers. Each ordinary file is read a second time, and has to have the same checksum, size and modification time.
