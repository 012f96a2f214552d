# snowpack

This command tells a water supply forecaster how each river basin's snowpack compares with its median for a date. It reads the records of snow courses and automated stations, and prints a table with an index for each basin.

**The index is one sum divided by another:** the sum of the stations' current values, divided by the sum of the same stations' medians, as a percentage. A station counts only if it has both a current value and a median, so the two sums always cover the same stations.

## The two sorts of file

**The basins file** lists each basin's stations. A station may be in several basins.

    Animas = 07M12 632:CO:SNTL 713:CO:SNTL
    Dolores = 713:CO:SNTL 08M07

**A network's file** holds the records of one network of stations, and you can give any number of these files. Each line has a station, a kind of record, a date, and an amount in whole millimetres of water.

    713:CO:SNTL  median      04-01       500 mm
    713:CO:SNTL  current     2027-04-01  740 mm
    713:CO:SNTL  correction  2027-04-01  470 mm

- A `median` is the station's median for that day of every year.
- A `current` line is the value that was measured on that date.
- A `correction` replaces that date's value, whichever file it's in. So this station's value is 470 mm.

Between two records of one kind for one station and day, the later line wins, or the one in the file that's named later. Both sorts of file may have blank lines, and comment lines that begin with `#`. A station's id is made of ASCII letters, digits and `: - _ .`, and isn't a lone `-`.

## Running it

Build it with `stet build`. Then give it a date, the basins file and the networks' files. These made-up ones are in example/:

    $ tmp/main --date 2027-04-01 --basins example/basins.txt example/courses.txt example/automated.txt
    Basin    Index  Current mm  Median mm  Counted      Left out
    Animas    103%         820        800  07M12        632:CO:SNTL (no median)
                                           713:CO:SNTL
    Dolores    94%         470        500  713:CO:SNTL  08M07 (no current value)
    Gila         -          12          0  08S01        -

Animas has two stations that count. Their values add up to 820 mm and their medians to 800 mm, which is 102.5%. The index is rounded to a whole number, and a half goes up. Gila has no index, because its medians add up to zero. The last column names the stations that are in neither sum, and says why.

The options may come in any order, before or after the networks' files. An option that's given more than once is refused, even with the same value.

| Exit code | Meaning |
|-|-|
| 0 | The table was printed. |
| 1 | The table was printed without some rejected lines, which are listed on standard error. |
| 2 | There's no table, because an option is wrong or repeated, a pipe or a terminal is named twice, the basins file is wrong, or a file couldn't be read or changed while it was read. |
| 3 | The table couldn't be written. |

## Using values from near the date

A snow course isn't always surveyed on the date. `--within DAYS` also uses the records from up to DAYS days before or after it, by the real calendar. Those days are the *window*, and records for other days aren't used. DAYS is a whole number from 0 to 15. Without the option it's 0, and the window is the date alone.

    $ tmp/main --date 2027-04-01 --within 5 --basins example/basins.txt example/courses.txt example/automated.txt
    Basin    Index  Current mm  Median mm  Counted                   Left out
    Animas    104%        1330       1280  07M12                     -
                                           632:CO:SNTL (2027-03-30)
                                           713:CO:SNTL
    Dolores    94%         660        700  713:CO:SNTL               -
                                           08M07 (2027-03-27)
    Gila         -          12          0  08S01                     -

A value goes with the station's median for the day on which it was measured, or else with its median for the date. A station counts by one day alone: the nearest that has a value and a median to go with it, or the earlier of two that are equally near. That day is shown after its id, unless it's the date.

Here 08M07 was surveyed five days early, and uses its median for 04-01. 632:CO:SNTL has a value on the date but no median for it, so it counts by March 30, which has both.

| A station is left out with | When it has |
|-|-|
| `no median` | a value in the window, but no median to go with any |
| `no current value` | no value in the window, but a median for the date |
| `no current value or median` | no value in the window, and no median for the date |
| `withdrawn` | a [withdrawal](#withdrawing-a-station) in the window, whatever else it has or lacks |

## Withdrawing a station

When a station's reading is bad and nobody knows the true value, withdraw it with a line in any network's file. The line has just these three fields:

    713:CO:SNTL  withdrawn  2027-04-01

A withdrawal for a day in the window takes the station out of both sums, in each of its basins:

    $ tmp/main --date 2027-04-01 --basins example/basins.txt example/courses.txt example/automated.txt example/withdrawals.txt
    Basin    Index  Current mm  Median mm  Counted  Left out
    Animas    117%         350        300  07M12    632:CO:SNTL (no median)
                                                    713:CO:SNTL (withdrawn)
    Dolores      -           0          0  -        713:CO:SNTL (withdrawn)
                                                    08M07 (no current value)
    Gila         -          12          0  08S01    -

The station doesn't fall back on another day that's as near to the date or farther. No value or correction undoes a withdrawal, wherever it's written, so to lift one, delete its line. Writing it twice is the same as writing it once, and one for a day outside the window does nothing.

**There's one exception,** since widening the window never drops a station that was counted. A station still counts if a day that's nearer to the date than all of its withdrawals has a value and a median to go with it. So one that's withdrawn for March 29 still counts by its value for April 1, even with `--within 5`, and you get a warning. A withdrawal for the date itself always takes it out.

## Warnings

These go to standard error, and change neither the table nor the exit code.

A station that has a record or a withdrawal in the window, but is in no basin, is named with its file. That's how a mistyped id shows.

    snowpack: courses.txt: in no basin: 08N07

A station that counts despite a withdrawal in the window is named once, with the day by which it counts.

    snowpack: 713:CO:SNTL: counts by 2027-04-01, though withdrawn for a farther day

**Ids must be unique across networks,** since an id means the same station in every file. Only one sort of clash is noticed: two `current` lines, in one file or in two, that give different amounts for the day by which a station counts. The later line still wins, and unless that day has a correction, the station is named once.

    snowpack: 713: different current values for 2027-04-01

Nothing is said if the medians or the corrections differ, or if one network gives the value and another the median.

## Refreshing a file

If an ordinary file of either sort is changed while it's being read, the command names it and prints no table. But **a half-written file that stands still while it's read can't be told from a whole one,** and a download leaves one whenever it pauses. Even `cp` leaves an empty one for a moment. So to refresh a file safely, write it under another name in the same folder, and move it into place once it's complete. A run then gives the old version's table or the new one's.

    cp download/automated.txt automated.new && mv automated.new automated.txt

## Pipes, and files that are named twice

An ordinary file may be named more than once as a network's, and counts at each place where it's named. A pipe or a terminal that's named more than once is refused, under any names, even if one of them is the basins file's.

The basins file is read first, and then as many networks' files at once as there are cores. So named pipes that are all filled by one writer should be filled in the order in which they're named, or the run may wait forever. If the basins file is one of them, fill it before the rest.

## What's proved, and what's only tested

A rule that's *proved* has been shown by Stet's prover to hold for every input. A rule that's *tested* has only been tried on examples. Each step below is proved by itself. That the command joins the steps up correctly is only tested, and the proofs say nothing of a run that crashes.

### Proved

**Your lines are read as you wrote them.**
- A line of a network's file is used whole or rejected whole, and a valid one is never rejected.
- A record's line that was cut short never passes for a different record, such as one with a smaller amount. But nothing notices whole lines that are missing, or an id that was cut short in the basins file.
- A line of the basins file adds stations to its own basin alone, and a bad one is never skipped.

**Each record goes to the right place.**
- A record is used exactly when it's for a day in the window, and it's used for that day alone.
- It's sent once to each basin that lists its station, and to no other.
- The figures are taken only after every network's file has been read. A file that's named twice is read only at its last place, but telling which names are one file is only tested.

**Each station counts by the right value.**
- A correction replaces a value, and never adds to it. The later of two records of one kind wins, whichever file happens to be read first.
- A station counts exactly when the rules above say so, and by the day that they choose. Basins that got the same records for it, in any order, use the same value and median.
- A withdrawn day's value never counts, nor does that of a day that's as far from the date or farther.
- Widening the window never drops a station that was counted, or changes its day, its value or its median.

**The table adds up.**
- A basin's two sums cover exactly the stations that it lists as counted. Each of its other stations is listed as left out, for the reason that fits.
- The index is the nearest whole percentage, with a half rounded up. It's absent exactly when the median sum is zero.
- In a basin's rows, each figure and each station is in its own column, and a station that counts by another day has that day beside it.
- The warnings about a withdrawal and about different values are listed for just the stations that should get them, once each and with the right day. Printing them is only tested.

### Only tested

The command's exit code and every byte of its output are compared with those of a separate, simple model, on generated files that include withdrawals, bad lines, mixed line ends and look-alike basin names. That tests these things:
- The steps are joined up correctly. The options are passed on, every line is read, nothing that the basins file listed is lost, each basin gets the records that are sent to it, and the rows are put together into the table.
- Rejected lines, stations in no basin and warnings are printed on standard error.
- The messages, the reasons in the table and the exit codes are the right ones.
- Spellings of a basin's name that look alike are one basin, and its stations keep their order.

Fixed examples, simulated faults and runs on real files test the rest:
- There's no table after a wrong or repeated option, a wrong basins file or a failure to read, and a failure to write is reported.
- A file that changes while it's read is refused, and one that's replaced by `mv` gives one version's table. Six sorts of change are tried before each of a run's file operations, and three on a real disk.
- A pipe or a terminal that's named twice is refused without a wait.
- The networks are read at the same time, and a run with more pipes than cores finishes if they're filled in order.
- While the files are being read together, nobody sees one sum changed without the other, or one of a station's basins without the rest. Records that arrive together act as if they came one at a time.

### Checked on every run

A basin is only given its own stations' records, and its sums have to fit in their 128-bit integers. Each ordinary file is read a second time, and has to have the same checksum, size and modification time.
