# snowpack

Prints each basin's snowpack as a percentage of its median for a date. It reads one file for each network of stations, several at once.

Build it with `stet build`, and try it on the made-up files in example/:

    $ tmp/main --date 2027-04-01 --basins example/basins.txt example/courses.txt example/automated.txt
    Basin    Index  Current mm  Median mm  Counted      Left out
    Animas    103%         820        800  07M12        632:CO:SNTL (no median)
                                           713:CO:SNTL
    Dolores    94%         470        500  713:CO:SNTL  08M07 (no current value)
    Gila         -          12          0  08S01        -

A station counts only if it has both a current value and a median. The index is rounded half up, and is `-` if the median sum is zero.

## The files

The basins file lists each basin's stations. A station may be in several basins. Its id is made of ASCII letters, digits and `: - _ .`

    Dolores = 713:CO:SNTL 08M07

A network's file has one record on each line, in whole millimetres of water. A median is for that day of every year.

    713:CO:SNTL  median      04-01       500 mm
    713:CO:SNTL  current     2027-04-01  740 mm
    713:CO:SNTL  correction  2027-04-01  470 mm

Records for other days aren't used. A correction replaces the current value, whichever file it's in. Between two records of one kind, the later line wins, or the one in the file that's named later. Both sorts of file may have blank lines, and lines that begin with `#`.

| Exit code | Meaning |
|-|-|
| 0 | The table was printed. |
| 1 | The table was printed without some rejected lines, which are listed on standard error. |
| 2 | There's no table, because an option or the basins file is wrong, or a file couldn't be read. |
| 3 | The table couldn't be written. |

## What's proved, and what's tested

Proved:
- A basin's two sums are over exactly the stations that have both values, each taken once. Those are the stations that it lists as counted, and it lists every other one as left out.
- A station's value is kept or replaced, and never added to. A correction beats an ordinary value, and between two of a kind the later one wins. Two records leave a station the same in either order of arrival.
- The index of two sums is the nearest whole percentage, with a half rounded up, and is absent exactly when the median sum is zero.
- A line's fields are accepted only if there are all five, ending in `mm`, and the record then has the station, kind and amount that were written.

Only tested:
- Splitting a line into fields, accepting every valid line, and choosing records by date.
- Reading the basins file, and passing each record to all of its station's basins.
- That nobody sees a record half applied, and that concurrent records and corrections act as if they came one at a time. These run under many simulated orders of tasks.
- The reason that's given for leaving a station out, the printed table and the exit codes. The whole command is compared with a simple model, and run with simulated failures.

Checked at run time: that a basin is only given its own stations' records, and that its sums fit in their 128-bit integers.
