# Notes

## Rules that must always hold
1. A station is in a basin's current sum exactly when it's in its median sum. It adds one day's value and that value's median, the same pair in all of its basins.
   - A day in the window can count if it has a value and a median to go with it, which is that day's own or else the date's. The station counts by the nearest such day to the date, or the earlier of two that are equally near.
   - A withdrawal rules out its own day and every day that's as far from the date or farther, and no value or correction undoes it. It spares the nearer days, because of rule 2.
2. Widening the window never drops a station that was counted, and never changes its day, its value or its median.
3. A correction replaces the station's earlier value for its own day, and never adds to it or touches another day's.
4. A line gives a whole record or is rejected. A line that was cut short never passes for a smaller value.
5. A record is used exactly when it's for a day in the window, and then it reaches each of its station's basins, and no other. Without `--within`, or with `--within 0`, the window is the date alone.
6. Nobody who reads the basins sees a record half applied: not one sum without the other, nor one of a station's basins without the rest, even when the record moves the station to another day.
7. The same files give the same table and the same warnings, whichever task runs first.
8. The index is the nearest whole percentage, with a half rounded up. It's absent exactly when the median sum is zero.
9. Every station of a basin is shown once, as counted or as left out. One that's left out is shown as withdrawn if it's withdrawn for any day in the window. If not, it's shown as lacking a median if it has any value in the window. Otherwise it lacks a current value, and a median too unless it has one for the date itself.
10. A station that counts can get two warnings, each once however many basins list it, and one that's left out gets neither. It gets one about a farther withdrawal exactly when it's withdrawn for a day in the window. It gets one about different values exactly when the day by which it counts has two `current` lines with different amounts and no correction. A warning changes neither the table nor the exit code.
11. No table is printed when an option is given more than once, or when a pipe or a terminal is named more than once, under any names. The run doesn't wait for the input of such a pipe or terminal.
12. No table is printed from an ordinary file that's seen to change while it's read, be it the basins file or a network's. Replacing a file by `mv` isn't such a change, and gives one version's table. So does a file that's named twice.

## Other rules
- Only one mistake in the command line is reported, so if several options are repeated, just the first repeat is named. Nothing after `--help` is read, so a repeat there, even of `--help`, gives the help and exit code 0.
- DAYS may be written with a sign or leading zeros, so `+3` and `03` both mean 3.
- A line ends with LF, CR LF or CR, and a file may mix them. A byte-order mark is skipped at the start of a file. Further down a network's file, its line is rejected.
- Capitals matter in a station id.
- The warnings of rule 10 come after the messages about the files' lines, in the order in which their stations are first listed as counted. If a station gets both, the one about a withdrawal comes first.
- A file is seen to change if its size or its modification time does, or if a second reading finds other bytes. So adding a line counts, as does `touch`, but `chmod` doesn't. A change after the file has been read doesn't stop the run.
- Which names lead to one file is decided as the run starts. An ordinary file is then read once, when its last place comes, and its bad lines are reported under each name. If two of its names are links that come to lead to different files during the run, that's refused as a change.
- The refusal of a pipe or a terminal has the first name that's a repeat. `/dev/tty` is a name of the run's own terminal, which is found the Linux way. `/dev/console` and `/dev/tty0` count as terminals of their own. Other devices, such as `/dev/null`, may be named twice.
- A bad line is reported even if it's for a day outside the window or for a station that's in no basin.
- An amount with a sign or a fraction is rejected, so a marker for "missing" such as -99.9 never counts. Zero is a value. No amount is refused as implausible, up to 2^63 - 1.
- A correction counts even if there was no earlier value. To change a median, write a later one.
- February 29 needs its own median, or the date's. In a year that has no February 29, a median for it isn't used.
- Dates run from 0000-01-01 to 9999-12-31, and a window stops there too.
- Basins and their stations are shown in the basins file's order. A basin may take several lines there, and a station that it lists twice counts once.
- A basin's name is compared and shown without invisible characters, with one plain space between its words, and with its accents composed (NFC). Capitals and accents matter. It can't begin with `#`.
