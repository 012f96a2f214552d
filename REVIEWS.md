# Reviews

## 2027-01-07, after withdrawals were added (8689e70)

One bug was found, which needs an unusual command line. The first question for the owner, below, is much likelier to hurt a forecaster.

### What was tried
- 4,000 random runs against a separate model, written from the documents. They had windows over New Year and February 29, ties, corrections, withdrawals, amounts up to 2^63 - 1, mixed line ends and files named twice. Every table, message and exit code agreed.
- Odd text and options: byte-order marks, UTF-16, control characters, ids such as `withdrawn` and `mm`, bad dates and windows, the first and last dates, the two sorts of file swapped, and the table piped back in.
- Files that were empty, missing, linked, cut at every byte, or replaced or rewritten while being read. Pipes that were slow or had no writer, and output that was full or closed.
- Size: 200,000 stations or basins, a station in 80,000 basins, 5,000 files, a million bad lines and 12 million records. None took over 5 s. Eight competing files gave the same table on one core and on four.

### Bugs
**1. A pipe that's named twice gives a wrong table, which changes from run to run.**

    echo 'G = A' > basins
    echo 'A median 04-01 500 mm' > medians
    awk 'BEGIN { for (i = 1; i <= 200000; i++) printf "A current 2027-04-01 %07d mm\n", i }' > values
    cat values | tmp/main --date 2027-04-01 --basins basins medians /dev/stdin /dev/stdin

The right answer is a current sum of 200000, since the later line wins, or else a refusal with exit code 2. README.md allows pipes and lets a file be named twice, and rule 4 in NOTES.md says that the same files give the same table.

On four cores, 18 of 30 runs gave an earlier line's value, such as 198656 or 190464, with no message and exit code 0. With lines of uneven length, the table was wrong too, and some 20 valid lines were rejected, with exit code 1. Naming the pipe once, or an ordinary file twice, gave the right answer.

### For the owner to decide
These follow README.md or NOTES.md, but each can give a wrong index.

1. **A withdrawal in the window can do nothing, without a word.** This is the open question in NOTES.md. A pillow with a median of 500 mm reports 9999 mm every day from March 29 to April 1, and the forecaster writes `A withdrawn 2027-03-29`. With `--date 2027-04-01 --within 5`, the basin shows 2000% with A counted, nothing on standard error, and exit code 0. The ticket says that a withdrawal for a day in the window takes the station out, and that "a failing sensor's other days are no better". The earlier ticket says that widening the window never drops a counted station. Both can't hold here, so which should give way? If the station stays in, should a message say so?
2. **A file that was cut short can pass for a whole one.** A network's file that's cut at the end of a line loses its later corrections and withdrawals: `current 9999` without its `correction 470` gave 2000% for 94%, with no message and exit code 0. The basins file can even be cut inside an id. After `North = S1 S12`, the line `South = S12` cut to `South = S1` gave 300% for 90%, just as quietly. Should files have an end mark?
3. **A comment can swallow a line.** If a file ends in a comment with no line end, and is joined by `cat` to one that begins `A withdrawn 2027-04-01`, A still counts. So it does after a comment that ends with a form feed, U+0085 or U+2028, and a basin written `#1 Creek = A` gets no row. Each gave exit code 0.
4. **A rejected withdrawal leaves the bad value in the table.** `A withdrawn 2027-04-01 # pillow failed` is rejected, as the ticket asks, with a message and exit code 1. But the table still counts A's 9999 mm, and has no sign of it for someone who sees only the table.

## 2027-01-07, a second look at the same code (457cc37)

One more bug was found, which needs a file to be overwritten during a run. The code hasn't changed, so the bug and the questions above still stand.

### What was tried
- Files overwritten in place at many moments of a run, with 900 to 20,000 stations. This found the bug.
- Input: records and all three line ends across the reader's buffer boundaries (1,170 files), a 6-million-line file with only CRs, a 200 MB line, random bytes, and 144,728 characters in basins' names, each both composed and decomposed.
- Pipes: 1,500 runs with up to 12 named pipes, written in small pieces, on 1 to 8 cores. Terminals, non-blocking pipes, process substitution, and input or output that stalled for two minutes.
- Surroundings: 12 signals during a read, a closed or full standard error, few file descriptors, odd file names, shortened options, 100,000 files, and 200,000 stations in no basin, whose message was whole.
- Locks: 16 competing files, with each station in up to 600 of 2,000 basins, gave the same table on 1 to 64 threads, and never hung. The slowest run took 23 s, with 64 threads on four cores.
- README.md's three examples and the owner's 22 cases all ran as shown.

### Bugs
**1. A network's file that's overwritten while it's read can give a table that mixes its two versions, with no warning.**

    awk 'BEGIN { for (s = 0; s < 20000; s++) {
      for (b = 0; b < 3; b++) print "G" b " = S" s > "basins"
      print "S" s, "median 04-01 100 mm" > "medians"
      print "S" s, "current 2027-04-01 100 mm" > "old"
      print "S" s, "current 2027-04-01 200 mm" > "new"
    } }'
    for i in $(seq 100); do
      cp old live
      (sleep 0.0$((i % 10)); cp new live) &
      tmp/main --date 2027-04-01 --basins basins medians live > out; echo $? $(awk 'NR == 2 { print $2 }' out)
      wait
    done

The right answer is the old file's 100%, the new file's 200%, or a refusal with exit code 2, which the program does give in some of these runs ("it's busy"). Nothing in between was ever in the file, and README.md doesn't warn against refreshing one during a run, as a scheduled download might.

On four cores, 47 of 200 runs gave an index from 106% to 197%, with no message and exit code 0.

A line that's in both versions can be lost too. Give S0 9999 mm, and let the two versions differ only in that `S0 withdrawn 2027-04-01` moves from the last line to the first. Each gives the same table, but 74 of 300 runs counted S0, against rule 14 in NOTES.md. Those runs exited with code 1, as for a rejected line, though neither version has a bad one.

Small files are at little risk: 5,000 stations were enough to show it, but 900 gave no mixture in 400 runs. Replacing the file with `mv` always gave one version's table.

### For the owner to decide
These follow README.md or NOTES.md, but each can give a wrong index, with no message and exit code 0.

1. **A correction with the wrong date leaves the bad value in.** A has a median of 500 mm and `current 2027-04-01 9999 mm`. If its correction to 470 mm is dated 2027-04-02, the day it was issued, or 2026-04-01 by a slip, then April 1 still shows 2000% for 94%, even with `--within 5` for the first. Should a correction that has no value to replace be named on standard error?
2. **Two networks that use the same id overwrite each other.** One has station `713` at 470 mm with a median of 500 mm, and another, named later, has its own `713` at 40 mm. The basin shows 8% for 94%, from one station's value and the other's median. Should it be reported when two files give different `current` values for one station and day?
3. **Look-alike punctuation splits a basin.** `San-Juan = A` and the same name with a Unicode hyphen (U+2010 or U+2011) gave separate rows, each with only its own stations' index. So did `Coeur d'Alene` with a straight and a curly apostrophe. The repeated row is the only sign. Should these count as one name?
