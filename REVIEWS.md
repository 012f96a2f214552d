# Reviews

## 2027-01-07, after withdrawals were added (8689e70)

One bug was found, which needs an unusual command line. The first question for the owner, below, is much likelier to hurt a forecaster.

### What was tried
- 4,000 random runs against a separate model, written from the documents. They had windows over New Year and February 29, ties, corrections, withdrawals, amounts up to 2^63 - 1, mixed line ends and files named twice. Every table, message and exit code agreed.
- Odd text and options: byte-order marks, UTF-16, control characters, ids such as `withdrawn` and `mm`, bad dates and windows, the first and last dates, the two sorts of file swapped, and the table piped back in.
- Files that were empty, missing, linked, cut at every byte, or replaced or rewritten while being read. Pipes that were slow or had no writer, and output that was full or closed.
- Size: 200,000 stations or basins, a station in 80,000 basins, 5,000 files, a million bad lines and 12 million records. None took over 5 s. Eight competing files gave the same table on one core and on four.

### Bugs
**1. A pipe that's named twice gives a wrong table, which changes from run to run.**

    echo 'G = A' > basins
    echo 'A median 04-01 500 mm' > medians
    awk 'BEGIN { for (i = 1; i <= 200000; i++) printf "A current 2027-04-01 %07d mm\n", i }' > values
    cat values | tmp/main --date 2027-04-01 --basins basins medians /dev/stdin /dev/stdin

The right answer is a current sum of 200000, since the later line wins, or else a refusal with exit code 2. README.md allows pipes and lets a file be named twice, and rule 4 in NOTES.md says that the same files give the same table.

On four cores, 18 of 30 runs gave an earlier line's value, such as 198656 or 190464, with no message and exit code 0. With lines of uneven length, the table was wrong too, and some 20 valid lines were rejected, with exit code 1. Naming the pipe once, or an ordinary file twice, gave the right answer.

### For the owner to decide
These follow README.md or NOTES.md, but each can give a wrong index.

1. **A withdrawal in the window can do nothing, without a word.** This is the open question in NOTES.md. A pillow with a median of 500 mm reports 9999 mm every day from March 29 to April 1, and the forecaster writes `A withdrawn 2027-03-29`. With `--date 2027-04-01 --within 5`, the basin shows 2000% with A counted, nothing on standard error, and exit code 0. The ticket says that a withdrawal for a day in the window takes the station out, and that "a failing sensor's other days are no better". The earlier ticket says that widening the window never drops a counted station. Both can't hold here, so which should give way? If the station stays in, should a message say so?
2. **A file that was cut short can pass for a whole one.** A network's file that's cut at the end of a line loses its later corrections and withdrawals: `current 9999` without its `correction 470` gave 2000% for 94%, with no message and exit code 0. The basins file can even be cut inside an id. After `North = S1 S12`, the line `South = S12` cut to `South = S1` gave 300% for 90%, just as quietly. Should files have an end mark?
3. **A comment can swallow a line.** If a file ends in a comment with no line end, and is joined by `cat` to one that begins `A withdrawn 2027-04-01`, A still counts. So it does after a comment that ends with a form feed, U+0085 or U+2028, and a basin written `#1 Creek = A` gets no row. Each gave exit code 0.
4. **A rejected withdrawal leaves the bad value in the table.** `A withdrawn 2027-04-01 # pillow failed` is rejected, as the ticket asks, with a message and exit code 1. But the table still counts A's 9999 mm, and has no sign of it for someone who sees only the table.
