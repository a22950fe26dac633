# Reviews

## 2027-01-09, at be6598a

**Tried.** 2,000 random trees with odd names, ties and outcomes of 0%, with each plan's results compared
with a separate model that lists every plan. Each output was also doubled, given comments and run twice
more. Every Unicode character in a comment, a byte-order mark, CR LF, bad limits, a link, a full disk,
a tree of 16,384 tips (2 s) and the largest inputs in test/large.sh. None of that showed a bug. Editing
reports by hand, and other ways to word a cost, showed these four.

### Bugs, worst first

**1. A remark that's added to the end of a report's line is lost.**

    tmp/main samples/deal.txt |
      sed -e 's/more than Walk away\./& Sam signed this off on 3 March./' \
          -e '/cost of Pursue/s/$/   <- quote from Acme, expires in May/' |
      tmp/main

Both lines should be copied above the tree. README.md says that a line of a report that you've reworded
is kept, and so does NOTES.md (see rule 14 too). Both remarks vanish, with no warning and exit code 0.
The same happens under `--risk`, to `Sam wants to bid high.` after a plan's `choose Bid low.`, and to
`(we could not survive this)` after a row of results.

**2. Saving verdicts as README.md advises loses one, if the file has two trees.** It says to move the
line to just above its tree, with a blank line before it. This is an output with both verdicts moved so:

```
# A: worth 5 on average.

        100% (filled in)  worth 5
(A)------------------------------- 5

# B: worth 9 on average.

        100% (filled in)  worth 9
(B)------------------------------- 9
```

Each comment should be printed above its tree. A's is, but B's is dropped, with exit code 0. It happens
with squares at the roots too, and then A's old table of flip points is printed above B in its place, as
if it were a comment on B.

**3. A name that says `cost` and how much can go uncharged in silence.**

```
[ ]-+-- Pursue (cost: USD 20,000) -- 50,000
    +-- Stay -- 40,000
```

NOTES.md says that a name that "has the word `cost` and says how much" is reported unless its branch has
a cost, as `Pursue, cost 20,000 EUR` is. The program says to choose Pursue, worth 50,000, with no note
and exit code 0. With the cost, Stay is better by 10,000. `Pursue, cost of 20,000`,
`Pursue, cost is 20,000` and `Pursue, 20,000 cost` do the same.

**4. An earlier report that's pasted straight below the current one loses its table.**

    tree() { printf '[A]-+-- Go -- %s\n    +-- Stay -- 3\n' "$1" | tmp/main; }
    { tree 5; echo '# Last week, for comparison:'; tree 8 | grep '^#'; } | tmp/main

All six added lines should be copied, since NOTES.md says that an old report never goes "past the first
verdict of a second report". Only the heading and the verdict are, and the table is lost, with exit code
0. With a blank line before the heading, all six are kept.

### Gaps for the owner to decide

README.md or NOTES.md allows each of these, but each could hurt a user. All exit with 0, and give no note.

- **A comment that's worded like a report is lost.** `# Last year: worth $90,000 on average.` goes if
  the tree above it is a redrawn circle whose report was deleted, even when it sits directly on the next
  tree. So does `#   2026  10%  20%  from the CRM` straight after a `--risk` report. If a saved report is
  put between a drawing and its current report, the saved one is dropped and the current one copied.
  A mark on reports, as NOTES.md asks, would settle these.
- **A blank line in a report's table** turns the rows below it into comments. They're then printed above
  the tree on every run, with their old figures.
- **Some amounts in names are neither charged nor noted:** `Pursue (20,000)`, `(USD 20,000)`,
  `(1.5 million)`, `(1.5bn)` and `(20 k)`, and a root drawn as `Pay $20k ---( )`. Likewise `Lose 50` beside
  a 30% is filled in as 70%, and `Win 1 in 3` on a square's branch gets no note.
- **A date or a change in a name becomes a probability.** Above a circle's branch, `Ship by 3/15` is read
  as `Ship by` at 20%, and `Price up 10%` as `Price up` at 10%.
- **Text between close branches can go to the one that wasn't meant.** A cost of `0.2` or `fee 5%` below
  one outcome becomes the next one's probability, and so does `# 30% last year` to the right of a `|`. In
  `-- Stay -- $400  $200`, the $200 is charged to the branch above, if that one's line reaches so far.
