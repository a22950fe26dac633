# Reviews

## 2027-01-09, at be6598a

**Tried.** 2,000 random trees with odd names, ties and outcomes of 0%, with each plan's results compared
with a separate model that lists every plan. Each output was also doubled, given comments and run twice
more. Every Unicode character in a comment, a byte-order mark, CR LF, bad limits, a link, a full disk,
a tree of 16,384 tips (2 s) and the largest inputs in test/large.sh. None of that showed a bug. Editing
reports by hand, and other ways to word a cost, showed these four.

### Bugs, worst first

**1. A remark that's added to the end of a report's line is lost.**

    tmp/main samples/deal.txt |
      sed -e 's/more than Walk away\./& Sam signed this off on 3 March./' \
          -e '/cost of Pursue/s/$/   <- quote from Acme, expires in May/' |
      tmp/main

Both lines should be copied above the tree. README.md says that a line of a report that you've reworded
is kept, and so does NOTES.md (see rule 14 too). Both remarks vanish, with no warning and exit code 0.
The same happens under `--risk`, to `Sam wants to bid high.` after a plan's `choose Bid low.`, and to
`(we could not survive this)` after a row of results.

**2. Saving verdicts as README.md advises loses one, if the file has two trees.** It says to move the
line to just above its tree, with a blank line before it. This is an output with both verdicts moved so:

```
# A: worth 5 on average.

        100% (filled in)  worth 5
(A)------------------------------- 5

# B: worth 9 on average.

        100% (filled in)  worth 9
(B)------------------------------- 9
```

Each comment should be printed above its tree. A's is, but B's is dropped, with exit code 0. It happens
with squares at the roots too, and then A's old table of flip points is printed above B in its place, as
if it were a comment on B.

**3. A name that says `cost` and how much can go uncharged in silence.**

```
[ ]-+-- Pursue (cost: USD 20,000) -- 50,000
    +-- Stay -- 40,000
```

NOTES.md says that a name that "has the word `cost` and says how much" is reported unless its branch has
a cost, as `Pursue, cost 20,000 EUR` is. The program says to choose Pursue, worth 50,000, with no note
and exit code 0. With the cost, Stay is better by 10,000. `Pursue, cost of 20,000`,
`Pursue, cost is 20,000` and `Pursue, 20,000 cost` do the same.

**4. An earlier report that's pasted straight below the current one loses its table.**

    tree() { printf '[A]-+-- Go -- %s\n    +-- Stay -- 3\n' "$1" | tmp/main; }
    { tree 5; echo '# Last week, for comparison:'; tree 8 | grep '^#'; } | tmp/main

All six added lines should be copied, since NOTES.md says that an old report never goes "past the first
verdict of a second report". Only the heading and the verdict are, and the table is lost, with exit code
0. With a blank line before the heading, all six are kept.

### Gaps for the owner to decide

README.md or NOTES.md allows each of these, but each could hurt a user. All exit with 0, and give no note.

- **A comment that's worded like a report is lost.** `# Last year: worth $90,000 on average.` goes if
  the tree above it is a redrawn circle whose report was deleted, even when it sits directly on the next
  tree. So does `#   2026  10%  20%  from the CRM` straight after a `--risk` report. If a saved report is
  put between a drawing and its current report, the saved one is dropped and the current one copied.
  A mark on reports, as NOTES.md asks, would settle these.
- **A blank line in a report's table** turns the rows below it into comments. They're then printed above
  the tree on every run, with their old figures.
- **Some amounts in names are neither charged nor noted:** `Pursue (20,000)`, `(USD 20,000)`,
  `(1.5 million)`, `(1.5bn)` and `(20 k)`, and a root drawn as `Pay $20k ---( )`. Likewise `Lose 50` beside
  a 30% is filled in as 70%, and `Win 1 in 3` on a square's branch gets no note.
- **A date or a change in a name becomes a probability.** Above a circle's branch, `Ship by 3/15` is read
  as `Ship by` at 20%, and `Price up 10%` as `Price up` at 10%.
- **Text between close branches can go to the one that wasn't meant.** A cost of `0.2` or `fee 5%` below
  one outcome becomes the next one's probability, and so does `# 30% last year` to the right of a `|`. In
  `-- Stay -- $400  $200`, the $200 is charged to the branch above, if that one's line reaches so far.

## 2027-01-09, at 1f962c9

The code is as it was in the review above, so that review's bugs and gaps aren't repeated here.

**Tried.** The root's flip table for 1,000 random trees (5,909 rows), with ties, costs and outcomes of 0%,
against a separate model that moves each estimate until the choice changes. 30,000 tries at damaging a
drawing by one or two slips, such as a shifted row or a stray stroke. Repeated and wrong options, a
folder and a pipe as the file. Long chains of sell-or-hold choices: 365 stages with 16-digit
probabilities take 11 s, and 730 stages at 0.3% take 165 s, for 297 MB of output. None of that showed a
bug. Other ways to word a probability, editing a redrawn root, and 60,000 random names showed these four.

### Bugs, worst first

**1. `0.5 percent` is read as 50%.**

```
                    Breach 0.5 percent
[ ]-+-- Skip --( )-+---------------------- -$100,000
    |              +-- No breach -- $0
    +-- Insure -- -$2,000
```

That's half of one percent, so the answer is Skip, worth -$500, as it is with `0.5%`. Or else the text
should be reported, as `Breach 5 percent` is. The program names the branch `Breach percent`, gives it 50%,
and says to choose Insure, by $48,000, with no note and exit code 0. NOTES.md does take a decimal among
words for the probability, but no owner would want it a hundred times what was written. `0.5 per cent`,
`0.5 pct` and `0.5 ％` do the same, and `12 1/2 percent` is 50% too.

**2. A probability that's written `1-in-100` is overruled in silence.**

```
        90%
( )-+-- Dry -- $0
    +-- Flood 1-in-100 -- -$500k
```

NOTES.md says that a probability isn't filled in if the branch's name might hold one, and
`Flood 1 in 100` is reported. These add up to 91%, so the tree shouldn't be worked out. The program fills
Flood in as 10%, and gives -$50,000, with no note and exit code 0. `1 chance in 100`, `1:100` and
`one in 100` do the same.

**3. After some edits to a root, the old verdict is copied above the tree as if it were my comment.**

    printf '[Deal]-+-- Sign, after audit -- 5\n       +-- Walk -- 3\n' | tmp/main --ascii |
      sed -e 's/^\[Deal/[Acme/' -e 's/= 5$/= 1/' | tmp/main

NOTES.md says that an old report is left out "even if the tree has been edited", so no comment should be
printed. The output opens with `# Deal: choose Sign, after audit, worth 5. That's 2 more than Walk.`,
though the answer is now Walk, and later runs keep that line. The exit code is 0. Without the comma it's
left out. A root that was called `After trial` and is renamed does the same. So, with ordinary names, does
renaming a root while changing it from a square to a circle or back, or putting a named choice in front of
a redrawn circle:

```
                             30%  worth 100
                         +-- Win --------------------- 500
[Deal]-+-- Try --(Sales)-+
       |                 |   70% (filled in)  worth 0
       |                 +-- Lose -------------------- 0
       +-- Skip -- 40

# Sales: worth 30 on average.
```

That last line is printed above the tree, where Sales is now worth 150.

**4. A root with an unclosed bracket in its name may not read back.** This is unlikely to be met.

    echo '[( [ )]-- Go -- 71' | tmp/main | tmp/main

The first run exits with 0, so by rule 9 the second should print the same. It prints
`line 2, column 6: this isn't joined to the tree`, and exits with 1.

### Gaps for the owner to decide

README.md or NOTES.md allows each of these, but each could hurt a user. All exit with 0, and give no note.

- **A point between thousands is a decimal point.** A payoff of `€50.000` with a cost of `€20.000` is
  worth €30, and loses to `€500`. Above a circle's branch, `Flood 1/10.000` is 10%.
- **Part of a longer expression can become the probability.** Above a circle's branch, `Lose 1 - 0.3` is
  `Lose 1` at 30%, `Flood 1/100 000` is 1%, `Flood 0.5 x 10^-3` is 50%, and `Outage 20 to 30%` is 30%.
  NOTES.md says that words which suggest money are reported, but `Fine 0.5 euros` and `Fine CHF 0.5` are
  50%, so the owner may want to say which words count.
- **Income below a branch is charged.** `+$20` there is a cost of $20, though `-$20` is refused because
  either sign could be meant.
- **An outcome that's added to a redrawn event gets 0%** if it has no probability, since the old
  `70% (filled in)` counts as written. Added to the original sketch, it would get the event rejected.
- **A `<` or `>` that touches the line is an arrowhead.** `--<100 units--` and `-->100 units--` are both
  renamed `100 units`.
