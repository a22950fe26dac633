# Notes

## Rules that must always hold
1. The probabilities that leave a chance event add up to exactly one, or the event is rejected. A
   single missing one is filled in, and one that I wrote is never changed.
2. Each cost is charged once along any path that crosses it, and on no other path.
3. An option is marked exactly when no other option is worth more. So equal options are both marked,
   whatever their order on the page.
4. No rounding ever decides anything.
5. Every figure that I drew goes to its own branch, or I'm told where it is. None is dropped.
6. A choice holds until an estimate reaches the flip point that I'm shown, and changes there. An
   estimate with no flip point can't change the choice on its own.
7. These figures in names are never passed over or overruled in silence: an amount on a branch with no
   cost, a probability on an option, and one that's written with `percent` or as odds on an outcome.
   README.md and the rules below say what counts as each.
8. Notes, my comments, `--risk` and `--max-loss` only add comment lines of their own, and change nothing
   else in the output. A tree that needs no note prints nothing extra, and the risk section is always at
   the end of its tree's report.
9. Running the output again gives the same output, notes and comments included, except for the two odd
   kinds of name in README.md's limits.
10. A plan's chances add up to exactly one, and its results average exactly to its worth. For an
    option's plan, that's the option's worth in the drawing. Reordering branches on the page changes no
    plan's results or chances.
11. The plan within a limit can never lose more than it, and no plan that keeps the limit is worth
    more. I'm told that there's none only when there's none.
12. Each of my comments on a tree that's worked out is printed once, above that tree, in my order,
    within README.md's limits. One that starts with `##` always is.

## Other rules

### Reading a drawing
- Text that can't be attached, or a line that can't be followed, stops the whole file, since it could
  belong to any tree.
- A rejected event stops its whole tree, since nothing to its left has a value. Every rejected event is
  named, and the other trees in the file are still worked out.
- A figure belongs to a branch if it shares a column with that branch's horizontal line. Columns are
  those of a terminal, with a tab stop at every eighth. Any kind of space is a space, and a
  character with no width is dropped, unless it's part of a letter or an emoji.
- A branch has at most one name, one probability and one cost. A square or a circle may have a single
  branch.
- A bare number that's below one branch and above another is the lower branch's probability if it's
  from 0 to 1, that branch leaves a circle, and it has no other probability or `?`. Otherwise it's the
  upper branch's cost. If two numbers could each be that probability, they're reported. A `%`, a
  currency sign or the word `cost` settles it.
- Words between two branches go to the lower one, if it has no name. So `cost TBD` names it, and
  `fee 5%` gives an outcome its probability too. If they hold any other number they're refused, since
  it could be the upper one's cost.
- A `?` only stands for a probability. One that could only be a cost is reported.
- A cost can't be negative, and a payoff can't touch its line, since either sign could be meant.
- Commas group thousands, and `k`, `M` and `B` multiply, in either case. A tree may use one of the
  signs `$ € £ ¥ ₹`, which is then shown on all of its amounts.
- Text to the left of a root is its name. It's reported if it's a figure, or is directly above or below
  another tree's branch.
- A dash at either end of a name above a line is dropped, as in `Win - 30%`.
- When the output is read back, `worth …` above a branch is skipped and worked out again, but
  `70% (filled in)` counts as written, since nothing shows whether it or a sibling was edited. So after
  an edit to either one, the event is rejected until they add up again, or one is replaced with `?`.

### Figures in names
- A percentage, a fraction or a decimal up to 1 among the words above a circle's branch is its
  probability, and no part of the name. So `Low cost 0.3`, `Fine, cost of 0.3` and `0.3 per century` are
  30%, and get no note. It's reported if the words beside it suggest money, as in `cost 5%`, `0.5 M` or
  `0.5 €`. It stays in the name if it's on the line, as in `-- Down 5% --`, if it's one of the numbers of
  some odds, or if `percent`, `per cent`, `per-cent`, `pct` or `％` follows it, in any case. A probability
  isn't filled in if the branch's name, or that of the shape it leads to, might hold one in any of these
  ways, or as `Lose ½` does. That stops the whole file, unless there's a `?` above the line.
- Odds are two numbers that make a fraction from 0 to 1. Beside README.md's forms, they may be written
  as `2 out of 3` or `1 / 3`. A hyphen counts as a space, and other punctuation ends a word. So
  `Call at 10:30` has odds, but `Phase 1: 100 units` and `1:100yr` don't.
- A name plainly gives a cost, and is refused on a root or a branch with no cost, if it has the word
  `cost` with a number straight after it, or with an amount such as `$20k` as a word of its own. The name
  of the shape that a branch leads to counts too. `Bid, cost of 20,000` only gets a note.
- For a note, any currency's sign counts, and so do the digits of any script and a decimal comma, as in
  `1,5M`. Punctuation ends a word even with no space, as in `Bid(20k)`, `20k/year` or `F-35B`, unless
  it's part of a number. So `Win-30%` gets a note, as `Win 30 %` and `Win ½` do, but `Price -10%` is
  below 0 and gets none. Anything but a letter ends the word `cost`, so `Low-cost 2` gets a note and
  `Costa Rica 2` doesn't.
- A tree's notes quote each name as it's redrawn, and go from the top branch down: a branch's amount,
  its probability, its shape's amount, all that's to its right, and then the next branch. A note that
  would repeat an earlier one of that tree is left out. A line with `#` alone follows the last.

### The report
- A branch's value leaves out the costs that are paid to its left.
- A branch goes by its name if that's unique, and otherwise by the way to it, as in `Bid > branch 2`. A
  `*` is added if another branch goes by that already. A label is never cut short, so a path of 5,000
  unnamed squares prints 275 MB. An unnamed root is called `At the start`.
- Every square is marked and reported, even one that the best plan never reaches.
- A probability only moves between 0 and 1, and a cost no lower than 0. The other probabilities of the
  event move whether they were written or filled in, and share equally if they're all 0. A cost that
  wasn't drawn isn't an estimate.
- A flip point is where another option draws level, even if it can never get ahead. For a choice
  that's tied now, it's the last value at which the same options are tied.
- Numbers from the drawing are shown in full. Others are rounded to two places, or to four digits if
  that shows more. A flip point gets more places if it needs them to show which way it is.
- A plan has a line even for a square with a single option. It says `(tied)` whether the safer or the
  upper option was picked.
- The amount after `--max-loss` is the figure alone, so `cost 30k` and `(30k)` are refused. As in a
  cost, `+30k` is 30,000 and `-0` is 0.

### Comments and old reports
- In a comment, a control character is whatever a drawing would be refused for, so a mark that sets the
  direction of text becomes a space too. Any kind of space is dropped from a comment's end.
- A redrawn tree has at most one old report, between it and the next tree. That's left out even if the
  tree is now rejected, or its figures or the options have changed.
- A line is part of an old report if it has a report's wording and comes in a report's order. Each
  paragraph after the first takes one `#` with it. `Plan: …` is only the report's if that plan has a row
  in its summary. `No estimate can change this choice on its own.` is the report's after a verdict,
  though no tree gives that line.
- A remark makes a verdict, a row, a pick or a plan's title mine if the name that the line ended with is
  followed by a space or punctuation, and then by anything but more names. The names are those of the
  tree's branches, and those that the old report's rows start with. The `#` above such a line is still
  left out.
- A verdict in the last run of comments above a tree is mine if it has that tree's name, unless it could
  be a verdict of the tree before, on its root or on a later square. The rest of that run is mine too,
  unless the report of the tree before is in it.
- After a blank line, an old report only goes on with a note, or a new paragraph that still has its `#`.
  Once it has begun, it doesn't go on past a blank line into the last run of comments above another
  tree, nor past a second report's verdict that comes after a blank line.
