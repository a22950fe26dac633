# workback

workback helps you to choose between options whose outcomes are uncertain, such as whether to pursue a
deal. You draw the decision as a sideways tree in plain text, and it works back to the average value of
every branch. It redraws the tree with the best choices marked, and shows how far each estimate can move
before a choice changes. It can also show what each plan could lose, and find the best plan that keeps
the loss within a limit.

## Working out a tree

Build the program in this folder, and give it a file that has a drawing:

    stet build
    tmp/main samples/deal.txt

That file has the sketch below. The square is a choice, and the circle is a chance event. Pursuing the
deal costs $20,000, and has a 30% chance of winning $500,000.

```
                             30%
                         +-- Win ---- $500,000
       +-- Pursue ---( )-+
       |   $20,000       +-- Lose --- $0
[Deal]-+
       +-- Walk away ---------------- $0
```

The program prints this:

```
                                         30%  worth $500,000
           worth $130,000 (best)     ┌── Win ────────────────────── $500,000
       ╒══ Pursue ═══════════════( )─┤
       │   cost $20,000              │   70% (filled in)  worth $0
[Deal]─┤                             └── Lose ───────────────────── $0
       │
       │   worth $0
       └── Walk away ────────────────────────────────────────────── $0

# Deal: choose Pursue, worth $130,000. That's $130,000 more than Walk away.
#
#   Estimate                  Now       Flips at  Move               In favor of
#   cost of Pursue        $20,000       $150,000  up $130,000        Walk away
#   probability of Win        30%             4%  down 26 points     Walk away
#   payoff of Win        $500,000    ~$66,666.67  down ~$433,333.33  Walk away
#   probability of Lose       70%            96%  up 26 points       Walk away
#   payoff of Lose             $0  ~-$185,714.29  down ~$185,714.29  Walk away
#   payoff of Walk away        $0       $130,000  up $130,000        Walk away
#
# When a probability moves, the others of its event keep their proportions.
```

Each branch now shows what it's worth, and the best option has a double line. The lines that start with
`#` are the *report*. It gives a *verdict* on each choice, and then a table of *flip points*.

Each row of the table moves one estimate and holds the rest. At its flip point the options are level, so
here Pursue stays ahead until the chance of winning falls to 4%. An estimate that isn't listed can't
change that choice on its own. A `~` marks a number that's rounded for display.

The output is itself a drawing, so you can edit it and run it again. If you change a probability there,
replace the filled-in one with `?`.

The program reads standard input if you name no file, and `--ascii` has it draw with `+ - | =`:

    tmp/main --ascii < samples/tender.txt

The exit code is 1 for a mistake in the drawing or a rejected event, which are reported by line and
column. An event is rejected if its probabilities can't add up to exactly one. The code is 2 for a wrong
option or unreadable input, and 3 if output was lost. A closed pipe gives 141, and running out of memory
gives 102.

## Drawing a tree

| Part | How to draw it |
|-|-|
| A choice | `[ ]`, `[Name]` or `□` |
| A chance event | `( )`, `(Name)` or `○` |
| A branch | A horizontal line of `-`, `=`, `_` or `─`, which ends at the next shape or at a payoff |
| A fan of branches | `+` and `\|`, box-drawing characters, or `/` and `\`, from the shape or from one joint to its right |
| A name | On the line, as in `-- Win --`, or above it |
| A probability | In the row above the line: `30%`, `0.3`, `1/3`, `p=0.3` or `Win 30%`. One for each event may be left out, or be `?` |
| A cost | In the row below the line: `20000`, `$20,000` or `cost 20k` |
| A payoff | After the line and a space: `500`, `-$20k` or `€1.5M` |
| A comment | A line that starts with `# ` |

Leave two spaces between figures. A file may hold several trees, one below another. NOTES.md has the
finer points.

## Seeing what could be lost

The option with the best average may still lose money. These commands show how much:

    tmp/main --risk samples/tender.txt
    tmp/main --max-loss 30k samples/tender.txt

A *plan* picks one option at each square that it reaches. It never reaches a branch whose probability
is 0. A *result* is a tip's payoff less every cost on the way from the root, and a *loss* is a result
below 0.

**`--risk`** adds a section to the end of each tree's report. If the root is a square, each of its
options gets a plan. If it's a circle, there's one, called `Best plan`. At later squares a plan picks
the best option. For samples/tender.txt, the section starts like this:

```
# Risk, after all costs:
#
#   Plan            Worth     Worst      Best  Chance of a loss
#   Pursue       $148,400  -$55,000  $415,000               58%
#   Subcontract  $135,000  $135,000  $135,000                0%
#
# Plan: Pursue
#   Price, after Shortlisted: choose Bid low.
#
#     Result  Chance  This or worse  Ends at
#   -$55,000     18%            18%  Bid low > Lose
#   -$40,000     40%            58%  Dropped
#   $415,000     42%           100%  Bid low > Win
```

Equal results share a row. Results are shown in full, and worths and percentages may be rounded.

Among tied options a plan picks the safest, and its line says `(tied)`. Go up from the lowest result: at
the first amount where two options' chances differ, the safer has the smaller chance. If they never
differ, it picks the upper one.

**`--max-loss AMOUNT`** does all that, and adds a last plan, called like `Within $30,000`. It's the plan
with the highest worth among those that can't lose more than AMOUNT. Losing exactly AMOUNT is allowed.
It may pick options that aren't marked best, and its ties are among the options that can keep the
limit, at their worth under it. If there's no such plan, the section ends with
`No plan keeps the loss within $30,000.`, and the exit code is unchanged.

Write AMOUNT like a cost with no currency sign, such as `0`, `30,000` or `30k`. It's in each tree's own
currency. Anything else, a negative amount included, is a wrong option.

Neither option changes the rest of the output, and a rejected tree gets no section. The section is all
comments, so the output still reads back.

## Keeping comments

Your comments are copied to the output. **A comment belongs to the next tree below it. If there's none
below it, it belongs to the last tree.** A tree's comments go above its drawing, in the order that you
wrote them, with one blank line after the last. Blank lines between them aren't kept.

Each is copied word for word, even with `--ascii`, from its first `#` and less any spaces or tabs at its
end. A control character other than a tab becomes a space. A figure in a comment isn't counted, and gets
no note. A rejected tree's comments are left out with it, and a mistake that stops the whole file prints
none.

The report below a redrawn tree is made of comments too, but it isn't copied: each run writes a new one.
It has no mark, and is known by its place and its wording. Comments that you add before it, inside it or
after it are kept. So is a line of it that ends with a name that the tree still has, if you add a remark
after that, as in `… more than Walk away. Agreed in May.` The whole line is then your comment.

**To save a line of a report, put a second `#` in front of it,** as in `## Deal: choose Pursue, …`. A line
that starts with `##` is never taken for part of a report. Like any comment, it belongs to the next tree
below it, so if there are several trees, move it above its own. A root's verdict can also be moved as it
is, to the last run of comments above its tree, unless the tree before has the same name. Two unnamed
trees have the same name.

## Figures in names

A figure that's part of a name isn't counted, since `Bid $500` and `Discount 10%` are good names. The
tree is worked out as it's drawn, and its report opens with notes on what wasn't counted. Notes don't
change the exit code, and a rejected tree gets none.

**An amount gets a note.** A name holds one if it has a digit anywhere in it, and either a currency sign
or the word `cost` or `costs`, in any case. So does one with a word that's a number with `k`, `M` or `B`,
such as `20k` or `(1.5M)`. Brackets, a sign or punctuation around the word make no difference. If a branch
has no cost, an amount in its name, or in that of the shape it leads to, gives this note:

    # Note: the amount in "Pursue ($20k)" is only part of a name. A cost goes below its branch.

Any cost below the line, even 0, stops that note. A root's name gets none. A name that plainly gives a
cost, as `Bid, cost $20k` does, is refused rather than noted.

**A probability in an option's name gets a note,** since the square may have been meant as a circle. That
goes for a word that's a percentage, a fraction or a decimal, from 0 to 1. Brackets or punctuation around
the word make no difference, and a whole number doesn't count. This is the note:

    # Note: the number in "Win 30%" is only part of a name. A branch from a square has no probability.

**A probability in words is refused** in the name of a circle's branch, unless the branch has a
probability or a `?` above its line. That goes for `0.5 percent`, `per cent`, `pct` and `％`, and for odds
such as `1 in 100`, `1-in-100`, `3 chances in 10`, `1:100` and `one in 100`.

## Limits

### Drawings

- A path may have up to 5,000 squares and circles, and a longer one is reported as a mistake.
- **A point is always a decimal point,** so `€50.000` is €50.
- A figure below a branch is charged even if it has a plus sign, so `+$20` there is a cost of $20.
- If you add an outcome to a redrawn event and give it no probability, it gets 0%, since the one that was
  filled in now counts as written.
- Two odd kinds of name may not read back from the output. One is a root with an unclosed bracket, as in
  `[( [ )]`. The other is a square or a circle whose name starts with a combining mark.

### Numbers in names

- **A plain number gets no note.** So `Pursue (20,000)` is never charged, and beside a 30%, `Lose 50` is
  filled in as 70%, with no warning.
- **Odds are only noticed in the forms above.** So beside an 80%, `Flood one in ten` is filled in as 20%,
  with no warning.
- Odds may have any numbers, so `Win 0.3 in 2027` above a circle's branch is refused, as
  `Flood 0.5 in 100` is. `Win 30% in 2027` is read as 30%.
- `0.5 percentage points` above a circle's branch is read as 50%, since `0.3 Percentage fee` could be a
  probability and a name.
- A date or a change in a name can pass for a probability there too. `Ship by 3/15` is read as `Ship by`
  at 20%, and `Price up 10%` as `Price up` at 10%. Put such a name on the line, with its probability or a
  `?` above it.

### Lost and stale lines

Without `##`, some lines below a redrawn tree can't be told from its report. There's no warning of either
mistake. **A line of yours may be lost** if:
- It's worded like a line of a report, whatever its names and figures. `# Last year: worth $90,000 on
  average.` goes if the circle above has lost its own verdict, and `#   2026  10%  20%  from the CRM`
  goes straight after a table of results. So does a report's line in which you only change names or
  figures, or add words among the names.
- It's in a second report that you've pasted straight below the first, whose tables are lost. Leave a
  blank line between them. One that's pasted between the drawing and its report is lost whole, and
  some of the real report is kept instead.
- It's a verdict that you've saved above a tree, and the tree before has lost its own verdict. It's only
  safe as "Keeping comments" says, so renaming its root, or saving a newer one below it after a blank
  line, can lose it.
- Your remark follows a name that the tree no longer has, is joined to the name with no space, or only
  lengthens it into another name or a list of names. Where a branch's name quotes a whole verdict, remarks
  on verdicts may go too.

**A stale line may be kept,** and is then printed above a tree, with its old figures, until you delete it:
- A blank line in a table keeps the rows below it. One between paragraphs may keep the rest of the report.
- A renamed root may keep its old verdict if you also change its shape or put a new root in front of it,
  or if the verdict starts with `After` or has `, after` in it. If the next tree has the old name, the
  whole report may be kept.
- A name that's gone may pass for another name and a remark, as `Bid low` may if there's still a `Bid`.
- Rewording or deleting a line may leave a lone `#`. For a row of the risk summary, it leaves that plan's
  title and picks, and so does a remark there.
- A tree that has lost every `worth …` counts as drawn by hand, so its whole report is kept.

## What's proved, and what's tested

The proofs start at a tree that has been read, and stop at the numbers that are handed over for
printing. They take `big`'s arithmetic on whole numbers as given, and are about runs that finish.

These are proved for every tree:
- A chance event is accepted exactly when no probability is negative, and either they add up to one,
  or just one is missing and the others don't exceed one. After filling in, they add up to exactly
  one, and those that were read from the drawing are unchanged.
- A tree is worked out exactly when none of its events is rejected. It keeps its shape, names, costs
  and payoffs.
- A branch is worth what it leads to, less its own cost, once. A circle is worth the weighted average
  of its branches, and a square is worth its best option. None of this is rounded.
- An option counts as best exactly when no other option is worth more, so equal ones both do, in any
  order.
- Two amounts that are equal count as equal, however they were reached.
- Move one payoff, probability or drawn cost, and a square's best options change exactly when it reaches
  a flip point (or passes it, to break a tie). The options that the flip favors are then best. So an
  estimate with no flip point can't change that choice on its own, though a cost that you didn't draw
  still could. When a probability moves, the others of its event keep their proportions.
- A plan's chances add up to exactly one, and its results average exactly to its worth. An option's plan
  is worth what that option is in the drawing, and `Best plan` what the root is.
- The plan within a limit can't reach a tip that loses more than the limit, and lists no such result.
  No plan that keeps the limit is worth more, and none is found only when there's none.
- Each comment that's kept goes to just one tree: the next below it, or else the last. A tree's comments
  stay in your order. It isn't proved that all of your comments are kept.

These are only tested:
- The drawing is read, and each figure goes to its own branch. Generated trees are drawn as if by
  hand, with sloping lines, cramped rows and bare figures, and have to read back exactly. There are
  also sketches, and damaged copies of one. The proofs rely on this step to list the trees from the top
  down, and never to take two branches for the same one.
- Text that could be misread, such as a probability or a labeled cost in a name, is reported with its
  place, and so is each rejected event. Percentages in words, and odds, are tried in many forms and
  with many numbers.
- Figures in names get their notes. Many spellings are tried wherever a name can go. On generated trees,
  the notes have to be just those that are called for, in order, and to change nothing else.
- What's printed is what was worked out. On generated trees, each value, mark and verdict is compared
  with a slow model that adds up every path of every plan, and each row of a table with its flip point.
  That covers rounding, and the Now and Move columns. Redrawn trees are also read back, with odd names
  too.
- A plan picks the safest of several tied options, so reordering branches changes no plan's results or
  chances. Each row of a plan's results is only tested too, beyond their total, their average and the
  limit, and so are Worst, Best and the chance of a loss. On generated trees, the whole risk section is
  compared with a slow model that lists every plan, and the branches are shuffled.
- The amount after `--max-loss` is read, and neither that nor `--risk` changes the rest of the output.
- Your comments are found, told from an old report and printed above their tree, and they change
  nothing else. Generated files have comments around their trees, with lines of reports among
  them, and the output is run again. Comments are also put at every line of a report. Generated reports
  get remarks and second `#`s, their trees are edited, and their verdicts are moved.
- A path with more than 5,000 squares and circles is refused, and the exit codes are as given above.

The models check the values, the flip points and the plans as well, with up to nine forks on a path.
No rule rests on a check at run time.
