// The report's last section, which shows what each plan may come to.
part of report

data NamedPlan { name: Text, prospect: Prospect, is_for_option: Bool = false }

fn percent(chance: Fraction) -> Text { figures.rounded_percent(chance) + "%" }

// Adds a line for this fork if it's a square, and for each later square that the plan reaches.
fn Report.add_picks(edit self, fork: Fork, plan: Plan, title: Str) {
  if plan is :pick(at, is_tied, _) {
    @lines.push(wording.pick(title, @labels[fork.branches[at].id], is_tied))
  }

  @add_later_picks(fork, plan)
}

fn Report.add_later_picks(edit self, fork: Fork, plan: Plan) {
  match plan {
    :stop => {}
    :pick(at, _, then) => @add_picks_after(fork.branches[at], then)
    :wait(afterward) => for at, then in afterward { @add_picks_after(fork.branches[at], then) }
  }
}

fn Report.add_picks_after(edit self, branch: Branch, plan: Plan) {
  if branch.to is :fork(next) { @add_picks(next, plan, @title_after(branch, next)) }
}

fn Report.add_results(edit self, prospect: Prospect) {
  var rows: List<List<Text>> = [heading_row(wording.result_heading)]
  var this_or_worse = whole(0)
  for possible in prospect.results {
    this_or_worse = this_or_worse.add(possible.chance)
    rows.push([
      figures.exact_amount(possible.amount, @currency),
      percent(possible.chance),
      percent(this_or_worse),
      @names(possible.tips),
    ])
  }

  @add_table(rows, [:right, :right, :right, :left])
}

fn Report.summary(self, name: Str, prospect: Prospect) -> List<Text> {
  possible = prospect.results
  [
    name,
    @amount(prospect.worth),
    figures.exact_amount(possible[0].amount, @currency),
    figures.exact_amount(possible[possible.size - 1].amount, @currency),
    percent(results.chance_of_loss(possible)),
  ]
}

fn Report.best_plans(self, root: Fork) -> List<NamedPlan> {
  if root.kind is :chance {
    return [NamedPlan { name: wording.best_plan_name, prospect: planner.best(root) }]
  }

  var found = List<NamedPlan>()
  for at, option in root.branches {
    prospect = planner.best_with_option(root, at)
    found.push(NamedPlan { name: @labels[option.id], prospect, is_for_option: true })
  }

  found
}

fn Report.add_risk(edit self, root: Fork, risk: Risk) {
  var shown = @best_plans(root), closing: Text? = none
  if risk is :with_limit(max_loss) {
    limit = figures.exact_amount(max_loss, @currency)
    match planner.best_within(root, max_loss) {
      some(prospect) => shown.push(NamedPlan { name: wording.limited_plan_name(limit), prospect })
      none => closing = wording.no_plan(limit)
    }
  }

  var rows: List<List<Text>> = [heading_row(wording.summary_heading)]
  for named in shown { rows.push(@summary(named.name, named.prospect)) }
  @add_paragraph(wording.risk_title)
  @add_table(rows, [:left, :right, :right, :right, :right])
  for named in shown {
    @add_paragraph(wording.plan_title(named.name))
    if named.is_for_option {
      @add_later_picks(root, named.prospect.plan)
    } else {
      @add_picks(root, named.prospect.plan, wording.root_title(root.name))
    }

    @add_results(named.prospect)
  }

  if closing is some(line) { @add_paragraph(line) }
}
