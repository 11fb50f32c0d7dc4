// Prints a team's plan: each bike's setup, and then what to take from the truck.
import printf
import unicode
import ./report { describe_clamp, describe_limits, describe_size, describe_stem }
import ./stock { Line, Part }
import ./team { Plan }

pub fn render(plan: Plan) -> Text {
  var sheet = ""
  for at, outcome in plan.outcomes {
    sheet.add("{at + 1}. {report.heading(outcome.job)}")
    column = report.column(outcome.job, outcome.setup, outcome.gaps)
    sheet.add(unicode.format_table(report.rows([column]), []))
    if outcome.lost_match {
      sheet.add("With the truck to itself, this bike would be a match.\n")
    }

    sheet.add(report.steerer_warning(outcome.job, outcome.setup, "This setup"))
    sheet.add("\n")
  }

  sheet.add("Take from the truck:\n")
  if plan.to_take.is_empty() { sheet.add("nothing\n") }
  for line in plan.to_take.sorted_by(line => place_in_list(line.part)) {
    sheet.add("{line.count} x {printf.replace_control_chars(describe(line.part))}\n")
  }

  "{sheet}\nMatches: {plan.matches()} of {plan.outcomes.size}.\n"
}

// The sort is stable, so stems and posts stay in the truck's order.
fn place_in_list(part: Part) -> (Int, Int) {
  match part {
    :stem(_) => (0, 0)
    :spacer(thickness) => (1, -thickness.units)
    :post(_) => (2, 0)
  }
}

fn describe(part: Part) -> Text {
  match part {
    :stem(stem) => "stem {describe_stem(stem, is_flipped: false)}, {describe_clamp(stem)}"
    :spacer(thickness) => "spacer {thickness}"
    :post(post) => "post {post.name}, {describe_size(post)}, {describe_limits(post)}"
  }
}
