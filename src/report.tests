import glue
import ./job { Truck }
import ./old_calculator { Answer, OldCalculator }
import ./samples { Variation }

fn report_on(job: Job) -> Text { render(Comparison.of(job)) }

// Returns the old and the new version's cells in one row of a report.
fn row(report: Str, label: Str) -> List<Text> {
  line = report.lines().first_where(each_line => each_line.starts_with(label)) else panic("no row")
  line.split_text("  ").filter(cell => not cell.is_blank())[1..].map(cell => "{cell.trim()}")
}

expect describe_miss(Miss { forward: 0, up: 0 }) == "0.0"
expect describe_miss(Miss { forward: 49, up: -49 }) == "0.1"
expect describe_miss(Miss { forward: -3000, up: 4000 }) == "5.0 (3.0 back, 4.0 high)"
expect describe_miss(Miss { forward: 50, up: -1049 }) == "1.1 (0.1 forward, 1.0 low)"

test "the old calculator's belief doesn't make its setup a match" {
  report = report_on(samples.example())
  expect row(report, "Hands miss by") == ["10.5 (10.4 back, 0.7 low)", "0.8 (0.4 back, 0.6 low)"]
  expect row(report, "Verdict") == ["no match", "MATCH"]
  expect report.contains("The versions differ in: stem.\n")
  expect report.ends_with("expects its hands to miss by 1.6.\n")
}

test "a flipped stem is shown with the angle that it has on the bike" {
  var job = samples.example()
  job.rider.hands.x = 478.5
  job.rider.hands.y = 605.6
  report = report_on(job)
  expect row(report, "Stem") == List.filled(2, Text("Alloy 110 (110.0 flipped to +6°)"))
  expect row(report, "Spacers") == ["none", "none"]
  expect report.contains("Both versions choose the same setup.")
}

test "posts that share a name are told apart by their size" {
  var job = samples.example()
  for edit post in job.truck.posts { post.name = "Team post" }
  expect row(report_on(job), "Post size") == List.filled(2, Text("27.2 x 350.0, 25.0 setback"))
}

test "an empty truck matches nothing" {
  report =
    report_on(Job { ..samples.example(), truck: Truck { stems: [], spacers: [], posts: [] } })
  expect row(report, "Stem") == ["none in stock", "none in stock"]
  expect row(report, "Seat post") == ["none fits", "none fits"]
  expect row(report, "Verdict") == ["no match", "no match"]
}

test "nothing of a withheld setup is shown" {
  setup = Setup {
    cockpit: Cockpit { ..samples.cockpit(), stem: samples.stem("Alloy 120") },
    seat: none,
  }

  OldCalculator.calculate.answer_next(:ok(Answer { setup, believed_hands_miss: 0.0 }))
  report = report_on(samples.example())
  expect not report.contains("Alloy 120") and row(report, "Verdict") == ["-", "MATCH"]
  expect report.ends_with("setup isn't shown, because its stem isn't in stock.\n")
}

test "neither a name nor an error can add a line to the report" {
  var job = samples.example()
  job.rider.name = "Marta\nVerdict"
  job.truck.stems[4].name = "Track\nVerdict"
  OldCalculator.calculate.answer_next(:failed(glue.LibraryError { message: "oops\nVerdict" }))
  expect report_on(job).lines().count(line => line.starts_with("Verdict")) == 1
}

fn length_in(text: Str) -> Mm { Mm.read(text.cut(' ').0) else panic("it should be a length") }

test "the printed spacers add up, and the printed misses give the verdict" (variation: Variation) {
  job = variation.job()
  report = report_on(job)
  for version in 0..2 {
    spacers = row(report, "Spacers")[version]
    if spacers.cut_text(" = ") is (height, some(terms)) {
      total = terms.split_text(" + ").sum(term => {
        [count, "x", thickness] = term.words().list() else panic("a term is N x THICKNESS")
        length_in(thickness) * (count.to_int() else panic("it should be a count"))
      })

      expect total == length_in(height)
    }

    hands = row(report, "Hands miss by")[version]
    saddle = row(report, "Saddle misses by")[version]
    is_near = hands != "-" and saddle != "-" and length_in(hands) <= 3 and length_in(saddle) <= 2
    expect row(report, "Verdict")[version] == if is_near { "MATCH" } else { "no match" }
  }
}
