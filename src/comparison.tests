import glue
import ./geometry { hands_miss }
import ./samples { Variation, old_proposes }
import ./setup { Cockpit }

// Runs the real Python, and returns its answer and the new version's setup.
fn both_versions(job: Job) -> (Answer, Setup) {
  comparison = Comparison.of(job)
  :answered(answer) = comparison.old_outcome else panic("the old calculator should obey the rules")
  (answer, comparison.new_setup)
}

test "the new version's hands are never further off than the old one's" (variation: Variation) {
  job = variation.job()
  (answer, new_setup) = both_versions(job)
  expect (answer.setup.cockpit is none) == (new_setup.cockpit is none)
  if answer.setup.cockpit is some(before) and new_setup.cockpit is some(after) {
    expect hands_miss(job, after).squared() <= hands_miss(job, before).squared()
  }
}

test "with no spacers, the two geometries agree about the hands" (variation: Variation) {
  job = Variation { ..variation, spacers: [0, 0, 0] }.job()
  (answer, new_setup) = both_versions(job)
  cockpit = new_setup.cockpit else return
  believed = answer.believed_hands_miss else panic("it has a stem too")
  miss = hands_miss(job, cockpit)
  millimetres = F64(miss.forward).hypot(F64(miss.up)) / 1e9
  expect (millimetres - believed).abs() <= 1e-8
}

// They differ only about spacers, so any other difference in a report would be a false one.
test "the two versions choose the same seat" (variation: Variation) {
  (answer, new_setup) = both_versions(variation.job())
  expect answer.setup.seat == new_setup.seat
}

test "an old setup that breaks a rule is withheld" {
  setup = Setup { cockpit: Cockpit { ..samples.cockpit(), spacer_height: 29 }, seat: none }
  old_proposes(setup, believed_hands_miss: 0.0)
  expect Comparison.of(samples.example()).old_outcome == :withheld(:spacers_misstated)
}

test "the new setup doesn't depend on the old calculator's answering" {
  error = glue.LibraryError { message: "division by zero" }
  OldCalculator.calculate.answer_next(each(:failed(error), :timed_out, :canceled, :malformed))
  comparison = Comparison.of(samples.example())
  expect comparison.old_outcome is :failed(_)
  expect comparison.new_setup == Setup { cockpit: samples.cockpit(), seat: samples.seat() }
}
