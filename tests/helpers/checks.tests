// What has to hold between the run of some code and the run of its trees.
import ./interpreter { Outcome }

// The code's operations must all have different names, so that a repeated name is a repeated call.
pub fn expect_same_with_no_extra_work(actual: Outcome, expected: Outcome) {
  expect actual.stack == expected.stack and actual.effects == expected.effects
  expect Set.of(actual.computed.map(call => call.name)).size == actual.computed.size
  expect actual.computed.all(call => expected.computed.has(call))
}
