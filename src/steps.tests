import ./helpers/sample_steps { staircase, steps_of }

fn refusal(sent: [SentStep]) -> Text {
  _ = to_schedule(sent, 10) catch e { return e.message }
  "taken"
}

test "a schedule has from 1 to 20 steps" {
  expect [0, 1, 20, 21].map(size => refusal(staircase(size))) == [
    "A schedule needs at least one step.",
    "taken",
    "taken",
    "Step 21 is too many. A schedule has up to 20 steps.",
  ]
}

test "prices have to rise and tons fall" {
  expect refusal(steps_of([(800, 11), (700, 11)])) == "Step 2 needs a price above step 1's $11.00."
  expect refusal(steps_of([(9_000, 10), (7_000, 11), (7_000, 12)]))
    == "Step 3 needs fewer tons than step 2's 7,000 t."
  expect refusal(steps_of([(10_000_000, 0.01), (2, 0.02), (1, 10_000)])) == "taken"
}

test "a figure that's out of range is refused, with its step" {
  expect refusal(steps_of([(800, 11), (each(0, -1, 10_000_001, Int.max_value()), 12)]))
    == "Step 2 needs whole tons, from 1 to 10,000,000."
  expect refusal(steps_of([(800, each(0, -1, 10_000.01))]))
    == "Step 1 needs a price from $0.01 to $10,000."
}

test "only the last price has to reach the current one" {
  expect refusal(steps_of([(800, 9), (700, 9.99)]))
    == "Step 2 needs a price of at least $10.00, since it's the last."
  expect refusal(steps_of([(800, 9), (700, 10)])) == "taken"
}
