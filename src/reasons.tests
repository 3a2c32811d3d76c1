const sample: [u8] = embed "../examples/rules.json"

test "a reason is found by its code" {
  rules = Rules.from_json(sample)
  expect rules.reason("not_received").defenses[0].requires == [:itemized_receipt, :delivered]
  expect rules.reason("13.1") fails :unknown_reason("13.1")
}

test "a code that's given twice isn't guessed at" {
  rules = Rules.from_json(sample.replace("lost_or_stolen", "counterfeit"))
  expect rules.reason("counterfeit") fails :repeated_reason("counterfeit")
}

test "a defense with no requirement, or an unknown one, is refused" {
  expect Rules.from_json(sample.replace(`["issuer_liable"]`, "[]")) fails json.Error {
    path: "reasons[0].defenses[0]",
    ..,
  }

  expect Rules.from_json(sample.replace(`["issuer_liable"]`, `["luck"]`)) fails json.Error {
    path: "reasons[0].defenses[0].requires[0]",
    ..,
  }
}
