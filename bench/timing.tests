test "a time passes if any try is within the limit that was found for it" {
  (tries, passes) = each((2, false), (3, true))
  var limit = 0s
  expect passes == is_within(
    tries,
    () => {
      limit += 1s
      limit
    },
    _ => 3s,
  )
}

test "a fault makes the check fail" { expect report([]) == 0 and report(["too slow"]) == 1 }
