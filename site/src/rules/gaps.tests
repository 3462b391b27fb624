test "the last of three gaps can change the conclusion" {
  (last, wanted) = each(
    (11, Conclusion.partnership),
    (10, Conclusion.maybe_luck),
    (0, Conclusion.neither),
    (-11, Conclusion.neither),
  )
  expect conclude([30, 20, last].map(gain => Gap { gain, margin: 10 })) == wanted
  expect conclude([30, 20, last].map(gain => Gap { gain: -gain, margin: 10 }))
    == if wanted == :partnership { Conclusion.clash } else { wanted }
}
