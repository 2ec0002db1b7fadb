import ./floor { at }

test "a hint's sentence says no more than is known" {
  (is_hopeless, is_enough, sentence) = each(
    (true, true, "The floor can't be finished as it stands. Lift MASS, and there is a way."),
    (true, false, "The floor can't be finished as it stands. Start by lifting MASS."),
    (false, true, "No way to finish from here has turned up. Lift MASS, and there is a way."),
    (false, false, "No way to finish from here has turned up. Start by lifting MASS."),
  )

  expect spell_out(:lift(at(1, 0), "MASS", is_hopeless, is_enough)) == sentence
}
