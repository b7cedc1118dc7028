import ./sketch { reply, sketch, wish }

test "a wish is met, broken or pending" {
  var chart = sketch("A3 ann bo di; B1 cy; - ed")
  reply(edit chart, "di", :declined)
  for text in ["ann together bo", "ann apart cy"] { expect wish(text).standing(chart) == :met }
  for text in ["ann apart bo", "ann together cy"] { expect wish(text).standing(chart) == :broken }
  for text in ["ann apart di", "ed together ann"] { expect wish(text).standing(chart) == :pending }
}

test "wishes clash in either order, and through links" {
  wishes = ["ann together cy", "cy apart bo", "ann apart di"].map(text => (Text(text), wish(text)))
  expect clashes(sketch("- ann+bo cy di"), wishes)
    == [Clash { together: ["ann together cy"], apart: ["cy apart bo"] }]
}
