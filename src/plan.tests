import ./job { FormSet, Pour }
import ./samples { panels, steady, untreated, wall }

test "each set takes its own pours in the order listed, and an idle set is left out" {
  owners = List.filled_by(4, _ => each("a", "b", "c"))
  forms = ["c", "idle", "a", "b"].map(name => FormSet { ..panels(), name })
  pours = List.filled_by(4, index => Pour {
    ..wall(),
    name: "{index}",
    forms: owners[index],
    earliest: samples.january(7 - index),  // The dates don't decide the order.
    required_psi: 100.0,
  })

  var expected = List<(Text, List<Text>)>()
  for name in ["c", "a", "b"] {
    own = pours.filter(pour => pour.forms == name).map(pour => pour.name)
    if not own.is_empty() { expected.push((name, own)) }
  }

  plan = Plan(Job { forms, mixes: [untreated().mix], pours }, steady(73.0))
  expect expected == plan.sets.map(set => {
    (set.rotation.forms.name, set.rotation.bookings.map(booking => booking.pour.name))
  })
}
