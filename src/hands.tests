import ./loading { rope_of }
import ./samples

test "the four hands balance, and draw each rope the way that its ends lead" {
  ropes = Pair.of(rope_of(each(samples.reef, samples.sheet_bend, samples.hook)))
  [a, b, c, d] = each(Hands.tightening(ropes, 0.0), Hands.parting(ropes, 0.0, :over)).headings
  expect (a + b + c + d).length() < 1e-9
  expect a.x < -0.8 and b.x < -0.8 and c.x > 0.8 and d.x > 0.8
}
