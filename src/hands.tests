import ./samples
import ./sketch

fn pair_of(text: Str) -> Pair { Pair.of(samples.laid_out(sketch.parse(text)).rope) }

test "the four hands balance, and draw each rope the way that its ends lead" {
  ropes = pair_of(each(samples.reef, samples.sheet_bend, samples.hook))
  [a, b, c, d] = each(Hands.tightening(ropes, 0.0), Hands.parting(ropes, 0.0, :over)).headings
  expect (a + b + c + d).length() < 1e-9
  expect a.x < -0.8 and b.x < -0.8 and c.x > 0.8 and d.x > 0.8
}
