// Finds where the rope goes round a post. There's one rule for a lone post, and another for
// several.
import ./crossings { places_per_link }
import ./diagram { Diagram }
import ./lone_post
import ./polyline { Point }
import ./several_posts
import ./sketch { Level }
import ./stretch { Run }

pub data Turn {
  post: Int,
  // Where the turn comes among the other things that the end does.
  place: Int,
  // Where the end has finished going round.
  until: Int,
  is_clockwise: Bool,
}

pub spec fn lie_on(found: [Turn], curve: [Point]) -> Bool {
  every turn in found { 0 <= turn.place <= (curve.size - 1) * places_per_link }
}

// Returns the turns of one rope of the page's curve, in the order that they're made.
pub fn made_by(page: Diagram, levels: [Level], rope: Run) -> List<Turn> {
  claim lie_on(result, page.curve)

  match page.posts {
    [] => []
    [post] => lone_post.find(page, post, rope)
    else => several_posts.find(page, levels, rope)
  }
}

pub fn find(page: Diagram, levels: [Level]) -> List<Turn> {
  claim lie_on(result, page.curve)

  polyline.ropes(page.curve.size, page.second).flat_map(rope => made_by(page, levels, rope))
}
