// Finds where the rope goes round a post. There's one rule for a lone post, and another for
// several.
import ./diagram { Diagram }
import ./lone_post
import ./polyline
import ./several_posts
import ./sketch { Level }
import ./stretch { Run }

pub data Turn {
  post: Int,
  // Where the turn comes among the other things that the end does.
  place: Int,
  // Where the end has finished going round.
  until: Int,
  is_clockwise: Bool,
}

// Returns the turns of one rope of the page's curve, in the order that they're made.
pub fn made_by(page: Diagram, levels: [Level], rope: Run) -> List<Turn> {
  match page.posts {
    [] => []
    [post] => lone_post.find(page, post, rope)
    else => several_posts.find(page, levels, rope)
  }
}

pub fn find(page: Diagram, levels: [Level]) -> List<Turn> {
  claim every turn in result { 0 <= turn.place <= page.end() }

  polyline.ropes(page.curve.size, page.second).flat_map(rope => made_by(page, levels, rope))
}
