import ./beads
import ./loading { rope_of }
import ./samples
import ./pulling

fn loose_and_tight(text: Str) -> List<chain.Chain> {
  snapshots = pulling.pull_one_rope(rope_of(text)).snapshots
  [snapshots[0], snapshots[snapshots.size - 1]]
}

test "wherever two strands overlap, the nearer one is painted later" {
  for rope in loose_and_tight(each(samples.figure_eight, samples.clove_hitch)) {
    points = beads.to_points(rope.beads)
    for tilt in [0.0, 0.3, 1.0] {
      layers = stack(points, beads.posts_of(rope), tilt).beads
      seen = points.map(point => project(point, tilt))
      for i, a in seen {
        for j, b in seen {
          if (i - j).abs() >= 4 and (a - b).xy().length() < 1.1 and a.z > b.z {
            expect layers[i] > layers[j]
          }
        }
      }
    }
  }
}

test "at a slant, a post is painted between the rope behind it and the rope in front" {
  for rope in loose_and_tight(samples.clove_hitch) {
    points = beads.to_points(rope.beads)
    post = beads.to_post(rope.posts[0])
    layers = stack(points, [post], each(0.1, 1.0))
    for i, point in points {
      if (point.x - post.center.x).abs() < post.radius {
        expect (layers.beads[i] > layers.posts[0]) == (point.y > post.center.y)
      }
    }
  }
}

test "tilting lifts what's high, and brings the bottom of the page nearer" {
  expect project(vec3(1.0, 2.0, 3.0), 0.0) == vec3(1.0, 2.0, 3.0)
  expect project(vec3(0.0, 0.0, 1.0), 1.0).y < 0.0
  expect project(vec3(0.0, 1.0, 0.0), 1.0).z > 0.0
}
