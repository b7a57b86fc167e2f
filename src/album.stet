// Keeps evenly spaced snapshots of a pull whose length isn't known in advance.
import ./chain { Chain }

// A pull keeps up to twice this many snapshots.
pub const least_snapshots = 40

// Whether each of these ropes is the one before it, after any number of safe moves.
pub spec fn are_one_rope(ropes: [Chain]) -> Bool {
  every i in 0..ropes.size {
    every j in i..ropes.size { ropes[j].comes_from(ropes[i]) }
  }
}

pub type Album { pub readonly snapshots: List<Chain>, interval: F64 = 0.05 }

pub fn Album.starting_with(loose: Chain) -> Album { Album { snapshots: [loose] } }

// Whether the snapshots start with one rope, and safe moves lead through them to another.
pub spec fn Album.leads(self, from: Chain, to: Chain) -> Bool {
  @snapshots.size > 0
    and identical(@snapshots[0], from)
    and are_one_rope(@snapshots)
    and every snapshot in @snapshots { to.comes_from(snapshot) }
}

// Takes a snapshot if the ends have gained enough since the last.
pub fn Album.offer(edit self, rope: Chain, gained: F64) {
  proved require @snapshots.size > 0, @leads(@snapshots[0], rope)
  claim @leads((old @snapshots)[0], rope)

  if gained < F64(@snapshots.size) * @interval { return }
  @snapshots.push(rope)
  if @snapshots.size == 2 * least_snapshots {
    @snapshots = List.filled_by(least_snapshots, i => @snapshots[2 * i])
    @interval *= 2.0
  }
}
