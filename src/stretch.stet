// The two ways to say which part of a rope is meant: by places along it, or by its beads or points.
// Like a range, each includes its start but not its end. A Layout finds the beads for a Stretch.

// The rope between two places, which crossings.stet defines.
pub data Stretch { start: Int, end: Int }

// The stretch from one place to another, including both.
pub fn Stretch.through(first: Int, last: Int) -> Stretch { Stretch { start: first, end: last + 1 } }

pub fn Stretch.last(self) -> Int { @end - 1 }

// Neighbors in a list of beads or points.
pub data Run { start: Int, end: Int } where 0 <= start <= end

// The run from one position to another, including both.
pub fn Run.through(first: Int, last: Int) -> Run { Run { start: first, end: last + 1 } }

pub fn Run.size(self) -> Int { @end - @start }

pub fn Run.last(self) -> Int { @end - 1 }

pub fn Run.has(self, position: Int) -> Bool { @start <= position < @end }

pub fn Run.slice<T>(self, items: [T]) -> [T] { items[@start..@end] }

// The same items, once a list of this size has been reversed.
pub fn Run.reversed_in(self, size: Int) -> Run { Run { start: size - @end, end: size - @start } }
