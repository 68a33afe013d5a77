// Objects are known by small numbers, so that a set of them fits in one word.

// The sixty that games want, rounded up to the bits of a word.
pub const max_objects = 64

pub type Id = u8 where it < max_objects

pub data IdSet { bits: u64 = 0 }

pub fn IdSet.has(self, id: Id) -> Bool { (@bits & (u64(1) << id)) != 0 }

pub fn IdSet.add(edit self, id: Id) { @bits |= u64(1) << id }
