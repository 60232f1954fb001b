// Why no two downloads that share a long stretch are passed over.
part of seeds

spec fn is_by_hash(index: [(Int, Size)]) -> Bool {
  every later, entry in index {
    every earlier in 0..later { index[earlier].0 <= entry.0 }
  }
}

// Whether every two of the group's first `count` downloads are a pair.
spec fn is_paired(group: [Size], count: Int, pairs: Set<(Size, Size)>) -> Bool {
  every position, later in group {
    position >= count or every at in 0..position { pairs.has((group[at], later)) }
  }
}

proof fn are_in_one_chunk(index: [(Int, Size)], one: (Int, Size), other: (Int, Size)) {
  require is_by_hash(index), index.has(one), index.has(other), one.0 == other.0
  decreases index.size
  claim any chunk in index.chunks_by(((hash, _)) => hash) { chunk.has(one) and chunk.has(other) }

  chunks = index.chunks_by(((hash, _)) => hash)
  size = chunks[0].size
  prove chunks[0] == index[..size]
  prove chunks[1..] == index[size..].chunks_by(((hash, _)) => hash)
  prove every at in 0..size { index[at].0 == index[0].0 }
  prove size == index.size or index[size].0 != index[0].0
  if one.0 != index[0].0 {
    are_in_one_chunk(index[size..], one, other)
  } else {
    prove chunks[0].has(one) and chunks[0].has(other)
  }
}
