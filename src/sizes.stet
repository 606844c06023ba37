// How the work is cut up. No result depends on these, and tests make them tiny.

type Bytes = Int where 1 <= it <= 1 << 30

pub data Sizes {
  min_streamed: Bytes = 1 << 20,  // A smaller input is read into memory.
  window: Bytes = 128 << 10,      // One read, which has to stay in a core's cache.
  part: Bytes = 16 << 20,         // What a core takes of an input at a time.
  batch: Bytes = 16 << 20,        // What a core takes of codons.fasta at a time, at most.
  piece: Bytes = 128 << 10,       // One write.
}
