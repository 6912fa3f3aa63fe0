// A set of blocks, kept as ranges. Ranges that touch are joined, so two sets are equal exactly when
// they have the same blocks, however those were cut into runs.

data Span { start: Size, end: Size }

pub type BlockSet { pub readonly size: Size = 0, spans: List<Span> = [] }
  claim are_apart(@spans)
  claim @size == @spans.sum(span => span.end - span.start), @size <= end_of(@spans)

BlockSet is Equal

pub spec fn BlockSet.has(self, block: Int) -> Bool { covers(@spans, block) }

// Just past the last block.
pub spec fn BlockSet.end(self) -> Int { end_of(@spans) }

pub fn BlockSet.new() -> BlockSet {
  claim result.size == 0, result.end() == 0, every block: Int { not result.has(block) }

  BlockSet {}
}

// Adds the blocks in `start..end`, which come after all the others.
pub fn BlockSet.push(edit self, start: Size, end: Size) {
  proved require @end() <= start < end
  claim @size == old @size + end - start, @end() == end
  claim every block: Int {
    @has(block) == ((old self).has(block) or start <= block < end)
  }

  if edit @spans.last() is some(last) and last.end == start {
    last.end = end
  } else {
    @spans.push(Span { start, end })
  }

  @size += end - start
}

pub proof fn same_blocks_are_equal(a: BlockSet, b: BlockSet) {
  claim (a == b) == every block: Int { a.has(block) == b.has(block) }

  if every block: Int { a.has(block) == b.has(block) } { spans_are_unique(a.spans, b.spans) }
}

spec fn covers(spans: [Span], block: Int) -> Bool {
  any span in spans { span.start <= block < span.end }
}

spec fn end_of(spans: [Span]) -> Int { spans.last()?.end else 0 }

// Whether the spans are in order, with a gap between each two, and none is empty.
spec fn are_apart(spans: [Span]) -> Bool {
  every at, span in spans {
    span.start < span.end and every earlier in 0..at { spans[earlier].end < span.start }
  }
}

// The last spans have the same ends and the same starts, and so on back to the first.
proof fn spans_are_unique(a: [Span], b: [Span]) {
  require are_apart(a), are_apart(b), every block: Int { covers(a, block) == covers(b, block) }
  decreases a.size
  claim a == b

  prove a.size == 0 or covers(a, end_of(a) - 1)
  prove b.size == 0 or covers(b, end_of(b) - 1)

  if a.size > 0 {
    [last, other] = [a[a.size - 1], b[b.size - 1]]
    prove not covers(a, last.start - 1) and not covers(b, other.start - 1)
    spans_are_unique(a[..a.size - 1], b[..b.size - 1])
  }
}
