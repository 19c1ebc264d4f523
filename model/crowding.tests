import ./samples { span }

type Tick = Int where 0 <= it <= 20

test "the overlaps are the minutes that enough spans cover" (pairs: List<(Tick, Tick)>) {
  spans = pairs.map(((a, b)) => span(min(a, b), max(a, b)))
  for count in 1..=4 {
    found = overlaps(spans, count)
    for minute in 0..=20 {
      expect found.any(s => s.start <= minute < s.end)
        == (spans.count(s => s.start <= minute < s.end) >= count)
    }
  }
}
