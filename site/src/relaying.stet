// Which ledges stay in place, with their water, when an earlier cliff is brought back.
import ./ledge { Ledge }
import ./span { Span }

// Returns a ledge for each span, and then the ledges that are left over.
pub fn relaid(ledges: [Ledge], spans: [Span]) -> (List<Ledge>, List<Ledge>) {
  // Two ledges may lie in the very same place, and then only their order tells them apart. So those
  // that agree at the front of the two lists are paired first, and then those at the back.
  var front = 0, end = ledges.size, spans_end = spans.size
  while front < min(end, spans_end) and ledges[front].span == spans[front] { front += 1 }
  while front < min(end, spans_end) and ledges[end - 1].span == spans[spans_end - 1] {
    end -= 1
    spans_end -= 1
  }

  var spare: List<Ledge> = ledges[front..end]
  middle = picked(edit spare, spans[front..spans_end])
  (ledges[..front] + middle + ledges[end..], spare)
}

// For each span, it takes out the first spare ledge that lies there, or else makes a dry one.
fn picked(edit spare: List<Ledge>, spans: [Span]) -> List<Ledge> {
  var laid = List<Ledge>()
  for span in spans {
    found = spare.find_where(ledge => ledge.span == span)
    laid.push(if found is some(index) { spare.remove(index) } else { Ledge { span } })
  }

  laid
}
