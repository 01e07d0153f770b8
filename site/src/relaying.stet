// Which ledges stay in place, with their water, when an earlier cliff is brought back.
import ./ledge { Ledge }
import ./span { Span }
import ./waterfall { on_ledges, spans_of }

// Its heading isn't asked about, since that follows from where the other ledges lie.
pub spec fn is_as_it_was(before: Ledge, after: Ledge) -> Bool {
  after.span == before.span
    and after.leftward == before.leftward
    and after.rightward == before.rightward
}

// A ledge that's in the same place before and after keeps its water, if it has that place to
// itself.
pub spec fn keep_their_water(before: [Ledge], after: [Ledge]) -> Bool {
  every i in 0..before.size {
    every j in 0..after.size {
      if before[i].span == after[j].span and is_alone(before, i) and is_alone(after, j) {
        is_as_it_was(before[i], after[j])
      }
    }
  }
}

spec fn is_alone(ledges: [Ledge], index: Int) -> Bool {
  0 <= index < ledges.size
    and every other in 0..ledges.size { other == index or ledges[other].span != ledges[index].span }
}

// A gesture moves one ledge, lays one at the end of the list, or mends one away. Taking back any of
// those leaves all the other ledges as they were, even those that share a place.
pub spec fn are_undisturbed(before: [Ledge], after: [Ledge]) -> Bool {
  (every touched in 0..=before.size { is_only_moved_back(before, after, touched) })
    and is_only_taken_away(before, after)
    and every touched in 0..after.size { is_only_put_back(before, after, touched) }
}

spec fn is_only_moved_back(before: [Ledge], after: [Ledge], touched: Int) -> Bool {
  if after.size == before.size
      and every k in 0..after.size { k == touched or after[k].span == before[k].span } {
    every k in 0..after.size { k == touched or is_as_it_was(before[k], after[k]) }
  }
}

spec fn is_only_taken_away(before: [Ledge], after: [Ledge]) -> Bool {
  if after.size == before.size - 1
      and every k in 0..after.size { after[k].span == before[k].span } {
    every k in 0..after.size { is_as_it_was(before[k], after[k]) }
  }
}

// Of ledges that share a place, Mend takes the last.
spec fn is_only_put_back(before: [Ledge], after: [Ledge], touched: Int) -> Bool {
  if after.size == before.size + 1
      and 0 <= touched < after.size
      and (touched == before.size or before[touched].span != after[touched].span)
      and every k in 0..before.size {
        after[if k < touched { k } else { k + 1 }].span == before[k].span
      } {
    every k in 0..before.size {
      is_as_it_was(before[k], after[if k < touched { k } else { k + 1 }])
    }
  }
}

// Returns a ledge for each span, and then the ledges that are left over.
pub fn relaid(ledges: [Ledge], spans: [Span]) -> (List<Ledge>, List<Ledge>) {
  claim spans_of(result.0) == spans
  claim on_ledges(result.0) + on_ledges(result.1) == on_ledges(ledges)
  claim every spare in result.1 { ledges.has(spare) }
  claim keep_their_water(ledges, result.0) and are_undisturbed(ledges, result.0)

  // Two ledges may lie in the very same place, and then only their order tells them apart. So those
  // that agree at the front of the two lists are paired first, and then those at the back.
  var front = 0, end = ledges.size, spans_end = spans.size
  while front < min(end, spans_end) and ledges[front].span == spans[front] { front += 1 }
  while front < min(end, spans_end) and ledges[end - 1].span == spans[spans_end - 1] {
    invariant end - spans_end == ledges.size - spans.size
    invariant every k in spans_end..spans.size { ledges[k + end - spans_end].span == spans[k] }

    end -= 1
    spans_end -= 1
  }

  var spare: List<Ledge> = ledges[front..end]
  middle = picked(edit spare, spans[front..spans_end])
  laid = ledges[..front] + middle + ledges[end..]
  prove laid.size == spans.size and every k in 0..spans.size { laid[k].span == spans[k] }
  (laid, spare)
}

// For each span, it takes out the first spare ledge that lies there, or else makes a dry one.
fn picked(edit spare: List<Ledge>, spans: [Span]) -> List<Ledge> {
  claim spans_of(result) == spans
  claim on_ledges(result) + on_ledges(spare) == on_ledges(old spare)
  claim every ledge in spare { (old spare).has(ledge) }
  claim are_reused(old spare, result)

  var laid = List<Ledge>()
  for count, span in spans {
    invariant on_ledges(laid) + on_ledges(spare) == on_ledges(old spare)
    invariant every ledge in old spare { spare.has(ledge) or spans[..count].has(ledge.span) }

    found = spare.find_where(ledge => ledge.span == span)
    laid.push(if found is some(index) { spare.remove(index) } else { Ledge { span } })
  }

  laid
}

// The first ledge that's laid in any place is an old one, if one lay there.
spec fn are_reused(ledges: [Ledge], laid: [Ledge]) -> Bool {
  every j in 0..laid.size {
    is_first = every k in 0..j { laid[k].span != laid[j].span }
    if is_first and any ledge in ledges { ledge.span == laid[j].span } { ledges.has(laid[j]) }
  }
}
