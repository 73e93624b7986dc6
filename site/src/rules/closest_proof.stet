// What the search in closest.stet keeps true as it goes. Every draft is sound, and for each rival
// painting there's always a draft that can match it.
part of closest

// Whether `order` has each horse's number once, from the first to enter to the last.
spec fn is_entry_order(horses: [Horse], order: [Int]) -> Bool {
  order.size == horses.size
    and every number in order { 0 <= number < horses.size }
    and every later in 0..order.size {
      every earlier in 0..later {
        order[earlier] != order[later]
          and horses[order[earlier]].stay.enters <= horses[order[later]].stay.enters
      }
    }
}

// Whether a draft has painted the first `done` horses to enter from the palette, with no clash, and
// has counted its changes.
spec fn is_sound(
  horses: [Horse],
  palette: [Pattern],
  order: [Int],
  done: Int,
  draft: Draft,
) -> Bool {
  require is_entry_order(horses, order), 0 <= done <= order.size

  draft.coats.size == horses.size
    and draft.changes == changes_among(horses, draft.coats, order[..done])
    and every a in order[..done] {
      palette.has(draft.coats[a]) and every b in order[..done] {
        a == b or not horses[a].stay.meets(horses[b].stay) or draft.coats[a] != draft.coats[b]
      }
    }
}

// Whether a draft could carry on just as a rival painting does, and end up with no more changes.
spec fn can_match(
  horses: [Horse],
  order: [Int],
  done: Int,
  draft: Draft,
  rival: [Pattern],
) -> Bool {
  require is_entry_order(horses, order), 0 <= done <= order.size

  draft.changes <= changes_among(horses, rival, order[..done]) and every other in order[..done] {
    done == order.size
      or horses[other].stay.leaves <= horses[order[done]].stay.enters
      or draft.coats.get(other) == rival.get(other)
  }
}

// Whether `next` is the draft with one horse's coat decided, and counted if it has changed.
spec fn is_carried_on(horses: [Horse], draft: Draft, number: Int, next: Draft) -> Bool {
  next.coats.get(number) is some(pattern)
    and 0 <= number < draft.coats.size
    and next.coats == draft.coats.with_item_at(number, pattern)
    and next.changes == draft.changes + Int(horses.get(number)?.pattern != pattern)
}
