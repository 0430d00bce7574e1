// Hunks that show the heading that each change falls under.

part of myers

type HeadingTest<T> = pure fn(T) -> Bool

// Like `hunks`, but the context before a change reaches back at least as far as its heading. That's
// the first item that it deletes, if `is_heading` accepts that, or else the nearest accepted item
// before it in the first sequence. `is_heading` is only given items of the first sequence.
pub fn Script.hunks_with_headings(
  self,
  context: Context,
  is_heading: pure fn(T) -> Bool,
) -> List<Hunk<T>> {
  claim never panics
  claim can_apply(result, @before.size)
  claim identical(patched(@before, result, @before.size), output(@before, @runs))
  claim shows_changes(result, @runs) and are_apart(result)
  claim if not @before.any(is_heading) { identical(result, @hunks(context)) }
  claim if are_from(@runs, @before) {
    are_headed(self, result, context, is_heading)
      and shows_headings(result, @runs, @before, is_heading)
  } by {
    finds_headings(self, result, context, is_heading)
    has_headings(self, result, context, is_heading)
  }

  first_heading = @before.find_where(is_heading) else return @hunks(context)
  @grouped(context, (kept, change) => max(context, reach(kept, change, first_heading, is_heading)))
}

// How many items of the kept run before a change have to be shown to join it to its heading.
fn reach<T>(kept: Run<T>, change: Run<T>, first_heading: Int, is_heading: HeadingTest<T>) -> Size {
  deletes_heading =
    change.action is :delete and change.items.first() is some(item) and is_heading(item)
  if deletes_heading or change.before_at <= first_heading { return 0 }

  // A heading that's further back is already in the previous change's hunk, and showing the whole
  // run joins this change to that. Searching on for it each time would be quadratic.
  heading = kept.items.find_last_where(is_heading) else return kept.items.size
  kept.items.size - heading
}
