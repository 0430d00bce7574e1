// Groups a script's changes into hunks, and applies them.

part of myers

// A number of kept items to show on each side of a change. Passing a negative one panics.
pub type Context = Int where it >= 0

// Gives a change's lead, which is the context that's asked for before it, from the kept run there
// and the change's own first run. A hunk shows less if the kept run is shorter.
type LeadRule<T> = pure fn(Run<T>, Run<T>) -> Context

// Changes that are close together, with the kept items between and around them. The positions and
// sizes say which part of each sequence the runs cover.
pub type Hunk<T> {
  pub readonly before_at: Size,
  pub readonly before_size: Size,
  pub readonly after_at: Size,
  pub readonly after_size: Size,
  pub readonly runs: List<Run<T>>,
  source_size: Size,  // The size of the whole first sequence.
}
  claim @before_at + @before_size <= @source_size
  claim every run in @runs { run_end(run).0 <= @source_size }

// The hunk at this index doesn't come after the one that was given before it.
pub data OutOfOrder { index: Size }

OutOfOrder is Shown {
  fn text(self) -> Text { "hunk {@index} doesn't come after the hunk before it" }
}

// Returns the changes in order, with up to `context` kept items on each side. Changes share a hunk
// if their contexts would overlap or touch. Equal sequences have no hunks. The hunks borrow the
// script, and can't outlive it.
pub fn Script.hunks(self, context: Context) -> List<Hunk<T>> {
  claim never panics
  claim can_apply(result, @before.size)
  claim identical(patched(@before, result, @before.size), output(@before, @runs))
  claim have_context(@runs, result, context)
  claim shows_changes(result, @runs)

  // No item of either sequence is in two hunks.
  claim are_apart(result)

  @grouped(context, (_, _) => context)
}

// Groups the changes, with the context that `lead_of` asks for before each, and `context` after it.
fn Script.grouped(self, context: Context, lead_of: LeadRule<T>) -> List<Hunk<T>> {
  spec leads = leads_by(@runs, lead_of)

  claim never panics
  claim can_apply(result, @before.size)
  claim identical(patched(@before, result, @before.size), output(@before, @runs))
  claim are_grouped(@runs, result, context, leads)
  claim shows_changes(result, @runs) and are_apart(result)

  var hunks = List<Hunk<T>>(), first: Size = 0  // The first run that isn't in a hunk yet.
  var lead: Context = 0                         // The context that's asked for before that run.
  for at, run in @runs {
    spec x = end_of(@runs[..first]).0

    invariant first <= at and (first == @runs.size) == (at == @runs.size)
    invariant first == 0 or first == @runs.size or is_break(@runs, first - 1, context, leads)
    invariant every i in first..at { not is_break(@runs, i, context, leads) }
    invariant lead == lead_at(leads, first)
    invariant can_apply(hunks, @before.size) and hunks_end(hunks) <= x
    invariant hunks.is_empty() or first == @runs.size or hunks_end(hunks) < x - lead
    invariant identical(patched(@before, hunks, x), output(@before, @runs[..first]))
    invariant are_grouped(@runs, hunks, context, leads)
    invariant shows_changes(hunks, @runs[..first]) and are_apart(hunks)
    invariant first == @runs.size or end_before(hunks, @runs[first], lead)

    // A hunk can only end at a kept run, or with the script.
    is_last = at == @runs.size - 1
    if run.action is not :keep and not is_last { continue }

    next_lead: Context = if is_last { 0 } else { lead_of(run, @runs[at + 1]) }

    // This subtracts, since the sum of two contexts might overflow.
    is_long = run.items.size - context > next_lead
    if is_long or at == 0 or is_last {
      end = if run.action is :keep { at } else { at + 1 }
      spec earlier = hunks
      if first < end {
        hunks.push(@hunk(first, end, lead, context))
        proof one_more_hunk(self, earlier, hunks[hunks.size - 1], first, end, lead, context)
        proof one_more_group(self, earlier, hunks[hunks.size - 1], first, end, context, leads)
      }

      first = at + 1
      lead = next_lead
    }
  }

  hunks
}

// Makes a hunk of the runs in first..end, with up to `lead` items of the kept run before them, and
// `context` of the one after.
fn Script.hunk(self, first: Size, end: Size, lead: Context, context: Context) -> Hunk<T> {
  proved require first < end <= @runs.size
  proved require first == 0 or @runs[first - 1].action is :keep
  proved require end == @runs.size or @runs[end].action is :keep
  claim never panics
  claim applies_as_runs(self, result, first, end, lead, context)
  claim shows_runs(@runs, result, first, end, lead, context)

  prove every at in first..end { @runs[first].after_at <= @runs[at].after_at }
  prove first == 0 or run_end(@runs[first - 1]) == (@runs[first].before_at, @runs[first].after_at)

  var runs = List<Run<T>>()
  runs.reserve_exact(end - first + 2)
  if lead > 0 and first > 0 { runs.push(@runs[first - 1].last_kept(lead)) }
  runs.extend(@runs[first..end])
  if context > 0 and end < @runs.size { runs.push(@runs[end].first_kept(context)) }

  before_at = runs[0].before_at
  after_at = runs[0].after_at
  before_size = runs[runs.size - 1].before_end() - before_at
  after_size = runs[runs.size - 1].after_end() - after_at
  Hunk { before_at, before_size, after_at, after_size, runs, source_size: @before.size }
}

fn Run.first_kept(self, most: Context) -> Run<T> {
  Run { ..self, items: @items[..min(most, @items.size)] }
}

fn Run.last_kept(self, most: Context) -> Run<T> {
  skipped = max(0, @items.size - most)
  Run {
    action: @action,
    before_at: @before_at + skipped,
    after_at: @after_at + skipped,
    items: @items[skipped..],
  }
}

// Applies a script's hunks to its first sequence. All of them give what the script does, and
// leaving one out leaves its items as they were. Like Script.apply, it goes by position.
pub fn apply_hunks<T: Copy>(before: [T], hunks: [Hunk<T>]) -> List<T> fails WrongSize | OutOfOrder {
  claim never panics
  claim succeeds == can_apply(hunks, before.size)
  claim if succeeds { identical(result, patched(before, hunks, before.size)) }

  var out = List<T>(), done: Size = 0
  for index, hunk in hunks {
    if before.size != hunk.source_size {
      fail WrongSize { expected: hunk.source_size, actual: before.size }
    }

    // A script's hunks never touch. Allowing that would let a repeated insertion through.
    if index > 0 and hunk.before_at <= done { fail OutOfOrder { index } }

    out.extend(before[done..hunk.before_at])
    add_output(edit out, before, hunk.runs)
    done = hunk.before_at + hunk.before_size
  }

  out.extend(before[done..])
  out
}
