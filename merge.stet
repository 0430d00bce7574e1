// Merges two edited versions of one sequence.

part of myers

pub type RegionKind =
  | unchanged  // Both sides keep these items.
  | ours       // Only we changed them.
  | theirs     // Only they did.
  | shared     // Both did, and the two sides' items are equal.
  | conflict   // Both did, and they differ.

// A part of the base, and what each side has in its place. The items are borrowed from the three
// sequences, and each position counts the items of one that come before the region.
pub data Region<T> {
  kind: RegionKind,
  base_at: Size,
  ours_at: Size,
  theirs_at: Size,
  base: [T],
  ours: [T],
  theirs: [T],
}

// The regions cover all three sequences, in order. None is empty in all three.
pub type Merge<T> { pub readonly regions: List<Region<T>> }

// How to settle one conflict: with our items, with theirs, or with any others.
pub type Choice<T> = ours | theirs | items(List<T>)

// The merged sequence was asked for while there were conflicts.
pub data Conflicts { count: Size, first_base_at: Size }

Conflicts is Shown {
  fn text(self) -> Text {
    "the merge has {@count.with_noun("conflict", "conflicts")}, starting at {@first_base_at} in the base"
  }
}

// There wasn't exactly one choice for each conflict.
pub data WrongChoiceCount { expected: Size, actual: Size }

WrongChoiceCount is Shown {
  fn text(self) -> Text {
    "the merge needs {@expected.with_noun("choice", "choices")}, and not {@actual}"
  }
}

data Versions<T> { base: [T], ours: [T], theirs: [T] }

// A place in all three sequences.
data Place { base: Size, ours: Size, theirs: Size }

// One end of a stretch: its place, and the index of the run that each script is in there.
data Edge { place: Place, our_at: Size, their_at: Size }

// Divides three sequences into regions, by what each side's diff does to the base. In a part where
// both have edits, each keeps as many items as its diff does, but the earliest that it can. Changes
// that overlap or touch are judged together. `equal` is given an item of the base and then one of a
// side, or else our item and then theirs. It needn't be symmetric or transitive.
pub fn merge<T>(base: [T], ours: [T], theirs: [T], equal: pure fn(T, T) -> Bool) -> Merge<T> {
  spec scripts = side_scripts(base, ours, theirs, equal)

  claim terminates
  claim never panics except ["deep recursion"]
  claim covers(result.regions, base, ours, theirs, base.size, ours.size, theirs.size)
  claim are_judged(result.regions, scripts.0.runs, scripts.1.runs, equal)
  claim take_turns(result.regions)

  (our_script, their_script) = side_scripts(base, ours, theirs, equal)
  Versions { base, ours, theirs }.merge(our_script.runs, their_script.runs, equal)
}

// Walks along both scripts. No two kept runs of a script are neighbors, so wherever one of ours
// overlaps one of theirs, that's a whole unchanged region.
fn Versions.merge(self, our_runs: [Run<T>], their_runs: [Run<T>], equal: Equality<T>) -> Merge<T> {
  proved require is_side(our_runs, @base.size, @ours.size)
  proved require is_side(their_runs, @base.size, @theirs.size)
  from self
  claim terminates
  claim never panics
  claim covers(result.regions, @base, @ours, @theirs, @base.size, @ours.size, @theirs.size)
  claim are_judged(result.regions, our_runs, their_runs, equal) and take_turns(result.regions)

  var regions = List<Region<T>>(), our_at: Size = 0, their_at: Size = 0

  // Where the last unchanged region ends.
  var done = Edge { place: Place { base: 0, ours: 0, theirs: 0 }, our_at: 0, their_at: 0 }
  while our_at < our_runs.size and their_at < their_runs.size {
    spec reached = max(start_at(our_runs, our_at), start_at(their_runs, their_at))
    spec x = done.place.base

    invariant done.our_at <= our_at <= our_runs.size
    invariant done.their_at <= their_at <= their_runs.size
    invariant is_stretch_start(our_runs, done.our_at, x, done.place.ours)
    invariant is_stretch_start(their_runs, done.their_at, x, done.place.theirs)
    invariant x
      <= reached
      <= min(start_at(our_runs, our_at + 1), start_at(their_runs, their_at + 1))
    invariant x == 0 or done.our_at < our_at or done.their_at < their_at
    invariant x == 0
      or x == min(run_end(our_runs[done.our_at]).0, run_end(their_runs[done.their_at]).0)
    invariant @has_covered(regions, done.place) and (x == 0) == regions.is_empty()
    invariant are_judged(regions, our_runs, their_runs, equal) and can_take_stretch(regions)
    invariant none_kept_by_both(our_runs, their_runs, x, reached)
    decreases our_runs.size - our_at + their_runs.size - their_at

    our_run = our_runs[our_at]
    their_run = their_runs[their_at]
    low = max(our_run.before_at, their_run.before_at)
    high = min(our_run.before_end(), their_run.before_end())
    if our_run.action is :keep and their_run.action is :keep and low < high {
      next = Edge { place: kept_place(our_run, their_run, low), our_at, their_at }
      @add_stretch(edit regions, our_runs, their_runs, done, next, equal)
      done = Edge { ..next, place: kept_place(our_run, their_run, high) }
      regions.push(@region(:unchanged, next.place, done.place))
    }

    proof only_kept_runs_keep(our_runs, our_at)
    proof only_kept_runs_keep(their_runs, their_at)
    if our_run.before_end() <= their_run.before_end() { our_at += 1 } else { their_at += 1 }
  }

  place = Place { base: @base.size, ours: @ours.size, theirs: @theirs.size }
  end = Edge { place, our_at: our_runs.size, their_at: their_runs.size }
  @add_stretch(edit regions, our_runs, their_runs, done, end, equal)
  Merge { regions }
}

// The place that two kept runs have come to at this position in the base.
fn kept_place<T>(our_run: Run<T>, their_run: Run<T>, base_at: Size) -> Place {
  Place {
    base: base_at,
    ours: our_run.after_at + (base_at - our_run.before_at),
    theirs: their_run.after_at + (base_at - their_run.before_at),
  }
}

fn has_edits<T>(runs: [Run<T>]) -> Bool { runs.any(run => run.action is not :keep) }

// Adds the regions for all that lies before or after an unchanged one, which may be nothing.
fn Versions.add_stretch(
  self,
  edit regions: List<Region<T>>,
  our_runs: [Run<T>],
  their_runs: [Run<T>],
  first: Edge,
  last: Edge,
  equal: Equality<T>,
) {
  proved require is_side(our_runs, @base.size, @ours.size)
  proved require is_side(their_runs, @base.size, @theirs.size)
  proved require is_stretch(our_runs, their_runs, first, last) and @has_place(last.place)
  proved require @has_covered(regions, first.place) and can_take_stretch(regions)
  proved require (first.place.base == 0) == regions.is_empty()
  proved require are_judged(regions, our_runs, their_runs, equal)
  from self
  claim terminates
  claim never panics
  claim @has_covered(regions, last.place)
  claim are_judged(regions, our_runs, their_runs, equal) and take_turns(regions)

  // Unless the scripts end here, an unchanged region can come next.
  claim last.our_at == our_runs.size
    or regions.is_empty()
    or regions[regions.size - 1].kind is not :unchanged

  (start, end) = (first.place, last.place)
  we_changed = has_edits(our_runs[first.our_at..last.our_at])
  they_changed = has_edits(their_runs[first.their_at..last.their_at])
  proof side_of_stretch(
    our_runs, first.our_at, last.our_at, start.base, start.ours, end.base, end.ours,
  )
  proof side_of_stretch(
    their_runs, first.their_at, last.their_at, start.base, start.theirs, end.base, end.theirs,
  )

  if we_changed and they_changed {
    @add_contested(edit regions, start, end, equal)
  } else if we_changed {
    regions.push(@region(:ours, start, end))
  } else if they_changed {
    regions.push(@region(:theirs, start, end))
  }

  proof one_more_stretch(
    our_runs,
    their_runs,
    old regions,
    regions,
    start,
    end,
    we_changed,
    they_changed,
    equal,
  )
}

// Adds the regions for a stretch that both sides changed.
fn Versions.add_contested(
  self,
  edit regions: List<Region<T>>,
  start: Place,
  end: Place,
  equal: Equality<T>,
) {
  proved require @has_covered(regions, start) and @has_place(end) and can_take_stretch(regions)
  proved require is_side_of_stretch(true, start.base, start.ours, end.base, end.ours)
  proved require start.theirs <= end.theirs
  from self
  claim terminates
  claim never panics
  claim @has_covered(regions, end)
  claim is_with_stretch(old regions, regions, start, end, true, true, equal)

  lead = common(@ours, @theirs, equal, :forward, start.ours, start.theirs, end.ours, end.theirs)
  first = Place { base: start.base, ours: start.ours + lead, theirs: start.theirs + lead }
  if first.ours == end.ours and first.theirs == end.theirs {
    regions.push(@region(:shared, start, end))
    return
  }

  trail = common(@ours, @theirs, equal, :backward, first.ours, first.theirs, end.ours, end.theirs)
  last = Place { base: end.base, ours: end.ours - trail, theirs: end.theirs - trail }
  if lead > 0 { regions.push(@region(:shared, start, first)) }
  regions.push(@region(:conflict, first, last))
  if trail > 0 { regions.push(@region(:shared, last, end)) }
}

fn Versions.region(self, kind: RegionKind, start: Place, end: Place) -> Region<T> {
  Region {
    kind,
    base_at: start.base,
    ours_at: start.ours,
    theirs_at: start.theirs,
    base: @base[start.base..end.base],
    ours: @ours[start.ours..end.ours],
    theirs: @theirs[start.theirs..end.theirs],
  }
}

pub fn Merge.conflict_count(self) -> Size {
  claim never panics
  claim result == conflicts_in(@regions)

  @regions.count(region => region.kind is :conflict)
}

// Returns the merged sequence, if there are no conflicts. It has their items for a region of
// theirs, and ours for all the others, so it keeps whatever of ours the equality ignored.
pub fn Merge.merged<T: Copy>(self) -> List<T> fails Conflicts {
  claim never panics
  claim fails == (conflicts_in(@regions) > 0)
  claim if succeeds { identical(result, joined(@regions, [])) }

  if @regions.first_where(region => region.kind is :conflict) is some(first) {
    fail Conflicts { count: @conflict_count(), first_base_at: first.base_at }
  }

  @join([])
}

// Returns the merged sequence, given one choice for each conflict, in order.
pub fn Merge.settled<T: Copy>(self, choices: [Choice<T>]) -> List<T> fails WrongChoiceCount {
  claim never panics
  claim fails == (choices.size != conflicts_in(@regions))
  claim if succeeds { identical(result, joined(@regions, choices)) }

  expected = @conflict_count()
  if choices.size != expected { fail WrongChoiceCount { expected, actual: choices.size } }

  @join(choices)
}

fn Merge.join<T: Copy>(self, choices: [Choice<T>]) -> List<T> {
  proved require choices.size == conflicts_in(@regions)
  claim never panics
  claim identical(result, joined(@regions, choices))

  var out = List<T>(), used: Size = 0
  for at, region in @regions {
    invariant used == conflicts_in(@regions[..at])
    invariant identical(out, joined(@regions[..at], choices))

    match region.kind {
      :unchanged | :ours | :shared => out.extend(region.ours)
      :theirs => out.extend(region.theirs)
      :conflict => {
        match choices[used] {
          :ours => out.extend(region.ours)
          :theirs => out.extend(region.theirs)
          :items(items) => out.extend(items)
        }

        used += 1
      }
    }
  }

  out
}
