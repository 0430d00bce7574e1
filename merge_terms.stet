// The terms that the claims about merges are written in. None of this is compiled.

part of myers

// Where a region ends in the base, in ours and in theirs.
spec fn region_end<T>(region: Region<T>) -> (Int, Int, Int) {
  (
    region.base_at + region.base.size,
    region.ours_at + region.ours.size,
    region.theirs_at + region.theirs.size,
  )
}

spec fn regions_end<T>(regions: [Region<T>]) -> (Int, Int, Int) {
  if regions.is_empty() { (0, 0, 0) } else { region_end(regions[regions.size - 1]) }
}

// A region holds the items that are at its positions, and has at least one.
spec fn is_true_region<T>(region: Region<T>, base: [T], ours: [T], theirs: [T]) -> Bool {
  (x, y, z) = region_end(region)
  x <= base.size
    and y <= ours.size
    and z <= theirs.size
    and identical(region.base, base[region.base_at..x])
    and identical(region.ours, ours[region.ours_at..y])
    and identical(region.theirs, theirs[region.theirs_at..z])
    and region.base.size + region.ours.size + region.theirs.size > 0
}

// Whether the regions cover base[..x], ours[..y] and theirs[..z] once, in order.
pub spec fn covers<T>(
  regions: [Region<T>],
  base: [T],
  ours: [T],
  theirs: [T],
  x: Int,
  y: Int,
  z: Int,
) -> Bool {
  regions_end(regions) == (x, y, z) and every at, region in regions {
    is_true_region(region, base, ours, theirs)
      and (region.base_at, region.ours_at, region.theirs_at)
        == if at == 0 { (0, 0, 0) } else { region_end(regions[at - 1]) }
  }
}
