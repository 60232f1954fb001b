// Why a shared seed leads to the long stretch that it's in.
part of overlaps

// Whether a long stretch that the two downloads share starts at these readings.
spec fn starts_long_match(
  here: Download,
  start_here: Int,
  there: Download,
  start_there: Int,
  min_overlap: Int,
) -> Bool {
  opaque

  any stretch: Stretch {
    stretch.here == start_here
      and stretch.there == start_there
      and stretch.is_long_match(here, there, min_overlap)
  }
}

// Whether these readings are at the same place in such a stretch.
spec fn is_in_long_match(
  here: Download,
  at_here: Int,
  there: Download,
  at_there: Int,
  min_overlap: Int,
) -> Bool {
  opaque

  any stretch: Stretch {
    stretch.is_long_match(here, there, min_overlap)
      and stretch.here <= at_here < stretch.here + stretch.size
      and at_here - stretch.here == at_there - stretch.there
  }
}

pub proof fn sharing_is_mutual(here: Download, there: Download, min_overlap: Int) {
  claim if share_long_stretch(here, there, min_overlap) {
    share_long_stretch(there, here, min_overlap)
  }

  prove every stretch: Stretch {
    if stretch.is_long_match(here, there, min_overlap) {
      share_long_stretch(there, here, min_overlap)
    }
  } by {
    prove stretch.flipped().is_long_match(there, here, min_overlap)
  }
}

// Whether each download has its seeds, and they have one format.
spec fn are_seeds_of(here: Side, there: Side, min_overlap: MinOverlap) -> Bool {
  here.has_own_seeds(min_overlap)
    and there.has_own_seeds(min_overlap)
    and here.download.format == there.download.format
}

spec fn have_useful_seed(here: Side, there: Side, min_overlap: Int) -> Bool {
  any seed in here.seeds.in_order {
    any twin in there.seeds.in_order {
      twin.hash == seed.hash
        and is_in_long_match(here.download, seed.at, there.download, twin.at, min_overlap)
    }
  }
}

proof fn sharing_shows_in_seeds(here: Side, there: Side, min_overlap: MinOverlap) {
  claim if are_seeds_of(here, there, min_overlap)
      and share_long_stretch(here.download, there.download, min_overlap) {
    have_useful_seed(here, there, min_overlap)
  }

  if are_seeds_of(here, there, min_overlap) {
    prove every stretch: Stretch {
      if stretch.is_long_match(here.download, there.download, min_overlap) {
        have_useful_seed(here, there, min_overlap)
      }
    } by {
      shared_stretch_has_a_seed(here, stretch.here, there, stretch.there, stretch.size, min_overlap)
    }
  }
}

proof fn sharing_shows_in_full_seeds(here: Side, there: Side, min_overlap: MinOverlap) {
  require here.seeds.are_full(here.download, there.download.format, min_overlap),
    there.seeds.are_full(there.download, here.download.format, min_overlap)
  claim if share_long_stretch(here.download, there.download, min_overlap) {
    have_useful_seed(here, there, min_overlap)
  }

  prove every stretch: Stretch {
    if stretch.is_long_match(here.download, there.download, min_overlap) {
      have_useful_seed(here, there, min_overlap)
    }
  } by {
    shared_stretch_has_a_full_seed(
      here, stretch.here, there, stretch.there, stretch.size, min_overlap,
    )
  }
}

// Whether `reread` is the download, with its values picked out in this format.
spec fn is_read_as(reread: Download, download: Download, format: Format) -> Bool {
  reread.readings == download.readings and reread.format == format
}

// A stretch that's long for two downloads is long for both in the first one's format.
proof fn sharing_holds_in_one_format(
  here: Download,
  there: Download,
  here_reread: Download,
  there_reread: Download,
  min_overlap: Int,
) {
  require is_read_as(here_reread, here, here.format), is_read_as(there_reread, there, here.format)
  claim if share_long_stretch(here, there, min_overlap) {
    share_long_stretch(here_reread, there_reread, min_overlap)
  }
}

// Whether `pairs` has every two downloads that share a long stretch, if they have one format or
// both of theirs are listed.
spec fn are_paired_within(
  formats: [Format],
  pairs: [(Size, Size)],
  downloads: [Download],
  min_overlap: Int,
) -> Bool {
  every a, here in downloads {
    every b, there in downloads {
      if a != b
          and share_long_stretch(here, there, min_overlap)
          and (here.format == there.format
            or (formats.has(here.format) and formats.has(there.format))) {
        has_pair(pairs, a, b)
      }
    }
  }
}

// Whether it has every such two where one has this format, and the other a different one of
// `others`.
spec fn are_paired_across(
  format: Format,
  others: [Format],
  pairs: [(Size, Size)],
  downloads: [Download],
  min_overlap: Int,
) -> Bool {
  every a, here in downloads {
    every b, there in downloads {
      if here.format == format
          and there.format != format
          and others.has(there.format)
          and share_long_stretch(here, there, min_overlap) {
        has_pair(pairs, a, b)
      }
    }
  }
}

proof fn one_more_format(
  formats: [Format],
  index: Int,
  pairs: [(Size, Size)],
  mixed: [(Size, Size)],
  downloads: [Download],
  min_overlap: Int,
) {
  require 0 <= index < formats.size,
    are_paired_within(formats[..index], pairs, downloads, min_overlap)
  require are_paired_across(formats[index], formats[..index], mixed, downloads, min_overlap)
  claim are_paired_within(formats[..index + 1], pairs + mixed, downloads, min_overlap)

  prove every a, here in downloads {
    every b, there in downloads {
      if a != b
          and share_long_stretch(here, there, min_overlap)
          and (here.format == there.format
            or (formats[..index + 1].has(here.format) and formats[..index + 1].has(there.format))) {
        has_pair(pairs + mixed, a, b)
      }
    }
  } by {
    sharing_is_mutual(here, there, min_overlap)
  }
}

// `back` is the number of readings just before the two places on which the downloads agree.
proof fn match_reaches_back(
  here: Download,
  at_here: Size,
  there: Download,
  at_there: Size,
  back: Size,
  min_overlap: MinOverlap,
) {
  require back <= at_here <= here.readings.size, back <= at_there <= there.readings.size
  require here.readings[at_here - back..at_here] == there.readings[at_there - back..at_there]
  require back == min(at_here, at_there)
    or here.readings[at_here - back - 1] != there.readings[at_there - back - 1]
  claim if is_in_long_match(here, at_here, there, at_there, min_overlap) {
    starts_long_match(here, at_here - back, there, at_there - back, min_overlap)
  }

  prove every stretch: Stretch {
    if stretch.is_long_match(here, there, min_overlap)
        and stretch.here <= at_here < stretch.here + stretch.size
        and at_here - stretch.here == at_there - stretch.there {
      starts_long_match(here, at_here - back, there, at_there - back, min_overlap)
    }
  } by {
    end = stretch.here + stretch.size
    prove at_here - back <= stretch.here
    more_is_still_long(here, stretch.here, end, at_here - back, end, min_overlap)
    end_there = stretch.there + stretch.size
    more_is_still_long(there, stretch.there, end_there, at_there - back, end_there, min_overlap)
    wider = Stretch { here: at_here - back, there: at_there - back, size: end - (at_here - back) }
    prove wider.is_long_match(here, there, min_overlap)
  }
}

// `size` is the number of readings from the two places on which the downloads agree.
proof fn longest_match_is_long(
  here: Download,
  start_here: Size,
  there: Download,
  start_there: Size,
  size: Size,
  min_overlap: MinOverlap,
) {
  require start_here + size <= here.readings.size, start_there + size <= there.readings.size
  require here.readings.get(start_here + size) is none
    or here.readings.get(start_here + size) != there.readings.get(start_there + size)
  claim if starts_long_match(here, start_here, there, start_there, min_overlap) {
    here.is_long(start_here, start_here + size, min_overlap)
      and there.is_long(start_there, start_there + size, min_overlap)
  }

  // No match from there is longer than `size`, and adding readings never takes runs away.
  prove every stretch: Stretch {
    if stretch.here == start_here
        and stretch.there == start_there
        and stretch.is_long_match(here, there, min_overlap) {
      here.is_long(start_here, start_here + size, min_overlap)
        and there.is_long(start_there, start_there + size, min_overlap)
    }
  }
}

pub proof fn sharing_takes_a_long_download(
  here: Download,
  there: Download,
  min_overlap: MinOverlap,
) {
  claim if share_long_stretch(here, there, min_overlap) {
    here.is_long(0, here.readings.size, min_overlap)
  }

  // The whole download has at least the runs of the stretch.
  prove every stretch: Stretch {
    if stretch.is_long_match(here, there, min_overlap) {
      here.is_long(0, here.readings.size, min_overlap)
    }
  }
}
