// Finds the places where two copies of the same readings stop agreeing.
import ./download { Download, Place }
import ./overlaps { Overlap }

pub type DivergenceKind =
  // They agree on the `agreed` readings before this, and again from the two places in `resumes`.
  | after(agreed: Size, resumes: (Place, Place)?)
  // They agree on the `agreed` readings after this, and share no long stretch before it.
  | before(agreed: Size)

// Two readings that differ, next to a long stretch on which their downloads agree.
pub data Divergence { here: Place, there: Place, kind: DivergenceKind }

// `overlap` is one of the overlaps of the download with index `id`.
pub fn find_divergences(downloads: [Download], id: Size, overlap: Overlap) -> List<Divergence> {
  other = overlap.other
  var found = List<Divergence>()
  first = overlap.stretches[0]
  if first.here > 0 and first.there > 0 {
    (here, there) = places(id, first.here - 1, other, first.there - 1)
    found.push(Divergence { here, there, kind: :before(first.size) })
  }

  for index, stretch in overlap.stretches {
    (here, there) = places(id, stretch.end_here(), other, stretch.end_there())
    if here.at == downloads[id].readings.size or there.at == downloads[other].readings.size {
      break
    }

    resumes = overlap.stretches.get(index + 1).map(next => places(id, next.here, other, next.there))
    found.push(Divergence { here, there, kind: :after(stretch.size, resumes) })
  }

  found
}

fn places(id: Size, at: Size, other: Size, other_at: Size) -> (Place, Place) {
  (Place { id, at }, Place { id: other, at: other_at })
}
