// The objections from before the period that their authors have made again in it.

// `earlier` has the objections that each renewal makes again. All are given by their indexes.
pub type Renewals { earlier: Map<Size, List<Size>> }

pub fn Renewals.new() -> Renewals { Renewals { earlier: Map() } }

pub fn Renewals.add(edit self, later: Size, earlier: [Size]) {
  if not earlier.is_empty() { @earlier[later] = earlier }
}

pub spec fn Renewals.renews(self, later: Size, index: Size) -> Bool {
  later > index and @earlier.get(later) is some(renewed) and renewed.has(index)
}

// An objection and the one that makes it again are one choice, which is the later.
pub fn Renewals.without_renewed(self, indexes: [Size]) -> List<Size> {
  claim every index: Size {
    result.has(index) == (indexes.has(index) and not indexes.any(later => @renews(later, index)))
  }

  claim result.size <= indexes.size

  renewed = Set.of(indexes.flat_map(later => @renewed_by(later)))
  indexes.filter(index => not renewed.has(index))
}

fn Renewals.renewed_by(self, later: Size) -> List<Size> {
  claim every index: Size { result.has(index) == @renews(later, index) }

  (@earlier.get(later) else return []).filter(index => index < later)
}
