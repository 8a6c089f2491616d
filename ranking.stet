// Ranks bins by how full they are.

part of histogram

fn fullest(bins: [Bin], limit: Size) -> List<Bin> {
  proved require bins_ascend(bins) and every bin in bins { bin.count > 0 }
  claim are_fullest(result, bins, limit)

  var ranked = bins.sorted_by(bin => -bin.count)
  ranked.truncate(limit)
  ranked
}

// Whether `chosen` is the first `limit` of the bins that hold a value, once those are ranked.
spec fn are_fullest(chosen: [Bin], all: [Bin], limit: Int) -> Bool {
  chosen.size == min(limit, all.count(bin => bin.count > 0))
    and every bin in chosen { bin.count > 0 and is_among(bin, all) }
    and every j in 0..chosen.size {
      every i in 0..j { outranks(chosen[i], chosen[j]) }
    }
    and every bin in all {
      is_among(bin, chosen) or every kept in chosen { outranks(kept, bin) }
    }
}

spec fn is_among(bin: Bin, bins: [Bin]) -> Bool {
  any other in bins { identical(other, bin) }
}

spec fn outranks(a: Bin, b: Bin) -> Bool {
  a.count > b.count or (a.count == b.count and a.low < b.low)
}
