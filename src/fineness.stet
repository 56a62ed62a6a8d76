// Compares scans by the size of their readings. A scan is a position in `spacings`.
import ./scan { Spacing }

// The scan with the smaller readings, or on a tie the one that was named first.
pub fn finer(a: u32?, b: u32?, spacings: [Spacing]) -> u32? {
  claim is_fine_enough(result, a, spacings) and is_fine_enough(result, b, spacings)

  (some(one), some(other)) = (a, b) else {
    return if a is none { b } else { a }
  }

  if (spacings[one].size(), one) <= (spacings[other].size(), other) { one } else { other }
}

// If there's a scan to match, this one's readings are no larger.
pub spec fn is_fine_enough(scan: u32?, to_match: u32?, spacings: [Spacing]) -> Bool {
  if to_match is some(other) {
    scan is some(one) and size_of(one, spacings) <= size_of(other, spacings)
  }
}

pub spec fn size_of(scan: u32, spacings: [Spacing]) -> Int {
  if scan < spacings.size { spacings[scan].along * spacings[scan].around } else { 0 }
}
