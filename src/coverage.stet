// Fits a job to the scanner, which takes only whole readings.
import ./region { Region }
import ./request { Positive, Reach }
import ./scan { Length, Spacing }

// Lowers a spacing, along and around separately, until whole readings cover the job within the
// reach.
pub fn lowered(chosen: Spacing, job: Region, reach: Reach) -> Spacing {
  proved require job.along.from < job.along.to, job.width > 0, is_within(job, reach)
  claim can_be_scanned(job, result, reach)
  claim result.along * result.around <= chosen.along * chosen.around

  Spacing {
    along: largest_that_fits(chosen.along, job.along.size(), reach.length),
    around: largest_that_fits(chosen.around, job.width, reach.width),
  }
}

fn largest_that_fits(chosen: Length, distance: Int, reach: Positive) -> Length {
  proved require 0 < distance <= reach
  claim result <= chosen and covered(distance, result) <= reach
  claim every larger: Length {
    if result < larger <= chosen { covered(distance, larger) > reach }
  }

  var spacing = chosen
  loop {
    readings = distance.ceil_div(spacing)
    if readings * spacing <= reach { return spacing }

    // A lower spacing takes at least as many readings, so none above this one fits. Counting down
    // could take 65,000 tries for each job.
    spacing = reach / readings
  }
}

// The part of the reach that whole readings fill.
pub fn usable(reach: Reach, spacing: Spacing) -> Reach {
  proved require spacing.along <= reach.length, spacing.around <= reach.width
  claim every box: Region {
    is_within(box, result) == can_be_scanned(box, spacing, reach)
  }

  Reach {
    length: reach.length / spacing.along * spacing.along,
    width: reach.width / spacing.around * spacing.around,
  }
}

// The box is no longer or wider than the reach.
pub spec fn is_within(box: Region, reach: Reach) -> Bool {
  box.along.to - box.along.from <= reach.length and box.width <= reach.width
}

// Whole readings at this spacing cover the box without exceeding the reach.
pub spec fn can_be_scanned(box: Region, spacing: Spacing, reach: Reach) -> Bool {
  claim if result { is_within(box, reach) }

  covered(box.along.to - box.along.from, spacing.along) <= reach.length
    and covered(box.width, spacing.around) <= reach.width
}

// How far the fewest whole readings that cover a distance go.
spec fn covered(distance: Int, spacing: Length) -> Int { distance.ceil_div(spacing) * spacing }
