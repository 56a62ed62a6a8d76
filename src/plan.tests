import ./helpers { Survey, drawn, drawn_request, pitted, travel }
import ./model { Square, Wall }
import ./plan_model
import ./request { Reach }
import ./scan { Scan, Span }

fn plan_of(scans: [Scan], request: Request) -> Plan {
  make(Mosaic(scans), 5.00, scans.map(source => source.spacing()), request)
}

// One block takes in the whole ring, from 0 to `to` along.
fn one_block(to: Int) -> Request {
  scope = Region { along: Span { from: 0, to }, around_from: 0, width: 60 }
  Request { reach: Reach { length: 1000, width: 60 }, scope, margin: 1, tolerance: 0 }
}

test "a job lists a patch only if its due metal is near it, whatever its box holds" {
  scans = [drawn(["999999", "94x99x", "999999", "999999", "x99939", "99999x"])]
  request = Request { ..one_block(60), reach: Reach { length: 50, width: 60 } }
  expect plan_of(scans, request).jobs.map(job => (job.extent.along.from, job.patches))
    == [(50, [0]), (10, [1])]
}

test "with no patch and no lost contact, the spacing is the first coarsest scan's" {
  long = Scan {
    ..drawn(["9"]),
    samples: travel(:clockwise, 5, 1),
    lines: travel(:downstream, 20, 1),
  }

  (square, fine) = (drawn(["9"]), drawn(["9"], spacing: 2))
  expect plan_of([fine, long, square], one_block(20)).jobs[0].spacing
    == Spacing { along: 20, around: 5 }
  expect plan_of([fine, square, long], one_block(20)).jobs[0].spacing
    == Spacing { along: 10, around: 10 }
}

test "the plan matches the model's" (survey: Survey, seed: u64) {
  request = drawn_request(seed, survey.circumference)
  expect plan_of(survey.scans(), request) == plan_model.plan_for(survey.scans(), 500, request)
}

test "the plan for a pitted wall does too" (wall_seed: u64, seed: u64) {
  scans = pitted(wall_seed)
  request = drawn_request(seed, scans[0].circumference)
  expect plan_of(scans, request) == plan_model.plan_for(scans, 500, request)
}

// A scan of a job, at its spacing and with good contact.
fn carried_out(job: Job, circumference: Length) -> Scan {
  lines = job.extent.along.size().ceil_div(job.spacing.along)
  samples = job.extent.width.ceil_div(job.spacing.around)
  Scan {
    circumference,
    origin_along: i32(job.extent.along.from),
    origin_around: u16(job.extent.around_from),
    samples: travel(:clockwise, job.spacing.around, samples),
    lines: travel(:downstream, job.spacing.along, lines),
    readings: List.filled(lines * samples, :valid(900)),
  }
}

fn holds(job: Job, square: Square, circumference: Int) -> Bool {
  job.extent.along.has(square.along)
    and (square.around - job.extent.around_from).floor_mod(circumference) < job.extent.width
}

test "the jobs fit the reach, and carrying them out confirms all that was due" (
  survey: Survey,
  seed: u64,
) {
  (scans, turn) = (survey.scans(), survey.circumference)
  request = drawn_request(seed, turn)
  jobs = plan_of(scans, request).jobs
  for job in jobs {
    expect job.extent.along.size() <= request.reach.length
      and job.extent.width <= request.reach.width
  }

  afterward = Wall(scans + jobs.map(job => carried_out(job, turn)))
  for due in plan_model.verdicts(Wall(scans), 500, request).due {
    expect jobs.count(job => holds(job, due.square, turn)) == 1
    expect afterward.thickness(due.square) is not none and afterward.lost(due.square) is none
  }
}
