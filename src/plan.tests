import ./helpers { Survey, drawn, drawn_request, pitted, travel }
import ./model { Square, Wall }
import ./plan_model
import ./request { Reach }
import ./scan { Scan, Span }

fn plan_of(scans: [Scan], request: Request, limit: Limit = 5.00) -> Plan {
  make(Mosaic(scans), limit, scans.map(source => source.spacing()), request)
}

// One block takes in the whole ring, from 0 to `to` along.
fn one_block(to: Int) -> Request {
  scope = Region { along: Span { from: 0, to }, around_from: 0, width: 60 }
  Request { reach: Reach { length: 1000, width: 60 }, scope, margin: 1, tolerance: 0 }
}

test "a job lists a patch only if its due metal is near it, whatever its box holds" {
  scans = [drawn(["999999", "94x99x", "999999", "999999", "x99939", "99999x"])]
  request = Request { ..one_block(60), reach: Reach { length: 50, width: 60 } }
  expect plan_of(scans, request).jobs.map(job => (job.box.along.from, job.patches))
    == [(50, [0]), (10, [1])]
}

test "with no patch and no lost contact, the spacing is the first coarsest scan's" {
  long = Scan {
    ..drawn(["9"]),
    samples: travel(:clockwise, 5, 1),
    lines: travel(:downstream, 20, 1),
  }

  (square, fine) = (drawn(["9"]), drawn(["9"], spacing: 2))
  expect plan_of([fine, long, square], one_block(20)).jobs[0].spacing
    == Spacing { along: 20, around: 5 }
  expect plan_of([fine, square, long], one_block(20)).jobs[0].spacing
    == Spacing { along: 10, around: 10 }
}

test "the plan matches the model's" (survey: Survey, seed: u64) {
  request = drawn_request(seed, survey.circumference)
  expect plan_of(survey.scans(), request) == plan_model.plan_for(survey.scans(), 500, request)
}

test "the plan for a pitted wall matches the model's" (wall_seed: u64, seed: u64) {
  scans = pitted(wall_seed)
  request = drawn_request(seed, scans[0].circumference)
  expect plan_of(scans, request) == plan_model.plan_for(scans, 500, request)
}

type LimitInHundredths = Int where 1 <= it <= 1000

test "a plan that tolerates all that it may matches the model's, at any limit" (
  wall_seed: u64,
  seed: u64,
  limit: LimitInHundredths,
) {
  scans = pitted(wall_seed)
  request = Request { ..drawn_request(seed, scans[0].circumference), tolerance: 1000, margin: 1 }
  expect plan_of(scans, request, Limit.units(limit)) == plan_model.plan_for(scans, limit, request)
}

// A scan of a job, at its spacing and with good contact.
fn carried_out(job: Job, circumference: Length) -> Scan {
  lines = job.box.along.size().ceil_div(job.spacing.along)
  samples = job.box.width.ceil_div(job.spacing.around)
  Scan {
    circumference,
    origin_along: i32(job.box.along.from),
    origin_around: u16(job.box.around_from),
    samples: travel(:clockwise, job.spacing.around, samples),
    lines: travel(:downstream, job.spacing.along, lines),
    readings: List.filled(lines * samples, :valid(900)),
  }
}

fn expect_all_confirmed(scans: [Scan], request: Request) {
  circumference = scans[0].circumference
  jobs = plan_of(scans, request).jobs
  for job in jobs {
    expect job.box.along.size() <= request.reach.length and job.box.width <= request.reach.width
    Scan { lines, samples, .. } = carried_out(job, circumference)
    expect lines.count * lines.spacing <= request.reach.length
      and samples.count * samples.spacing <= request.reach.width
  }

  afterward = Wall(scans + jobs.map(job => carried_out(job, circumference)))
  for due in plan_model.verdicts(Wall(scans), 500, request).due {
    expect jobs.count(job => plan_model.holds(job.box, due.square, circumference)) == 1
    expect afterward.thickness(due.square) is not none and afterward.lost(due.square) is none
  }
}

test "the jobs fit the reach, and carrying them out confirms all that was due" (
  survey: Survey,
  seed: u64,
) {
  expect_all_confirmed(survey.scans(), drawn_request(seed, survey.circumference))
}

// The largest is enough to go right around a Survey.
type SmallPad = Int where 1 <= it <= 8

fn padded_request(scans: [Scan], seed: u64, pad: SmallPad) -> Request {
  Request { ..drawn_request(seed, scans[0].circumference), pad }
}

test "padded jobs fit the reach, confirm all that was due, and share no due place" (
  survey: Survey,
  seed: u64,
  pad: SmallPad,
) {
  expect_all_confirmed(survey.scans(), padded_request(survey.scans(), seed, pad))
}

test "a padded plan matches the model's" (survey: Survey, seed: u64, pad: SmallPad) {
  request = padded_request(survey.scans(), seed, pad)
  expect plan_of(survey.scans(), request) == plan_model.plan_for(survey.scans(), 500, request)
}

// With nothing but a sliver in scope, the jobs are small and scattered, and have room to grow.
test "a padded plan for the pits of a pitted wall matches the model's" (
  wall_seed: u64,
  seed: u64,
  pad: SmallPad,
) {
  scans = pitted(wall_seed)
  asked = padded_request(scans, seed, pad)
  request = Request { ..asked, scope: Region { ..asked.scope, width: 1 }, margin: 1 }
  expect plan_of(scans, request) == plan_model.plan_for(scans, 500, request)
}

test "a pad changes only the jobs' rectangles, and takes no metal out of one" (
  wall_seed: u64,
  seed: u64,
  pad: SmallPad,
) {
  scans = pitted(wall_seed)
  (request, circumference) = (padded_request(scans, seed, pad), scans[0].circumference)
  (padded, tight) = (plan_of(scans, request), plan_of(scans, Request { ..request, pad: 0 }))
  expect padded.scope == tight.scope and padded.tally == tight.tally
  expect padded.jobs.map(job => (job.due, job.spacing, job.patches))
    == tight.jobs.map(job => (job.due, job.spacing, job.patches))
  for at, job in tight.jobs {
    box = job.box
    for along in box.along.from..box.along.to {
      for around in box.around_from..box.around_from + box.width {
        expect plan_model.holds(padded.jobs[at].box, Square { along, around }, circumference)
      }
    }
  }
}
