// Generated jobs for tests. What a job needs is worked out here, and not by the planner.
import ./binding { Binding }
import ./dummy { Printed, Steps }
import ./geometry { Edge, Extent, Length, Millimeters, Rect }
import ./plan { Job, Plan, Scheme, Trims }
import ./press { Method, Press }

// How many leaves are wrapped around the innermost ones.
pub fn greatest_depth(bound: Binding, pages: Int, folds: [Edge]) -> Int {
  pages_per_signature = 2 << folds.size
  signatures = if bound == :nested { pages.ceil_div(pages_per_signature) } else { 1 }
  signatures * pages_per_signature / 4 - 1
}

// The smallest sheet that carries one size of the job's signatures.
pub fn smallest_sheet(job: Job, scheme: Scheme) -> Extent {
  Scheme { folds, press } = scheme
  var width = job.page.width + job.trims.face
  var height = job.page.height + job.trims.head + job.trims.foot
  if folds[folds.size - 1] is :top | :bottom { swap(edit width, edit height) }
  for fold in folds {
    if fold is :left | :right { width *= 2 } else { height *= 2 }
  }

  margin = press.margin
  gripped = max(press.gripper, margin)
  match press.method {
    :sheetwise => Extent { width: width + 2 * margin, height: height + gripped + margin }
    :work_and_turn => Extent { width: 2 * width + 2 * margin, height: height + gripped + margin }
    :work_and_tumble => Extent { width: width + 2 * margin, height: 2 * height + 2 * gripped }
  }
}

// The scheme on a sheet that's this much wider and taller than it needs.
pub fn on_spare_sheet(job: Job, take scheme: Scheme, width: Int, height: Int) -> Scheme {
  smallest = smallest_sheet(job, scheme)
  scheme.press.sheet = Extent { width: smallest.width + width, height: smallest.height + height }
  scheme
}

// The job with such a sheet for each size.
pub fn with_spare(job: Job, width: Int, height: Int) -> Job {
  Job { ..job, schemes: job.schemes.map(scheme => on_spare_sheet(job, scheme, width, height)) }
}

// How many pages each signature has, in the book's order. It starts from the smallest size, and
// trades signatures for a larger one for as long as it can.
pub fn signature_sizes(job: Job) -> List<Int> {
  offered = job.schemes.map(scheme => 2 << scheme.folds.size).reversed()
  var rising = List.filled(job.pages.ceil_div(offered[0]), offered[0])
  for at in 1..offered.size {
    trade = offered[at] / offered[at - 1]
    while rising.count(size => size == offered[at - 1]) >= trade {
      first = rising.find(offered[at - 1]) else panic("it was just counted")
      rising.remove_range(first, first + trade)
      rising.push(offered[at])
    }
  }

  if job.binding == :nested or rising.size == 1 { return rising }
  falling = rising.reversed()
  falling[..1] + falling[2..] + falling[1..2]
}

// The sizes that the job's book is made of, from the largest down.
pub fn used_schemes(job: Job) -> List<Scheme> {
  sizes = signature_sizes(job)
  job.schemes.filter(scheme => sizes.has(2 << scheme.folds.size))
}

pub fn greatest_creep(job: Job) -> Int {
  sizes = signature_sizes(job)
  pages_in_one_fold = if job.binding == :nested { sizes.sum() } else { sizes.max() else 0 }
  (pages_in_one_fold / 4 - 1) * job.thickness
}

pub fn expected_steps(plan: Plan) -> Steps {
  dummy.steps_for(plan.job, plan.layouts, signature_sizes(plan.job))
}

fn mm(microns: Int) -> Text { Millimeters.units(microns).text() }

fn short_option(scheme: Scheme) -> Text {
  Scheme { folds, press } = scheme
  " --short {folds.map(fold => fold.name).join(",")}:{press.method.name.replace("_", "-")}"
    + ":{mm(press.sheet.width)}x{mm(press.sheet.height)}"
}

pub fn command_line(job: Job) -> Text {
  Scheme { folds, press } = job.schemes[0]
  "--sheet {mm(press.sheet.width)}x{mm(press.sheet.height)} "
    + "--page {mm(job.page.width)}x{mm(job.page.height)} --pages {job.pages} "
    + "--folds {folds.map(fold => fold.name).join(",")} --thickness {mm(job.thickness)} "
    + "--method {press.method.name.replace("_", "-")} --binding {job.binding.name} "
    + "--gripper {mm(press.gripper)} --margin {mm(press.margin)} "
    + "--head-trim {mm(job.trims.head)} --foot-trim {mm(job.trims.foot)} "
    + "--face-trim {mm(job.trims.face)} --inner-margin {mm(job.inner_margin)}"
    + (if job.bleed > 0 { " --bleed {mm(job.bleed)}" } else { "" })
    + job.schemes[1..].map(scheme => short_option(scheme)).join("")
}

// Each signature's pages as the planner places them, which is what the proofs are about.
pub fn planned_pages(plan: Plan) -> List<List<Printed>> {
  List.filled_by(plan.book.signature_count(), signature => {
    plan.placements(signature).map(each => Printed {
      page: each.page,
      plate: each.plate,
      box: each.box,
      clip: each.clip(),
      area: plan.area(signature, each),
      degrees: each.head.degrees,
      depth: each.depth,
      is_blank: each.page > plan.job.pages,
    })
  })
}

// How far a rectangle reaches in a direction, which is in degrees clockwise from the top.
pub fn reach(box: Rect, degrees: Int) -> Int {
  match degrees % 360 {
    0 => box.y + box.height
    90 => box.x + box.width
    180 => -box.y
    else => -box.x
  }
}

// The directions of a page's head, foot, face and spine.
pub fn directions(printed: Printed) -> List<Int> {
  turns: List<Int> = if printed.page % 2 == 1 { [0, 180, 90, 270] } else { [0, 180, 270, 90] }
  turns.map(turn => (printed.degrees + turn) % 360)
}

// The bleed that a page should have at its head, foot and face, given its signature's `pages`. It
// ends with the trim if any page lies beyond that edge, and otherwise at the margin or the gripper.
pub fn expected_bleeds(job: Job, pages: [Printed], printed: Printed) -> List<Int> {
  scheme = job.schemes.first_where(each => 2 << each.folds.size == pages.size)
  Press { method, sheet, gripper, margin } = (scheme else panic("not offered")).press
  bottom = max(gripper, margin)
  top = sheet.height - if method == :work_and_tumble { bottom } else { margin }
  clear = Rect { x: margin, y: bottom, width: sheet.width - 2 * margin, height: top - bottom }
  trims: List<Int> = [
    job.trims.head,
    job.trims.foot,
    job.trims.face + printed.depth * job.thickness,
  ]
  List.filled_by(3, at => {
    toward = directions(printed)[at]
    edge = reach(printed.clip, toward)
    has_neighbor =
      pages.any(other => other.plate == printed.plate and -reach(other.clip, toward + 180) >= edge)
    min(job.bleed, if has_neighbor { trims[at] } else { reach(clear, toward) - edge })
  })
}

// `with_spare` gives it a sheet.
fn sheetless_press(method: Method, gripper: Length, margin: Length) -> Press {
  Press { method, sheet: Extent { width: 1, height: 1 }, gripper, margin }
}

// The dummy holds every micron, so the sizes are small.
type Small = Int where 0 <= it <= 3
type FewFolds = List<Edge> where 1 <= it.size <= 3
type FewPages = Int where 1 <= it <= 33

pub data SmallJob {
  pages: FewPages,
  text_area: (Small, Small),
  trims: (Small, Small, Small),
  bleed: Small,
  thickness: Small,
  folds: FewFolds,
  binding: Binding,
  method: Method,
  gripper: Small,
  margin: Small,
  spare: (Small, Small),
}

// The inner margin is just what creep needs.
pub fn SmallJob.job(self) -> Job {
  inner_margin = greatest_depth(@binding, @pages, @folds) * @thickness
  job = Job {
    pages: @pages,
    page: Extent { width: inner_margin + 1 + @text_area.0, height: 1 + @text_area.1 },
    inner_margin,
    trims: Trims { head: @trims.0, foot: @trims.1, face: @trims.2 },
    bleed: @bleed,
    thickness: @thickness,
    binding: @binding,
    schemes: [Scheme { folds: @folds, press: sheetless_press(@method, @gripper, @margin) }],
  }

  with_spare(job, @spare.0, @spare.1)
}

// Up to two meters, which keeps every sheet within what the options allow.
type Large = Int where 0 <= it <= 2_000_000
type Thickness = Int where 0 <= it <= 5000
type ManyFolds = List<Edge> where 1 <= it.size <= 6
type ManyPages = Int where 1 <= it <= 300

// A job of any size that a shop could meet, which is too large for the dummy.
pub data LargeJob {
  pages: ManyPages,
  text_area: (Large, Large),
  spare_inner_margin: Thickness,
  trims: (Large, Large, Large),
  bleed: Large,
  thickness: Thickness,
  folds: ManyFolds,
  binding: Binding,
  method: Method,
  gripper: Large,
  margin: Large,
  spare: (Large, Large),
}

pub fn LargeJob.job(self) -> Job {
  inner_margin = greatest_depth(@binding, @pages, @folds) * @thickness + @spare_inner_margin
  job = Job {
    pages: @pages,
    page: Extent { width: inner_margin + 1 + @text_area.0, height: 1 + @text_area.1 },
    inner_margin,
    trims: Trims { head: @trims.0, foot: @trims.1, face: @trims.2 },
    bleed: @bleed,
    thickness: @thickness,
    binding: @binding,
    schemes: [Scheme { folds: @folds, press: sheetless_press(@method, @gripper, @margin) }],
  }

  with_spare(job, @spare.0, @spare.1)
}

// A short size, which takes as many of these folds as it needs.
pub data Short { is_offered: Bool, folds: [Edge; 5], method: Method, spare: (Small, Small) }

// The sizes with one fold, with two, and so on.
pub type Shorts = [Short; 5]

// The job with those of the sizes that are offered, and smaller than its own. They can only lessen
// its creep.
pub fn with_shorts(job: Job, shorts: Shorts) -> Job {
  full = job.schemes[0]
  var schemes: List<Scheme> = [full]
  for count in reverse 1..full.folds.size {
    short = shorts[count - 1]
    if not short.is_offered { continue }
    press = Press { ..full.press, method: short.method }
    scheme = Scheme { folds: copy short.folds[..count], press }
    schemes.push(on_spare_sheet(job, scheme, short.spare.0, short.spare.1))
  }

  Job { ..job, schemes }
}
