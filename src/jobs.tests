// Generated jobs for tests. What a job needs is worked out here, and not by the planner.
import ./binding { Binding }
import ./dummy { Printed }
import ./geometry { Edge, Extent, Length, Millimeters }
import ./plan { Job, Plan, Scheme, Trims }
import ./press { Method, Press }

// How many leaves are wrapped around the innermost ones.
pub fn greatest_depth(bound: Binding, pages: Int, folds: [Edge]) -> Int {
  pages_per_signature = 2 << folds.size
  signatures = if bound == :nested { pages.ceil_div(pages_per_signature) } else { 1 }
  signatures * pages_per_signature / 4 - 1
}

// The smallest sheet that carries the job.
pub fn smallest_sheet(job: Job) -> Extent {
  var width = job.page.width + job.trims.face
  var height = job.page.height + job.trims.head + job.trims.foot
  if job.scheme.folds[job.scheme.folds.size - 1] is :top | :bottom { swap(edit width, edit height) }
  for fold in job.scheme.folds {
    if fold is :left | :right { width *= 2 } else { height *= 2 }
  }

  margin = job.scheme.press.margin
  gripped = max(job.scheme.press.gripper, margin)
  match job.scheme.press.method {
    :sheetwise => Extent { width: width + 2 * margin, height: height + gripped + margin }
    :work_and_turn => Extent { width: 2 * width + 2 * margin, height: height + gripped + margin }
    :work_and_tumble => Extent { width: width + 2 * margin, height: 2 * height + 2 * gripped }
  }
}

// The job on a sheet that's this much wider and taller than it needs.
pub fn with_spare(take job: Job, width: Int, height: Int) -> Job {
  smallest = smallest_sheet(job)
  job.scheme.press.sheet = Extent {
    width: smallest.width + width,
    height: smallest.height + height,
  }

  job
}

fn mm(microns: Int) -> Text { Millimeters.units(microns).text() }

pub fn command_line(job: Job) -> Text {
  "--sheet {mm(job.scheme.press.sheet.width)}x{mm(job.scheme.press.sheet.height)} "
    + "--page {mm(job.page.width)}x{mm(job.page.height)} --pages {job.pages} "
    + "--folds {job.scheme.folds.map(fold => fold.name).join(",")} --thickness {mm(job.thickness)} "
    + "--method {job.scheme.press.method.name.replace("_", "-")} --binding {job.binding.name} "
    + "--gripper {mm(job.scheme.press.gripper)} --margin {mm(job.scheme.press.margin)} "
    + "--head-trim {mm(job.trims.head)} --foot-trim {mm(job.trims.foot)} "
    + "--face-trim {mm(job.trims.face)} --inner-margin {mm(job.inner_margin)}"
}

// Each signature's pages as the planner places them, which is what the proofs are about.
pub fn planned_pages(plan: Plan) -> List<List<Printed>> {
  List.filled_by(plan.book.signature_count(), signature => {
    plan.placements(signature).map(each => Printed {
      page: each.page,
      plate: each.plate,
      box: each.box,
      clip: each.clip(),
      degrees: each.head.degrees,
      depth: each.depth,
      is_blank: each.page > plan.job.pages,
    })
  })
}

// `with_spare` gives it a sheet.
fn sheetless_press(method: Method, gripper: Length, margin: Length) -> Press {
  Press { method, sheet: Extent { width: 1, height: 1 }, gripper, margin }
}

// The dummy holds every micron, so the sizes are small.
type Small = Int where 0 <= it <= 3
type FewFolds = List<Edge> where 1 <= it.size <= 3
type FewPages = Int where 1 <= it <= 33

pub data SmallJob {
  pages: FewPages,
  text_area: (Small, Small),
  trims: (Small, Small, Small),
  thickness: Small,
  folds: FewFolds,
  binding: Binding,
  method: Method,
  gripper: Small,
  margin: Small,
  spare: (Small, Small),
}

// The inner margin is just what creep needs.
pub fn SmallJob.job(self) -> Job {
  inner_margin = greatest_depth(@binding, @pages, @folds) * @thickness
  job = Job {
    pages: @pages,
    page: Extent { width: inner_margin + 1 + @text_area.0, height: 1 + @text_area.1 },
    inner_margin,
    trims: Trims { head: @trims.0, foot: @trims.1, face: @trims.2 },
    thickness: @thickness,
    binding: @binding,
    scheme: Scheme { folds: @folds, press: sheetless_press(@method, @gripper, @margin) },
  }

  with_spare(job, @spare.0, @spare.1)
}

// Up to two meters, which keeps every sheet within what the options allow.
type Large = Int where 0 <= it <= 2_000_000
type Thickness = Int where 0 <= it <= 5000
type ManyFolds = List<Edge> where 1 <= it.size <= 6
type ManyPages = Int where 1 <= it <= 300

// A job of any size that a shop could meet, which is too large for the dummy.
pub data LargeJob {
  pages: ManyPages,
  text_area: (Large, Large),
  spare_inner_margin: Thickness,
  trims: (Large, Large, Large),
  thickness: Thickness,
  folds: ManyFolds,
  binding: Binding,
  method: Method,
  gripper: Large,
  margin: Large,
  spare: (Large, Large),
}

pub fn LargeJob.job(self) -> Job {
  inner_margin = greatest_depth(@binding, @pages, @folds) * @thickness + @spare_inner_margin
  job = Job {
    pages: @pages,
    page: Extent { width: inner_margin + 1 + @text_area.0, height: 1 + @text_area.1 },
    inner_margin,
    trims: Trims { head: @trims.0, foot: @trims.1, face: @trims.2 },
    thickness: @thickness,
    binding: @binding,
    scheme: Scheme { folds: @folds, press: sheetless_press(@method, @gripper, @margin) },
  }

  with_spare(job, @spare.0, @spare.1)
}
