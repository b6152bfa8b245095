// Generated jobs. The model works out their sheets and inner margins, and not the planner.
import ../binding { Binding }
import ../geometry { Edge, Extent }
import ../job { Job, Scheme, Trims }
import ../press { Method, Press }
import ./model

// The scheme on a sheet that's this much wider and taller than it needs.
pub fn on_spare_sheet(job: Job, take scheme: Scheme, width: Int, height: Int) -> Scheme {
  smallest = model.smallest_sheet(job, scheme)
  scheme.press.sheet = Extent { width: smallest.width + width, height: smallest.height + height }
  scheme
}

// The job with such a sheet for each size.
pub fn with_spare(job: Job, width: Int, height: Int) -> Job {
  Job { ..job, schemes: job.schemes.map(scheme => on_spare_sheet(job, scheme, width, height)) }
}

// The dummy holds every micron, so the sizes are small.
type Small = Int where 0 <= it <= 3
type FewFolds = List<Edge> where 1 <= it.size <= 3
type FewPages = Int where 1 <= it <= 33

pub data SmallJob {
  pages: FewPages,
  text_area: (Small, Small),
  trims: (Small, Small, Small),
  bleed: Small,
  thickness: Small,
  folds: FewFolds,
  binding: Binding,
  method: Method,
  gripper: Small,
  margin: Small,
  spare: (Small, Small),
}

// The inner margin is just what creep needs.
pub fn SmallJob.job(self) -> Job {
  LargeJob {
    pages: @pages,
    text_area: @text_area,
    spare_inner_margin: 0,
    trims: @trims,
    bleed: @bleed,
    thickness: @thickness,
    folds: @folds,
    binding: @binding,
    method: @method,
    gripper: @gripper,
    margin: @margin,
    spare: @spare,
  }.job()
}

// Up to two meters, which keeps every sheet within what the options allow.
type Large = Int where 0 <= it <= 2_000_000
type Thickness = Int where 0 <= it <= 5000
type ManyFolds = List<Edge> where 1 <= it.size <= 6
type ManyPages = Int where 1 <= it <= 300

// A job of any size that a shop could meet, which is too large for the dummy.
pub data LargeJob {
  pages: ManyPages,
  text_area: (Large, Large),
  spare_inner_margin: Thickness,
  trims: (Large, Large, Large),
  bleed: Large,
  thickness: Thickness,
  folds: ManyFolds,
  binding: Binding,
  method: Method,
  gripper: Large,
  margin: Large,
  spare: (Large, Large),
}

pub fn LargeJob.job(self) -> Job {
  inner_margin = model.greatest_depth(@binding, @pages, @folds) * @thickness + @spare_inner_margin

  // `with_spare` gives it a real sheet.
  sheet = Extent { width: 1, height: 1 }
  press = Press { method: @method, sheet, gripper: @gripper, margin: @margin }
  job = Job {
    pages: @pages,
    page: Extent { width: inner_margin + 1 + @text_area.0, height: 1 + @text_area.1 },
    inner_margin,
    trims: Trims { head: @trims.0, foot: @trims.1, face: @trims.2 },
    bleed: @bleed,
    thickness: @thickness,
    binding: @binding,
    schemes: [Scheme { folds: @folds, press }],
  }

  with_spare(job, @spare.0, @spare.1)
}

// A short size, which takes as many of these folds as it needs.
pub data ShortSize { is_offered: Bool, folds: [Edge; 5], method: Method, spare: (Small, Small) }

// The sizes with one fold, with two, and so on.
pub type Shorts = [ShortSize; 5]

// The job with those of the sizes that are offered, and smaller than its own. They can only lessen
// its creep.
pub fn with_shorts(job: Job, shorts: Shorts) -> Job {
  full = job.schemes[0]
  var schemes: List<Scheme> = [full]
  for count in reverse 1..full.folds.size {
    short = shorts[count - 1]
    if not short.is_offered { continue }
    press = Press { ..full.press, method: short.method }
    scheme = Scheme { folds: copy short.folds[..count], press }
    schemes.push(on_spare_sheet(job, scheme, short.spare.0, short.spare.1))
  }

  Job { ..job, schemes }
}
