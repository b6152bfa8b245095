// Turns a job into a command line.
import ../geometry { Millimeters }
import ../plan { Job, Scheme }

fn mm(microns: Int) -> Text { Millimeters.units(microns).text() }

fn short_option(scheme: Scheme) -> Text {
  Scheme { folds, press } = scheme
  " --short {folds.map(fold => fold.name).join(",")}:{press.method.name.replace("_", "-")}"
    + ":{mm(press.sheet.width)}x{mm(press.sheet.height)}"
}

pub fn line_for(job: Job) -> Text {
  Scheme { folds, press } = job.schemes[0]
  "--sheet {mm(press.sheet.width)}x{mm(press.sheet.height)} "
    + "--page {mm(job.page.width)}x{mm(job.page.height)} --pages {job.pages} "
    + "--folds {folds.map(fold => fold.name).join(",")} --thickness {mm(job.thickness)} "
    + "--method {press.method.name.replace("_", "-")} --binding {job.binding.name} "
    + "--gripper {mm(press.gripper)} --margin {mm(press.margin)} "
    + "--head-trim {mm(job.trims.head)} --foot-trim {mm(job.trims.foot)} "
    + "--face-trim {mm(job.trims.face)} --inner-margin {mm(job.inner_margin)}"
    + (if job.bleed > 0 { " --bleed {mm(job.bleed)}" } else { "" })
    + job.schemes[1..].map(scheme => short_option(scheme)).join("")
}
