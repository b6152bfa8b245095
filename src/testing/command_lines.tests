// Turns a command line into a job, and a job into a command line.
import cli
import ../geometry { Edge, Extent }
import ../job { Job, Scheme }
import ../options { Options }
import ../press { Method }
import ./wording { mm }

pub fn job_from(line: Str) -> Job { cli.parse<Options>("impose", line.words().list()).job() }

pub fn fold_list(folds: [Edge]) -> Text { folds.map(fold => fold.name).join(",") }

pub fn method_name(method: Method) -> Text { method.name.replace("_", "-") }

fn dimensions(extent: Extent) -> Text { "{mm(extent.width)}x{mm(extent.height)}" }

fn short_option(scheme: Scheme) -> Text {
  Scheme { folds, press } = scheme
  " --short {fold_list(folds)}:{method_name(press.method)}:{dimensions(press.sheet)}"
}

pub fn line_for(job: Job) -> Text {
  Scheme { folds, press } = job.schemes[0]
  "--sheet {dimensions(press.sheet)} --page {dimensions(job.page)} --pages {job.pages} "
    + "--folds {fold_list(folds)} --thickness {mm(job.thickness)} "
    + "--method {method_name(press.method)} --binding {job.binding.name} "
    + "--gripper {mm(press.gripper)} --margin {mm(press.margin)} "
    + "--head-trim {mm(job.trims.head)} --foot-trim {mm(job.trims.foot)} "
    + "--face-trim {mm(job.trims.face)} --inner-margin {mm(job.inner_margin)}"
    + (if job.bleed > 0 { " --bleed {mm(job.bleed)}" } else { "" })
    + job.schemes[1..].map(scheme => short_option(scheme)).join("")
}
