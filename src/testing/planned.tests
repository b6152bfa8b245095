// What the planner worked out, in the form that the dummy follows and the reader reads back.
import ../plan { Plan }
import ./dummy { Printed, Steps }
import ./model

pub fn steps(plan: Plan) -> Steps {
  dummy.steps_for(plan.job, plan.setups, model.signature_sizes(plan.job))
}

// Each signature's pages as the planner places them, which is what the proofs are about.
pub fn pages(plan: Plan) -> List<List<Printed>> {
  List.filled_by(plan.book.signature_count(), signature => {
    plan.placements(signature).map(each => Printed {
      page: each.page,
      plate: each.plate,
      box: each.box,
      clip: each.clip(),
      area: plan.area(signature, each),
      degrees: each.head.degrees,
      depth: each.depth,
      is_blank: each.page > plan.job.pages,
    })
  })
}
