// Joins the proofs about plans to those about the journal. Nothing calls this. `runner.run` only
// knows the Directory port, so its claims can say which changes it asks for, but not what they do.
import io
import ./accounts { Accounts }
import ./directory { Change, Directory, Snapshot }
import ./directory_model { after_steps, model_of }
import ./journal { Journal }
import ./plan_guarantees { every_step_is_accepted, plan_yields_wanted }
import ./planner { Scope, limit, plan }

// Asks the journal for the changes that a run asks for, and returns the first answer that isn't
// `done`. The hash stands for those of the mailed passwords.
pub fn apply_plan(
  edit opened: Journal,
  current: Snapshot,
  wanted: Accounts,
  scope: Scope,
  hash: Str,
) -> Directory.apply {
  proved require wanted.is_consistent(), opened.model().is_same(model_of(current))

  // Unless the disk fails or a call is interrupted, the directory gets every step's change.
  // After a full plan, it's then as wanted.
  claim result is not :refused(_)
  claim if result is :unavailable(_) { io.Appender.add failed or io.Appender.sync failed }
  claim if result is :done {
    opened.model().is_same(after_steps(current, limit(plan(current, wanted), scope, wanted)))
  }

  claim if result is :done and scope is :everyone { opened.model().matches(wanted) }

  steps = limit(plan(current, wanted), scope, wanted)
  for index, step in steps {
    invariant opened.model().is_same(after_steps(current, steps[..index]))

    proof every_step_is_accepted(current, wanted, scope, index)
    change: Change = match step {
      :change(change) => change
      :welcome(user, _) => :set_password(user, hash)
    }

    answer = with Directory = edit opened { Directory.apply(change) }
    if answer is not :done { return answer }
  }

  proof plan_yields_wanted(current, wanted)
  :done
}
