// The stored data, and the rules that every change to it has to pass.
import server/private_rows { Private }
import server/saved_state { Tx }
import server/store
import ./work { Estimates, Name, Tree }

// One invitation to bid. `estimator` is the id of the member who runs it.
pub data Job {
  estimator: Text,
  title: Name,
  closes_at: Moment,
  tree: Tree,
  estimates: Private<Estimates>,
}

pub data JobIndexes { estimator: store.Index<Text> }

pub JobIndexes is store.Indexes<Text, Job> {
  fn add_keys(edit self, _id: Text, job: Job) { @estimator.add(job.estimator) }
}

pub type State { pub jobs: store.Table<Text, Job, store.InMemory, JobIndexes> = store.Table() }
pub State is store.Tables

pub const database = saved_state.Database<State>.new()

const max_jobs = 1_000

pub State is saved_state.Stored {
  keeps_members = true

  fn rules(before: State, after: State, edit tx: Tx) {
    // A new table won't compile until it's listed here.
    State { jobs } = after

    only_own_jobs = jobs.all_changes(before.jobs, (_, old_job, new_job) => {
      is_run_by(old_job, tx.user_id) and is_run_by(new_job, tx.user_id)
    })

    tx.guard_rule("only its estimator changes a job", only_own_jobs)

    tx.guard_rule(
      "a member has at most 1,000 jobs",
      jobs.count_by(it => it.estimator, tx.user_id) <= max_jobs,
      message: "You have too many jobs.",
    )
  }
}

// True unless there's a job, and it's someone else's.
fn is_run_by(job: Job?, member: Str) -> Bool { job is not some(found) or found.estimator == member }
