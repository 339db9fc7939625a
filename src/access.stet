// Who may see what. Handlers find rows through these functions, and don't test the caller
// themselves.
import error
import server/http { SignedIn }
import server/private_rows { Private }
import ./state { Job, State }

// A job that the caller runs.
pub check OwnJob { pub id: Text, pub job: Job }

// Someone else's job gets 404, as if it didn't exist.
pub fn own_job(state: State, member: Str, id: Str) -> OwnJob {
  claim if succeeds { result.id == id and result.job.estimator == member }

  job = error.found(state.jobs.get(id))
  if job.estimator != member { fail error.not_found() }
  OwnJob { id, job }
}

// A job that the member wasn't invited to gets 404 too.
pub fn invited_job(state: State, member: Str, id: Str) -> Job {
  claim if succeeds { state.invitations.row((id, member)) is not none }

  if not state.invitations.has((id, member)) { fail error.not_found() }
  state.jobs.get(id) else panic("an invitation has a job")
}

// Reads a row that the caller saved.
pub fn read_own<T: Copy + Owned>(caller: SignedIn<Text>, stored: Private<T>) -> T {
  claim stored.owner == caller.id

  stored.read(private_rows.read_as(caller.id)) else panic("the row was found by its owner")
}
