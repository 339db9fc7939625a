// The routes by which an estimator runs a job.
import error
import json { Json }
import server/http { Created, Reply, Request, Response, SignedIn }
import server/verbs { Verbs }
import ./state { database, Job, Title }

pub fn add_routes(edit router: http.Router<Text>) { router.write("POST /jobs", create) }

data NewJob is Json { title: Title, closes_at: Moment }
data JobView is Json { id: Text, title: Text, closes_at: Moment }

fn create(caller: SignedIn<Text>, request: Request, new: NewJob) -> Response {
  database.write(request, caller, (state, tx) => {
    error.check(new.closes_at > tx.now, "closes_at has to be in the future", code: "past_deadline")
    id = tx.new_id()
    state.jobs.insert(id, Job { estimator: tx.user_id, title: new.title, closes_at: new.closes_at })
    Created(JobView { id, title: new.title, closes_at: new.closes_at }).respond()
  })
}
