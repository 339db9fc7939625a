// The routes by which a subcontractor reads invitations and bids.
import json { Json }
import server/http { Request, SignedIn }
import server/verbs { Verbs }
import ./access
import ./jobs { Summaries, Summary }
import ./paging { Wanted }
import ./state { database }
import ./work { TaskView }

pub fn add_routes(edit router: http.Router<Text>) {
  router.read("GET /invitations", list)
  router.read("GET /invitations/:id", show)
}

fn list(caller: SignedIn<Text>, request: Request, wanted: Wanted) -> Summaries {
  database.read(request, state => {
    rows = state.invitations.all_with_key(it => it.bidder, caller.id)
    page = rows.page(wanted.from, wanted.limit, ((id, _), _) => {
      jobs.summary(id, state.jobs.get(id) else panic("an invitation has a job"))
    })

    Summaries { jobs: page.items, next: page.next }
  })
}

data InvitationView is Json { job: Summary, tasks: List<TaskView> }

fn show(caller: SignedIn<Text>, request: Request, id: Str) -> InvitationView {
  database.read(request, state => {
    job = access.invited_job(state, caller.id, id)
    InvitationView { job: jobs.summary(id, job), tasks: job.tree.tasks.map(task => task.view()) }
  })
}
