// The routes with which a provider submits jobs, polls them and cancels them.
import error
import format { Flat }
import settings
import server/http { Later, Request, Response }
import server/verbs { Verbs }
import ./access { Provider }
import ./job { Job, JobKey, Stage }
import ./names { Name }
import ./orders { Order }
import ./paging { Listing, PageQuery, read_query }
import ./quotas { Quota, day_of }
import ./state { State, database }
import ./views { JobView, job_view }

pub fn add_routes(edit router: http.Router<Text>) {
  router.with(access.keys_too, group => {
    group.write("PUT /jobs/:id", submit)
    group.write("POST /jobs/:id/cancel", cancel)
    group.read("GET /jobs/:id", show)
    group.read("GET /jobs", list)
  })
}

// Whatever depends on the terminal is decided when the job runs, since earlier jobs may change it.
fn submit(provider: Provider, request: Request, id: Name, order: Order) -> Response {
  database.write(request, provider.caller, (state, tx) => {
    if not state.network.knows(order.action.value) {
      fail error.new(422, "There's no such port or profile.", code: "not_offered")
    }

    match state.book.submit(edit tx, (provider.name, id), order, settings.Given<Quota>.get()) {
      :accepted(job) => http.json_of(202, job_view(id, job))
      :repeat(job) => http.json_of(200, job_view(id, job))
      :id_taken => fail error.conflict("A different job has this id.", code: "id_taken")
      :daily_limit => fail daily_limit(tx.now)
      :too_many => fail error.new(429, "You have too many unfinished jobs.", code: "too_many_jobs")
    }
  })
}

fn daily_limit(now: Moment) -> error.Error {
  refusal = error.new(429, "You've reached today's limit on new jobs.", code: "daily_limit")
  error.with_retry_after(refusal, day_of(now) + 24h - now)
}

fn cancel(provider: Provider, request: Request, id: Name) -> Response {
  database.write(request, provider.caller, (state, tx) => {
    match state.book.cancel(edit tx, (provider.name, id)) {
      :cancelled(job) => http.json_of(200, job_view(id, job))
      :too_late => fail error.conflict("This job has already started or ended.", code: "too_late")
      :unknown => fail error.not_found()
    }
  })
}

fn show(provider: Provider, request: Request, id: Name) -> JobView {
  database.read(request, state => own_job(state, provider.name, id))
}

pub fn own_job(state: State, provider: Str, id: Str) -> JobView {
  job_view(id, error.found(state.book.jobs.get((provider, id))))
}

data JobQuery is http.Query { status: Stage?, page: Flat<PageQuery> }

fn list(provider: Provider, request: Request, query: Later<JobQuery>) -> Listing<JobView> {
  wanted = read_query(request, query)
  (page, name) = (wanted.page.value, provider.name)
  database.read(request, state => {
    jobs = state.book.jobs
    match wanted.status {
      some(stage) => page.of_rows(jobs.all_with_key(it => it.stage, (name, stage.name)), job_item)
      none => page.of_rows(jobs.all().under(name), job_item)
    }
  })
}

fn job_item(key: JobKey, job: Job) -> JobView? { job_view(key.1, job) }
