# Open-Access Activation Service

A wholesale operator owns a passive optical network, and several retail providers sell internet
service over it. This service lets those providers connect, change, move and disconnect their
subscribers' terminals without colliding on the ports that they share, and lets a subscriber switch
from one provider to another.

A provider asks for each of those by submitting a **job**, which names the terminal by its serial
number. The job reserves what the terminal needs on a port: a terminal ID (ONU-ID), a splitter port,
and the capacity for its **profile**, which is the speed that it's sold. It then sends one command
to the operator's line-terminal **controller**, and commits or releases what it reserved as the
controller answers. Providers take turns at the controller, so one's bulk migration doesn't stall
another's install.

The operator defines the ports and profiles, and adds the providers and their staff. The staff make
keys for their scripts, and watch their jobs live.

## Activating a terminal

Build the service and a stand-in for the controller:

    stet build
    stet build demo/controller.stet -o tmp/controller

Start them, on ports 8080 and 8081. The operator's account is made at the first start, and the data
is saved in data/.

    tmp/controller &
    OPERATOR_NAME=operator OPERATOR_PASSWORD='a long password' \
      CONTROLLER_URL=http://127.0.0.1:8081 CONTROLLER_TOKEN=anything tmp/main &
    sleep 1

The examples on this page go on from each other in one shell, and use these three helpers:

    api() { curl -s -w '\n' -H "Authorization: Bearer $1" -X "$2" "127.0.0.1:8080$3" ${4:+--json "$4"}; }
    field() { sed "s/.*\"$1\":\"\([^\"]*\)\".*/\1/"; }
    login() { curl -s 127.0.0.1:8080/login --json "{\"name\":\"$1\",\"password\":\"$2\"}" | field token; }

The operator sets up a port, a profile, the provider acme, and Ann, who works for acme:

    OPERATOR=$(login operator 'a long password')
    api $OPERATOR PUT /ports/olt1-1 '{"first_onu_id":0,"last_onu_id":127,"splitter_ports":64,"capacity_mbps":2488}'
    api $OPERATOR PUT /profiles/home-100 '{"mbps":100}'
    api $OPERATOR POST /providers '{"name":"acme"}'
    api $OPERATOR POST /providers/acme/staff '{"name":"ann","password":"another password"}'

Ann makes a key for her script. The script submits an activation under an id of its own choosing,
and then polls the job:

    ANN=$(login ann 'another password')
    KEY=$(api $ANN POST /keys '{"label":"installs","password":"another password"}' | field key)
    api $KEY PUT /jobs/order-1 '{"action":"activate","serial":"ALCL1234ABCD","port":"olt1-1","profile":"home-100"}'
    sleep 1
    api $KEY GET /jobs/order-1

The job has `"status":"succeeded"`, and says what the terminal was given:

    # "service":{"port":"olt1-1","onu_id":0,"splitter_port":1,"profile":"home-100","mbps":100}

Ann can watch instead of polling. The live stream tells her when there are new events, and the feed
has one for each status that the job has had:

    curl -sN -m 2 -H "Authorization: Bearer $ANN" 127.0.0.1:8080/events/live
    api $ANN GET '/events?after=0'

When you've finished with the examples, stop both programs with `kill %1 %2`.
[What's proved and what's tested](#whats-proved-and-whats-tested) says how far you can rely on the
service, and [Operating the service](#operating-the-service) has its settings.

## Jobs

A provider chooses each job's id, and sends one of these to `PUT /jobs/:id`:

| `action` | Other fields | What it does |
|-|-|-|
| `activate` | `serial`, `port`, `profile` | Puts a terminal in service, with the port's lowest free ID and splitter port |
| `reconfigure` | `serial`, `profile` | Changes its profile, and keeps its ID and splitter port |
| `move` | `serial`, `port` | Moves it to another port, where it gets the lowest that are free |
| `remove` | `serial` | Takes it out of service |
| `take_over` | `serial`, `profile` | Takes it from the provider that has offered it, and keeps its ID and splitter port |

A new job gets 202. The same job sent again gets 200 with its status now, and doesn't run again,
whatever has happened to the terminal since. A different job under that id gets 409, and one that
names an unknown port or profile gets 422.

`status` is `queued`, `running`, `succeeded` or `failed`. A job that succeeded has `changed`, which
is false if there was nothing to do, and unless it's a removal, the terminal's `service`. One that
failed has a `failure` with a `message` and a `code`: `already_active`, `not_active`,
`serial_taken`, `no_capacity`, `no_onu_id`, `no_splitter_port`, `no_offer`, `terminal_busy`,
`cancelled`, or `rejected` by the controller. To try it again, use a new id.

Every accepted job counts toward its provider's daily limit, however it ends. At the limit, a new
job gets 429 `daily_limit`, with the seconds until midnight UTC in `Retry-After`, and its id stays
free. That comes before the 429 `too_many_jobs` for 100,000 unfinished jobs. The other replies are
the same at the limit, and don't count.

### The order that jobs run in

One provider's unfinished jobs for one serial make up a **line**. They run one at a time, in the
order that they were accepted, even after one fails or is cancelled. The jobs that are at the front
of a provider's lines and haven't started are its **backlog**. Those may run in any order, so wait
for a removal to end before you use what it frees.

**To migrate subscribers to other ports, use `move`.** A move reserves the new place while the
terminal keeps the old, and exchanges them in one step, so one that fails or is cancelled leaves the
subscriber in service. A migration by removal and activation can leave many subscribers off for
minutes, since other removals may run before their activations do.

### When the controller doesn't answer

A command that gets no answer hasn't failed, since the controller may have carried it out. Its job
stays `running` and keeps its reservation, and the command is sent again until it's answered.
- **Nobody can end a job that the controller never answers,** not even the operator.
- **Jobs keep starting during an outage,** a few a second, and then can't be cancelled.
- **Many hung commands can hold their own provider's other jobs up for minutes,** since they share
  its turns at the controller.

### Cancelling

`POST /jobs/:id/cancel` takes no body, and works for any action and at either limit.

| The job is | Reply |
|-|-|
| `queued` | 200 with the job, which is now `failed` with the code `cancelled`. Its provider gets one event |
| Already cancelled | The same 200, and no event |
| `running`, `succeeded`, or `failed` in another way | 409 `too_late`, and nothing changes |
| Not one of the caller's | 404 |

**A running job can't be cancelled,** even while the controller is down, since the controller may
already have carried its command out. Wait for it to end, and undo it with a new job.

A cancelled job is never sent, and a crash doesn't bring it back. Its id stays used. It still counts
toward the daily limit, but not as unfinished, and cancelling isn't itself counted. The rest of its
line still runs, against the terminal as it is, so a reconfiguration behind a cancelled activation
fails with `not_active`. Cancel any jobs that depend on it first. Cancelling a take-over leaves the
offer as it was, and gives the old provider no event.

To stop a migration, cancel each job in `GET /jobs?status=queued`. This cancels up to 1,000 of a
provider's queued jobs, whatever they're for:

    for id in $(api $KEY GET '/jobs?status=queued&limit=1000' | grep -o '"id":"[^"]*"' | field id); do
      api $KEY POST /jobs/$id/cancel
    done

**That loop can leave subscribers off for good** if the migration is by removal and activation. A
removal that has already started goes ahead, and the activation behind it is cancelled. That can't
happen to a move.

## Switching provider

A subscriber can change provider and stay connected, with the same port, ID and splitter port. Their
provider **offers** the terminal to the new one, who takes it over with a job. Say that Ann's
subscriber is leaving for beta. The operator adds beta, and Bob, who works there:

    api $OPERATOR POST /providers '{"name":"beta"}'
    api $OPERATOR POST /providers/beta/staff '{"name":"bob","password":"a third password"}'
    BOB=$(login bob 'a third password')

Acme offers the terminal, and Bob sees the offer and takes it over:

    api $KEY PUT /terminals/ALCL1234ABCD/offer '{"to":"beta"}'
    api $BOB GET /offers
    api $BOB PUT /jobs/switch-1 '{"action":"take_over","serial":"ALCL1234ABCD","profile":"home-100"}'
    sleep 1
    api $BOB GET /jobs/switch-1
    api $BOB GET /terminals/ALCL1234ABCD

Acme's next event tells it to stop billing. It has `handed_over` in place of `job`:

    api $ANN GET '/events?after=3'
    # {"items":[{"number":4,"handed_over":{"serial":"ALCL1234ABCD","to":"beta","at":"…"}}],"latest":4}

### Offers and take-overs

An offer isn't a job. It takes effect at once, reserves nothing and sends no command. It has
`serial`, `port`, `from`, `to` and `expires_at`, which is 30 days on. It stands until it's used,
withdrawn, replaced or expired, or a move or removal of its terminal is applied. Making or
withdrawing one gets 404 unless the caller has the terminal in service, and one to the caller or to
no provider gets 422 `bad_provider`.

When a `take_over` starts, the first of these that applies decides:
1. The caller already has the terminal. With that profile it succeeds with nothing changed, and with
   another it fails with `already_active`.
2. No offer to the caller stands: `no_offer`.
3. The old provider has a job running on the terminal: `terminal_busy`.
4. The new profile doesn't fit the port in place of the old: `no_capacity`.
5. Otherwise it reserves any increase, and sends one command.

While it runs, the terminal is still the old provider's. That one's jobs that would change it fail
with `terminal_busy`, and replacing or withdrawing the offer gets 409 `terminal_busy`. The offer
stays listed, and its expiry doesn't stop the job. If the controller rejects it, all is as it was.
If it's applied, then in one step the terminal becomes the new provider's, the offer is used up, and
the old provider gets a `handed_over` event.

**Take-overs that keep being rejected may keep a terminal busy,** since its provider has already
agreed to give it up. That provider can withdraw the offer only between them. So this can go on
until the offer has expired and the last of them has ended, and only the taker's limits on jobs cap
how many there are.

## Routes

| Who | Route | |
|-|-|-|
| A provider's staff or key | `PUT /jobs/:id`, `GET /jobs/:id`, `GET /jobs?status=` | Submit and poll |
| | `POST /jobs/:id/cancel` | Cancel a queued job |
| | `GET /events?after=` | Each change of a job's status, and each hand-over, after that `number`, as `items`, and the `latest` number |
| | `GET /events/live` | A server-sent `changed` at once, and whenever there's more to read from /events |
| | `GET /terminals`, `GET /terminals/:serial` | Its terminals in service |
| | `PUT /terminals/:serial/offer` (`to`), `DELETE /terminals/:serial/offer` | Make or replace an offer, and withdraw it |
| | `GET /offers` | The standing offers made by or to it, by serial |
| | `GET /provider` | Its name |
| A provider's staff | `POST /keys`, `GET /keys`, `DELETE /keys/:id` | Its scripts' keys |
| The operator | `PUT /ports/:name`, `PUT /profiles/:name` | Define them |
| | `GET /ports/:name/usage` | What's committed and reserved |
| | `POST /providers`, `GET /providers` | Add and list providers |
| | `POST` and `GET /providers/:name/staff`, `DELETE /providers/:name/staff/:id` | Add, list and remove their staff |
| | `GET /operators`, `DELETE /operators/:id` | List them, and remove an earlier one |
| All of those | `GET /ports`, `GET /profiles` | What can be ordered |
| Anyone logged in | `POST /password` (`password`, `new_password`), `POST /logout` | Change their password, and log out |
| Anyone | `POST /login`, `GET /healthz` | Log in, and see that the service is up, though not that it can save |

Every list but `GET /events` is `{"items": […], "next": …}`. Pass `next` as `?from=` for the
following page. Each list takes `?limit=`, from 1 to 1,000 items, and otherwise gives 100. Once the
caller is let in, a list refuses any parameter that it doesn't have with 400 `bad_request`, and
names one such in `field`. An error is `{"error": CODE, "message": …}`.

## The controller's protocol

Each command is a `POST` to `/commands` under `CONTROLLER_URL`, with `CONTROLLER_TOKEN` as its
bearer token. An activation has no `from`, and a removal has no `to`. Only a `take_over` has
`from_provider`, which is the old provider. Its `from` and `to` have the same port, ID and splitter
port, and may have the same profile too.

    {"id": "5f0c…", "action": "move", "provider": "acme", "serial": "ALCL1234ABCD",
     "from": {"port": "olt1-1", "onu_id": 0, "splitter_port": 1, "profile": "home-100", "mbps": 100},
     "to": {"port": "olt1-2", "onu_id": 4, "splitter_port": 5, "profile": "home-100", "mbps": 100}}

The controller applies all of it or none, and responds within 10 s with a 200 and either
`{"result": "applied"}` or `{"result": "rejected", "reason": "…"}`. The provider is shown the
reason, so one for a take-over mustn't quote the old profile. A 200 with a JSON object whose
`result` is one of those two ends the job, whatever its other fields hold. Bytes in its strings that
aren't UTF-8 are read as U+FFFD, and a reason that isn't a string counts as none.

After anything else, including two different results or a body of over 16 MiB, the service sends the
same command again, for as long as it takes. **So the controller has to remember each `id`, and
answer a repeat as it first did, without acting on it.**

The service knows only the terminals that its own jobs put in service. Nothing imports the
controller's terminals or compares the two, so a job may be given an ID, a splitter port or capacity
that's really in use, and only the controller can refuse it.
- **On a network that's already in use,** give the service only empty ports. It would take any other
  for empty too, and can't move, reconfigure or remove the terminals that were there.
- **After a restore from a backup,** it has forgotten what the controller did since. See "Restoring
  a backup" below.

## Operating the service

| Setting | What it says |
|-|-|
| `CONTROLLER_URL`, `CONTROLLER_TOKEN` | Where commands go, and their bearer token |
| `OPERATOR_NAME`, `OPERATOR_PASSWORD` | An operator's account, which is added at the first start with that name |
| `HOST`, `PORT` | Where the service listens, which is 127.0.0.1 and 8080 by default |
| `DATA` | The folder that it saves in, which is data/ by default |
| `MAX_JOBS_PER_DAY` | How many new jobs each provider may have accepted in a UTC day, which is 200,000 by default |

The service won't start if `MAX_JOBS_PER_DAY` is anything but a whole number of at least 1. Jobs and
their events are kept for good, and each job takes up to about 1.5 KB of disk.

**`GET /healthz` says `ok` even while nothing can be saved,** as when the disk is full or failing.
So watch the log too, or watch for writes that get 503 or 507.

### Replacing an operator

Restart with a new `OPERATOR_NAME` and `OPERATOR_PASSWORD`, which adds another operator. Log in as
that one, find the earlier one's `id` in `GET /operators`, and `DELETE /operators/:id`. Their tokens
and password stop working at once, and no restart brings them back. Providers, staff and keys are
untouched, so also remove any staff whose password that operator chose and may still know.

Removing yourself or a later operator gets 403. Operators that were added before these routes
existed count as added together, so only a new one can remove them.

### Before you upgrade

Take a backup, since an earlier release may not read what this one saves. If yours kept no backlogs,
then at the first start the jobs that are queued are moved to their providers' backlogs, about 2,000
a second, and a provider's commands wait until its own have been. If yours had no offers, tell
providers that once they offer a terminal, their scripts may meet an event that has no `job`.

A serial such as `483343541234ABCD`, whose first eight hex digits spell four capital letters or
digits with at least one digit, is now the same serial as its short form, `H3CT1234ABCD`. Stored
serials aren't renamed. So while the earlier release still runs, **remove any terminal that's in
service under such a hex spelling,** and wait for every job that names one to end. Activate it again
after the upgrade. One that's left keeps its ID, splitter port and capacity, but no new job can name
it, and activating its serial would give it a second ID.

### Restoring a backup

The service can't tell that it has been restored, and forgets all that happened after the backup.
- **Access that was ended comes back:** revoked keys, removed staff and operators, old passwords,
  and logins that had ended.
- **Withdrawn offers come back,** as do those that were replaced or used.
- **Later jobs are forgotten.** It hands out again what they took, shows the terminals that they
  removed or handed over, and takes their ids as new.
- **Cancellations are forgotten.** As soon as it starts, it runs every job that was queued at the
  backup, including a take-over whose offer was withdrawn since.
- **Event numbers are used again,** for different events.

**A copy of the data that was cut short can undo cancellations** in the same way. If it's of a
service that was killed, it starts without its last changes, and the jobs that those cancelled run.

So before you let providers in:
1. Put the controller back as it was at the backup, including the command ids that it remembers.
2. Start the service where only you can reach it, with an `OPERATOR_NAME` that has never been used
   and a new password. As that operator, remove every earlier one who had been removed or had
   changed their password.
3. Remove the staff who had been removed. Remove those who had changed their password too, and add
   them again with a new one. The keys that they made end with them.
4. Ask each provider which keys it had revoked, and which offers it had withdrawn or replaced. Add
   yourself to its staff, revoke those from `GET /keys` and withdraw those from `GET /offers`, and
   remove that account again. If in doubt, end them all, since they can be made again.
5. Tell each provider when the backup was taken, and that **it has to read its events again from
   the last number that it had read before then, or from `?after=0`** if it doesn't know that.
   Reading on from a later number, or from `latest`, can skip events with no error, even a
   `handed_over`. It should also check `GET /terminals` against its own records, since later jobs
   and hand-overs have been undone.

## What's proved and what's tested

`stet prove` checks the proofs, and `stet test --scripts` runs the tests.

The proofs are about the service's own records. They assume that the store works as its library
says, and that only this service has written to it. They take as given which provider is calling,
what its request asks for, and what the controller's reply says. They say nothing of a call that
panics, and don't cover the queue that runs the jobs.

**Proved of ports:**
- No two terminals on a port share an ID or a splitter port, and each is within the port's range.
- A serial with no job running holds only its terminal's one ID and splitter port. That two
  spellings of a serial count as one is only tested.
- The profiles committed and reserved on a port never add up to more than its capacity. A profile
  never changes.

**Proved of jobs:**
- A valid new job is accepted if its provider is under both of its limits on jobs, and otherwise
  refused. Each accepted job adds one to its own provider's count for the day. No count goes down.
- A job is never removed, and what it asks for never changes. Once it has finished, nothing about it
  changes.
- Repeating a finished job changes no job, terminal or port, and sends no command. A new job that
  asks for what's already so sends none either.
- Any other job that starts either reserves the port and profile that it asks for, or is refused for
  a true reason. For a take-over, that's the first reason that applies.
- Each running job has one reservation, and each reservation has one running job.
- A job's command is the change that it reserved, and is the same at every try. Nothing else can
  change a terminal.
- A running job ends only when the controller answers it with a 200.
- If the answer is `applied`, the provider's terminal is as the job asked. A job that fails leaves
  every terminal and offer as it was, and has nothing reserved once it's marked failed.
- A queued job can always be cancelled, and one that has started never can. Cancelling gives its
  provider one event, and changes no other job, no other job's place in line and no daily count.
  Cancelling again, or too late, changes nothing.

**Proved of providers and switches:**
- No job changes another provider's terminal, except a take-over that began while that provider's
  offer to the taker stood. Without such an offer, only an activation's result shows that another
  provider has the serial.
- An offer is from its terminal's provider, and expires 30 days after it's made. Any job that the
  controller applies to its terminal ends it, except a reconfiguration. So it's used once at most.
- A terminal has one provider throughout a switch, and keeps its port, ID and splitter port.
- Each switch gives the old provider exactly one `handed_over` event, with the serial and the new
  provider. Nothing else gives one, and no event is ever changed or removed.
- `GET /jobs/:id` and `GET /terminals/:serial` answer from the caller's own record of that job or
  terminal alone. So another provider's job or terminal looks like one that doesn't exist.

**Checked as the service runs:**
- No job starts before its provider's earlier jobs for that serial have ended. That's checked each
  time that one starts.
- Every save checks again, for the rows that it changed, that ports and offers agree with terminals,
  and reservations with running jobs. It also checks that a switch had its offer, kept the
  terminal's place and gave its event.

**Only tested:**
- An accepted job gets to run, even behind a cancelled one, and its command is sent again until the
  controller answers.
- Requests are read as this page says, an unknown port or profile is refused, and each reply has the
  right status and fields.
- Every list refuses a parameter that it doesn't have.
- Commands have the format above, answers are read as it says, and the controller gets 10 s.
- The two limits are `MAX_JOBS_PER_DAY` and 100,000 unfinished jobs, a day ends at midnight UTC, and
  the count holds through races, crashes and a clock that's set back.
- A job gets the lowest free ID and splitter port.
- Each route lets in just the callers that it should, and a stream ends with its key or its account.
- Only a later operator may remove another, a removed one can do nothing, and one is always left.
- No list, count, `next` or refusal depends on another provider's data, apart from `serial_taken`,
  an offer and what a shared port shows (see NOTES.md). Timing isn't compared.
- Up to ten providers with backlogs get fair turns, and only so many commands are with the
  controller at once.
- A command is sent again within a few seconds of when it's due, whatever its provider's backlog,
  unless many of that provider's commands keep failing. Even then, its other jobs get turns, and so
  do other providers.
- A confirmed cancellation outlasts races, crashes and a bad disk, and cancelling a take-over leaves
  the offer.
- The feed and the live stream tell of each job's statuses, and a hand-over's `at` is right.
- An offer is made, replaced and withdrawn as its provider asks, is dated by the server's clock, and
  is listed by `GET /offers`.
- A switch shows neither provider the other's profile or job ids. But on a full port, the taker can
  work out the old profile's speed from which take-overs get `no_capacity`.
- Through crashes, power failures, a bad disk and lost calls, accepted jobs of each kind are kept,
  run in order and end as the controller says. The tests try about a third of those faults, mostly
  one at a time.

The tests use a fake controller, and nothing compares the service's records with a real one's.
