# Reviews

Of what's below, the late retry, the unreadable answer, the ignored filter and the false warning are
fixed, and README.md covers a restore. The owner has accepted the other gaps as limits.

## 2027-01-07, of a3c123c
**No bug found.** Eight gaps that could hurt a user are below, for the owner to decide.

### What was tried
All of it was against the built server and a fake controller, apart from gap 8, which was a scene.
- About 32,000 random jobs from three providers at once, with offers, cancellations, rejections, lost
  answers and 68 restarts, most by a kill. The controller kept its own records. It saw no shared ID
  or splitter port and no oversold port, and ended with the same terminals as the service. Each
  line ran in order, no cancelled job was sent, and each of 447 switches gave one event.
- One provider's commands hanging, trickling, being reset, or getting 429, 503 or junk, with 1 and
  with 1,000 jobs. Another provider's install took under 0.1 s each time.
- The limit of 100,000 unfinished jobs, on one serial and on many, then a kill, then cancelling them.
  The next job waited 18 s at most. Then 100,000 activations, on ports of 256.
- Odd bodies, serials, names, cursors and controller answers, the edges of a port's limits, the daily
  limit under a race, 100 keys, thousands of streams, and routes as a stranger, a key, another
  provider and the operator.
- Data from 2016748 with a job running and two queued, a restore, and README.md's commands.

Not tried: a full or failing disk, a power failure, and a real controller.

### For the owner to decide, worst first
1. **An outage makes a mistaken migration harder to stop.** With nothing listening at
   `CONTROLLER_URL`, I sent 1,000 removals. 45 were `running` after 10 s, and 245 after a minute,
   though no command had reached the controller. Cancelling them all then gave 251 `too_late`, and
   those 251 subscribers were cut off once it was back. NOTES.md asks whether a running job should
   be cancellable. It doesn't say that an outage keeps starting about four more a second.
2. **A restore lets back in those who were shut out.** I copied the stopped service's data folder,
   revoked a key, removed a member of staff and an operator, and put the copy back. The key and both
   passwords worked again, against rule 9 for the operator. README.md's warning about a restore
   names only jobs and cancellations. The copy also gave a new terminal the ID and splitter port of
   one that was activated since, as README.md warns.
3. **Cancelling a whole migration can itself leave subscribers cut off.** For eight terminals I sent
   a removal and then an activation on another port, and cancelled every queued job, as README.md's
   loop does. All twelve got 200. Four removals were already running, and had lost the activations
   behind them, so those four terminals ended out of service. Left alone, all eight would have moved.
4. **Nobody can end a job whose answer can't be read.** The controller rejected a take-over with a
   reason in Latin-1, `refus\xe9`, at every try. The job stayed `running` through a restart, with
   100 Mbit/s reserved. The taker couldn't cancel it, the old provider could neither remove its
   terminal nor withdraw the offer, and the operator has no route for it. A `reason` that's a number
   also leaves a job running. A controller that answers a repeat as it first did never clears this.
5. **The taker can work out the old provider's profile,** which rule 13 forbids. Beta filled a port
   of 400 with its own terminals, and tried take-overs of acme's from the largest profile down.
   `fast` got `no_capacity` and `home` succeeded, so acme's was `home`. That found `slow` and `fast`
   too. The ticket on switching asks for both the rule and that refusal, so I don't count it as a
   bug. A controller's reason that quotes the old profile also reaches the taker, as already settled.
6. **A terminal that's left under a long hex spelling at the upgrade is stranded,** as README.md
   warns, and nothing stops that upgrade. Acme's `483343541234ABCD` was still listed, but reading it
   got 404, and removing it `succeeded` with nothing changed. Beta then activated the same serial,
   which had two IDs on one port.
7. **One hung line card slows all of a provider's other work,** as NOTES.md warns. With 256 of its
   commands hanging, one install on a healthy port took 10 s, but of 100 sent together, only 63 were
   done after 400 s. With errors in place of hangs, 1,000 took 5 s.
8. **An offer can be used after it has expired, if the clock is set back,** as NOTES.md says. A
   take-over got `no_offer`, and with the clock put back by a minute, the next one succeeded.

## 2027-01-07, second review, of 82bfdc8
**One bug found,** and six more gaps for the owner.

### Bug: a command that gets no answer isn't sent again until its provider's whole backlog has run
**Input.** The controller takes 1 s over each command, and applies them all. Acme has activated `A1`
and offered it to beta. Beta sends a take-over of `A1`, and straight after it 2,000 activations of
other serials on other ports. The take-over's first try is answered after 12 s, which is too late.
No other command fails, and no other provider has work.

**The right answer.** The command is sent again about 11 s after its first try, and the switch ends.
NOTES.md says that one with no answer in 10 s "is sent again after 1 s, doubling up to 30 s". Its
exceptions are for when all eight places are taken, or many of a provider's commands keep failing.
Here four places were free, and one command failed once. Rule 6 also says that no other provider
can hold me up with a backlog, and the only limit that's given on a busy terminal is for take-overs
that keep being rejected.

**What it did.** It sent all 2,000 activations first, and the second try came after **504 s**.

| The first try gets | Beta's backlog | Second try after |
|-|-|-|
| A late answer | none | 11 s |
| A late answer | 400 | 102 s |
| A late answer | 2,000 | 504 s |
| A closed connection | 400 | 100 s, with or without a restart in between |
| 503 | none | 2 s |
| 503 | 1,000 | 251 s |

At that rate, a backlog at the limit of 100,000 would make it seven hours. Meanwhile:
- The job stays `running` with its reservation, and beta's cancellation gets 409 `too_late`.
- Acme is locked out of its terminal by beta's backlog. A minute in, its removal failed with
  `terminal_busy`, and withdrawing the offer got 409.
- Where the controller had applied the first try, the line was beta's, but acme's `handed_over`
  event, which tells it to stop billing, came 504 s later, and had that later time as its `at`.

An activation in place of the take-over waited 251 s behind 1,000 too. Behind other providers'
backlogs, it was sent again after 2 s.

### What was tried
All of it was against the built server and a fake controller, apart from the clock, which was scenes.
- Syncs that fail or take 2 s, and writes that find no space, while jobs were sent and cancelled,
  and then a kill. Nothing that was confirmed was lost, and the controller and the service agreed.
- The journal and a table's file cut short, removed or damaged, the data folder replaced while in
  use, and a second server on the same folder, directly and through a link.
- One lost answer amid a backlog, and up to 20 providers behind one dead line card. Another
  provider's install then took 0.2 s, apart from once, with 20, when it took 29 s.
- 450,000 jobs, with their lists and a restart, and 100,000 queued within 64 MB of memory. Live
  streams kept up to within 0.3 s while another provider sent 60,000 jobs.
- An upgrade from 2a1849d with 80,000 events and busy lines, killed as it started, then cancelling
  its jobs, and going back, which was refused.
- A controller over TLS or under a path, redirects, `Idempotency-Key`, extra and repeated fields,
  providers with look-alike names, and a removed operator's name in another case.
- The clock set back by a minute to a day, or forward a year and back, and 40 days with no answer.
  Every job went on. Setting it back by a minute or two held jobs up for about that long.

Not tried: a power failure, a real controller, and a disk that fills gradually.

### For the owner to decide, worst first
1. **A migration by removal and activation leaves many subscribers off for minutes.** For each of
   500 terminals I sent a removal and then an activation, with commands that take 1 s. Half were
   back in a second. But 245 were out of service at once, and one for 220 s, while other removals
   went first. NOTES.md allows any order between serials.
2. **After a restore, a provider can miss a hand-over.** Event numbers are used again. Acme had read
   up to 81,109, and after the restore got `unknown_event`, but only until the count caught up.
   Then the same request got 200 and skipped nine new events, including a `handed_over`. README.md's
   warning about a restore doesn't say that providers have to read their feeds again.
3. **`GET /healthz` says `ok` while nothing can be saved.** With a failing disk, no space or a
   replaced data folder, every job and cancellation got 503 or 507, and no command was sent. A key
   couldn't be revoked either. The log says why, but a monitor of that route sees nothing.
4. **A cut-short copy of a killed service's data starts, and undoes cancellations.** With 12 KB gone
   from the end of `state.1`, 44 cancelled removals were `queued` again. The log says only that 272
   bytes were dropped. The same cut after a clean stop is refused.
5. **A filter that a list doesn't have is ignored.** `GET /terminals?port=p1` returned a terminal on
   `p0`, and `GET /jobs?stauts=queued` a job that had succeeded. A script that removes what it
   lists would remove too much. An unknown field in a job's body gets 400.
6. **An ordinary restart warns that "no working admin has the admin's name",** and says to give a
   new name, though that operator works. It's the same warning as for one who really was removed.
