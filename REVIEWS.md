# Reviews

## 2027-01-07, of a3c123c
**No bug found.** Eight gaps that could hurt a user are below, for the owner to decide.

### What was tried
All of it was against the built server and a fake controller, apart from gap 8, which was a scene.
- About 32,000 random jobs from three providers at once, with offers, cancellations, rejections, lost
  answers and 68 restarts, most by a kill. The controller kept its own records. It saw no shared ID
  or splitter port and no oversold port, and ended with the same terminals as the service. Each
  line ran in order, no cancelled job was sent, and each of 447 switches gave one event.
- One provider's commands hanging, trickling, being reset, or getting 429, 503 or junk, with 1 and
  with 1,000 jobs. Another provider's install took under 0.1 s each time.
- The limit of 100,000 unfinished jobs, on one serial and on many, then a kill, then cancelling them.
  The next job waited 18 s at most. Then 100,000 activations, on ports of 256.
- Odd bodies, serials, names, cursors and controller answers, the edges of a port's limits, the daily
  limit under a race, 100 keys, thousands of streams, and routes as a stranger, a key, another
  provider and the operator.
- Data from 2016748 with a job running and two queued, a restore, and README.md's commands.

Not tried: a full or failing disk, a power failure, and a real controller.

### For the owner to decide, worst first
1. **An outage makes a mistaken migration harder to stop.** With nothing listening at
   `CONTROLLER_URL`, I sent 1,000 removals. 45 were `running` after 10 s, and 245 after a minute,
   though no command had reached the controller. Cancelling them all then gave 251 `too_late`, and
   those 251 subscribers were cut off once it was back. NOTES.md asks whether a running job should
   be cancellable. It doesn't say that an outage keeps starting about four more a second.
2. **A restore lets back in those who were shut out.** I copied the stopped service's data folder,
   revoked a key, removed a member of staff and an operator, and put the copy back. The key and both
   passwords worked again, against rule 9 for the operator. README.md's warning about a restore
   names only jobs and cancellations. The copy also gave a new terminal the ID and splitter port of
   one that was activated since, as README.md warns.
3. **Cancelling a whole migration can itself leave subscribers cut off.** For eight terminals I sent
   a removal and then an activation on another port, and cancelled every queued job, as README.md's
   loop does. All twelve got 200. Four removals were already running, and had lost the activations
   behind them, so those four terminals ended out of service. Left alone, all eight would have moved.
4. **Nobody can end a job whose answer can't be read.** The controller rejected a take-over with a
   reason in Latin-1, `refus\xe9`, at every try. The job stayed `running` through a restart, with
   100 Mbit/s reserved. The taker couldn't cancel it, the old provider could neither remove its
   terminal nor withdraw the offer, and the operator has no route for it. A `reason` that's a number
   also leaves a job running. A controller that answers a repeat as it first did never clears this.
5. **The taker can work out the old provider's profile,** which rule 13 forbids. Beta filled a port
   of 400 with its own terminals, and tried take-overs of acme's from the largest profile down.
   `fast` got `no_capacity` and `home` succeeded, so acme's was `home`. That found `slow` and `fast`
   too. The ticket on switching asks for both the rule and that refusal, so I don't count it as a
   bug. A controller's reason that quotes the old profile also reaches the taker, as already settled.
6. **A terminal that's left under a long hex spelling at the upgrade is stranded,** as README.md
   warns, and nothing stops that upgrade. Acme's `483343541234ABCD` was still listed, but reading it
   got 404, and removing it `succeeded` with nothing changed. Beta then activated the same serial,
   which had two IDs on one port.
7. **One hung line card slows all of a provider's other work,** as NOTES.md warns. With 256 of its
   commands hanging, one install on a healthy port took 10 s, but of 100 sent together, only 63 were
   done after 400 s. With errors in place of hangs, 1,000 took 5 s.
8. **An offer can be used after it has expired, if the clock is set back,** as NOTES.md says. A
   take-over got `no_offer`, and with the clock put back by a minute, the next one succeeded.
