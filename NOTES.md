# Notes

## Open questions about the spec
None.

## What must always hold
1. A terminal has at most one terminal ID and one splitter port at a time, whichever way its serial
   is spelled.
2. No two terminals on a port share an ID or a splitter port, and each is within the port's range.
3. Sending a finished job again changes nothing, and sends nothing to the controller.
4. The profiles on a port never add up to more than its capacity, even during a switch.
5. By the time I'm told that my job failed, what it reserved is free again.
6. No other provider can see or change my jobs and terminals, except that one I offer a terminal to
   sees its serial and port, and may take it over. Even then, neither of us learns the other's
   profile or job ids from the service, except that a take-over that doesn't fit gets `no_capacity`,
   which can show the old profile's speed.
7. A job that was accepted is never lost. Once it's running, it ends when the controller has said
   what it did, as the controller says, and never on a guess.
8. No provider has more jobs accepted in a UTC day than the limit, even if they're sent at once, and
   no provider's jobs use up another's allowance.
9. A removed operator can do nothing, and no removal leaves the service without an operator.
10. A terminal changes provider only by its provider's standing offer to the one who takes it, and
    an offer is used once at most.
11. Through a switch, however it ends, the terminal has exactly one provider and keeps its ID and
    splitter port.
12. The old provider is told exactly once of each terminal that it hands over, even through a crash.
13. No other provider can stall my install with a backlog.
14. A cancellation that was confirmed is never undone, even by a crash, and the controller never
    gets that job's command.
15. Cancelling one job never drops, holds up or reorders another, except that a job that's cancelled
    at the front of its line still takes one of its provider's turns. That sends nothing, and is
    over in under a millisecond. So after 100,000 such cancellations while the controller is stuck,
    that provider's next job may wait up to a minute once it's back.
16. The wait for a command's next try doesn't grow with my backlog. Once it's due, it waits for a
    place at the controller, and at most four of my new jobs go ahead of it. The exception is when
    many of my commands keep failing. Then they share my turns with my other jobs, so they're tried
    less often, and those jobs may wait minutes.
17. A list never looks filtered when it isn't.

## Other rules that a user would notice
README.md gives the rest, and says what a job, a line and a backlog are.

**Ports and terminals**
- A port has up to 256 splitter ports, numbered from 1, and IDs within 0 to 65,535. A capacity or a
  profile is one figure, from 1 to 1,000,000 Mbit/s. Upstream and downstream aren't counted apart.
- A port's limits can change if all that's on it still fits. No port, profile or provider is ever
  deleted.
- What's reserved counts as used. A job that finds no room fails at once, and doesn't wait for a
  reservation that might be released. A downgrade frees its capacity only once it's applied.
- During a move, the operator sees the serial in both ports' usage, as reserved on the new one.
- Activating a terminal that's in service with another port or profile fails with `already_active`.
- A shared port may show how full it is, by the ID and splitter port that a job gets and by its
  refusals, but never whose terminals are on it.
- Activating another provider's terminal fails with `serial_taken`, and removing it succeeds, with
  nothing changed. That's so even if it's on offer to the caller.

**Names and serials**
- The name of a job, a port, a profile or a provider is 1 to 100 letters, digits, dots, hyphens and
  underscores, and starts with a letter or a digit. Case matters.
- A serial is 1 to 64 letters and digits, in either case. Sixteen hex digits whose first eight spell
  four capital letters or digits are the same serial as those four characters and the last eight
  digits. The short form is the one that's shown and sent, except for a job that was saved under the
  long one. Sending that job again, in either spelling, is a repeat.

**Running jobs**
- Up to eight commands are with the controller at once, at most four of them one provider's. When
  all eight places are taken, a job waits for its provider's turn.
- A command that gets no answer gives up its place, and is sent again after 1 s, doubling up to
  30 s. The controller's `Retry-After` is ignored, since it may be about just one line card.
- A provider's backlog starts roughly oldest first. Once the oldest job has waited a minute, every
  other one is the newest, so that an install needn't wait for all of a migration.
- The controller's reason for a rejection is cut to 1,000 bytes.
- A job counts for the day on the server's clock, and a day that comes again keeps its count. A new
  `MAX_JOBS_PER_DAY` applies to what's been counted today. Jobs that a release without the limit
  accepted don't count.

**Offers**
- An offer expires by the server's clock, so one that has expired stands again if the clock is set
  back. It belongs to its provider, and outlasts the key or the person that made it.
- A take-over that's only queued holds nothing, so its offer can still be withdrawn or replaced.
- An offer may be made while the provider's own job runs on the terminal, and ends if that's a move
  or a removal which is then applied. A move to the port that it's already on doesn't end one.
- An offer to a bad provider gets 422, not 409, during a take-over.
- Offers don't count toward any limit on jobs, and making, ending or failing to use one gives the
  other provider no event.

**Accounts and keys**
- A key belongs to its provider, which may have 100. It ends when it's revoked, or when the person
  who made it is removed, and not when they change their password.
- An open event stream ends within 30 s of a logout.
- The operator chooses a staff member's first password, and so can act for any provider. Someone
  who forgets theirs is removed and added again.
- A new `OPERATOR_PASSWORD` doesn't change the operator's password. The name of a removed operator
  or of a provider's staff, or a password that's too weak, adds nobody, and the service starts with
  a warning if it has other accounts. A working operator's name gives no warning.
- Which operator came later doesn't depend on the clock. It shows as a higher `role` in their
  login's reply, so an operator's is 1 or more.
