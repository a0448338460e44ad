# Notes

## Open questions about the spec
- **What makes a job a repeat?** Here the provider names each job, and the same name is the same
  job for good. So an old activation that's sent again after a removal doesn't bring the terminal
  back. A job under a new name that asks for what's already so also changes and sends nothing.
- **Does a move hold two terminal IDs?** Here the serial keeps its one ID and splitter port while the
  *job* reserves the new ones, and they're exchanged in one step. So a move that fails leaves the
  subscriber in service. The other reading would take them out of service first.
- **When has a job failed, if the controller doesn't answer?** Here it hasn't. The controller may
  have carried the command out, so the job keeps its reservation and asks again until it's told.
  Nobody can cancel it meanwhile.
- **What's a port's capacity measured in?** Here it's one figure in Mbit/s, as a profile is.
  Upstream and downstream aren't counted apart.

## What must always hold
1. A terminal has at most one terminal ID and one splitter port at a time.
2. No two terminals on a port share an ID or a splitter port, and each is within the port's range.
3. Sending a finished job again changes nothing, and sends nothing to the controller.
4. The profiles on a port never add up to more than its capacity.
5. By the time I'm told that my job failed, what it reserved is free again.
6. No other provider can see or change my jobs and terminals, or stall my install with a backlog.
7. A job that was accepted is never lost, and ends as the controller says that it did.
