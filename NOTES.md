# Notes

## Open questions about the spec
- **Do backends come back?** The spec drains every backend, which would leave the last one with no
  survivors. So this is a rolling job: each backend returns after its drain and its maintenance, and
  is a survivor again. The spec gives no maintenance time, so that's an option, and 0 by default.
- **When is a drain over?** A count that's rounded up never decays below 1. So a drain ends when its
  count is down to a cutoff, 1 by default, and the sessions that are left are closed.
- **What load moves to the survivors?** The cautious reading is used. All of a backend's traffic
  moves as its drain starts, and stays until it's back. The survivors have to hold that on top of
  their own sessions, and also all that still lingers from earlier drains.
- **Does "one at a time" let drains overlap?** Yes, since the spec has sessions lingering on several
  drained backends. Only one drain starts at each step, but drains and maintenance may overlap.

## Rules that must always hold
1. A drain starts only when the lingering sessions and the load that moves fit on the survivors.
2. The job never leaves too little capacity in service, and never pushes a survivor over its own.
3. Every backend in my file is drained exactly once.
4. A draining backend's count is rounded up to a whole session, never rises from one step to the
   next, and never goes below zero.
5. A drain doesn't wait longer than it has to, and I'm refused only if my pool can't spare a backend.
6. A heavier relative load is never drawn cooler than a lighter one.
