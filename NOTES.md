# Notes

## Open questions about the spec
- **What is a watermark "past" an exit?** Here a watermark of 10:00:00 vouches for everything
  before that second. So it settles an exit at 09:59:59, and not one at 10:00:00.
- **Does every late event make a correction?** Here only one that contradicts a final line does.
  One that arrives while its stay is still waiting is simply used. One that contradicts nothing,
  such as the exit of a car that was thought to be parked, makes an ordinary line.
- **Which comes first, if a car has an entry and an exit in the same second?** Here the exit does,
  so a stay lasts at least a second.

## Rules that must always hold
1. **No stay is final too soon.** It waits until every gate at its garage has a watermark past its
   exit, and the events that those watermarks cover have arrived. Then it waits no longer.
2. **A final line is never rewritten,** not by late evidence and not by a crash.
3. **Late evidence gets a correction of its own,** which points back to the line that it corrects.
4. **No stay is lost,** whatever the network drops and whichever node crashes.
5. **No stay is counted twice,** however often it's reported, and no entry or exit is in two stays.
6. **The operator is told which gates are holding things up,** and no other gate is blamed.
