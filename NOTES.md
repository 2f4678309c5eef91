# Notes

## Open questions
- **What does a budget count?** SPEC.md gives no unit. It counts objects, whatever their size, since
  the heap can't see how much memory a value owns.
- **Does a close that has to wait change nothing?** No object moves, but each region of the request
  that nothing leads to, such as an unvisited child, is freed at once.
- **Must regions that point only at one another be named in one request?** They can be, but needn't
  be. If they're closed one at a time, the last request frees them all.
- **Is a waiting region a visitor if only the closing region keeps it alive?** Yes, since it survives
  if the request has to wait. So what it reaches counts against the budget and is copied, even though
  the same close may then free it. Naming it in `close_together` avoids that.

## Rules that must always hold
1. A region is never freed while a variable or a surviving region points into it, or while a region
   that's nested in it survives.
2. A region that I asked to close is freed as soon as no variable or open region leads to it, even
   if it and other closed regions point at one another. One that I didn't ask to close stays.
3. Objects are copied out only if everything that the visitors reach inside fits my budget.
   Otherwise nothing moves.
4. After a copy, every variable and link leads to the same values in the same shape as before.
5. Closing an unvisited region doesn't look at its links.
6. A handle to something that's gone never finds what took its place.
7. A refusal tells me why, names a real link that's in the way, and a call that fails changes
   nothing.
8. Two handles from one heap are equal exactly when they name the same thing, and a handle to
   something that's gone never equals one to what took its place.
9. A program that imports the package can't make up a handle, or alter one.

## Other rules
- A link from a parent into its child crosses a border like any other, and so does a link from a
  waiting region that's still held.
- A request to close a region covers the regions that are nested in it, with one budget for all.
  Each object goes to its own region's nearest ancestor that the request doesn't cover.
- Objects move only during a close. A waiting region isn't copied out when its visits become few.
- A parent that's itself waiting still takes copies from a child that's closed again.
- If a parent has no room for all its copies, nothing moves, and the refusal says `:parent_full`.
- A value is moved and not duplicated when its object is copied out, so it may be of a unique type.
- An object's memory is given back only with its region, so what's copied to the root stays there.
