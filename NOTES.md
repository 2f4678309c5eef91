# Notes

## Open questions
None.

## Rules that must always hold
1. A region is never freed while a variable or a surviving region points into it, or while a region
   that's nested in it survives. Compacting never drops an object that a variable or a surviving
   object points at.
2. A region that I asked to close is freed as soon as no variable or open region leads to it, even
   if it and other closed regions point at one another. One that I didn't ask to close stays.
3. Objects are copied out only if everything that the visitors reach inside fits my budget, and
   otherwise nothing moves. Compacting never keeps more than my budget, and if it can't, nothing
   changes.
4. After a copy or a compaction, every variable and surviving link leads to the same values in the
   same shape as before. If a close has a destination, every copy ends up there.
5. Closing an unvisited region doesn't look at its links.
6. Two handles from one heap are equal exactly when they name the same thing. A handle to something
   that's gone never finds what took its place, and never equals a handle to it.
7. A program that imports the package can't make up a handle, or alter one.
8. A refusal tells me why, and names a real link that's in the way. A call that fails changes nothing.
9. Compacting leaves nothing that it could have dropped: compacting again at once drops no object
   and frees no region.
10. What README.md says of time and memory is true, in whatever order I made my links, variables and
    closes. I can work out a heap's peak memory from it however my links are spread, and a variable or
    an open region's link that stays put makes jumps quick among the waiting regions that it leads to,
    wherever and whenever I made it.
11. Editing a value in place never asks my own proof for a fact that I can't mention.

## Other rules
- A link from any region that a close doesn't cover is a visit, even if that's the parent or is waiting.
  So what a waiting region reaches is copied, and counts against the budget, even if only the closing
  region keeps it alive and the same close then frees it.
- A destination doesn't change what a close covers, what's a visit or what counts against the budget.
- If a region to be closed is freed or is the root, I get that problem before any with the destination.
- A parent that's itself waiting still takes copies from a child that's closed again with no
  destination, though it can't be named as one.
- If a parent has no room for all its copies, nothing moves, and the refusal says `:parent_full` and
  names it.
- Objects move only when I close or compact. A waiting region isn't copied out when its visits become
  few.
- A value is moved and not duplicated when its object is copied out or kept by compacting, so it may
  be of a unique type.
- Kept objects print with numbers that their region hasn't used before.
- An old Ref fails with one problem, and in the same words, whether its object was freed, copied out
  or moved by compacting.
- The heap keeps the lists of at most one small freed region for reuse. Only the latest small region
  and the latest large one keep far more room than they need.
- If several visits or chains would explain a wait, I may be told of any of them. Which number a new
  region prints with, after several were freed at once, isn't fixed either.
