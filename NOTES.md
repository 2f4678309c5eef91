# Notes

## Open questions
None.

## Rules that must always hold
1. A region is never freed while a variable or a surviving region points into it, or while a region
   that's nested in it survives.
2. A region that I asked to close is freed as soon as no variable or open region leads to it, even
   if it and other closed regions point at one another. One that I didn't ask to close stays.
3. Objects are copied out only if everything that the visitors reach inside fits my budget.
   Otherwise nothing moves.
4. After a copy, every variable and link leads to the same values in the same shape as before.
5. Closing an unvisited region doesn't look at its links.
6. A handle to something that's gone never finds what took its place.
7. A refusal tells me why, names a real link that's in the way, and a call that fails changes
   nothing.
8. Two handles from one heap are equal exactly when they name the same thing, and a handle to
   something that's gone never equals one to what took its place.
9. A program that imports the package can't make up a handle, or alter one.
10. Compacting never drops an object that a variable or a surviving object points at, and afterward
    every variable and surviving link leads to the same values in the same shape.
11. Compacting leaves nothing that it could have dropped: compacting again at once drops no object
    and frees no region.
12. Compacting never keeps more objects than my budget. If it can't, nothing changes.
13. Every object that's copied by a close with a destination ends up in that destination.
14. A close without a destination doesn't have to mention one, and is no slower because others can.
15. What README.md says of time and memory is true, in whatever order I made my links, variables and
    closes, and I can work out a heap's peak memory from it however my links are spread.
16. A variable or an open region's link that stays put, and leads to some waiting regions, makes other
    variables' jumps among them quick, wherever and whenever I made it.
17. Editing a value in place never asks my own proof for a fact that I can't mention.

## Other rules
- A budget counts objects, whatever their size.
- When a request has to wait, each of its regions that nothing leads to is freed at once.
- Closed regions that point only at one another are freed, even if they were closed one at a time.
- A waiting region that only the closing one keeps alive is a visitor, unless the request names it
  too. So what it reaches counts against the budget and is copied, though the close may then free it.
- A link from a parent into its child crosses a border like any other, and so does a link from a
  waiting region that's still held.
- A request to close a region covers the regions that are nested in it, with one budget for all.
  Unless I name a destination, each object goes to its own region's nearest ancestor that the request
  doesn't cover.
- A destination is an open region anywhere in the heap, and counts for that one call. It doesn't change
  what's covered, what's a visit, the budget or the cost. Its own objects keep their Refs, and the copies
  are listed after them.
- A waiting or freed destination fails as allocating in it does, even if it's the parent or there's
  nothing to copy. If a region to be closed is freed or is the root, I get that problem first.
- Objects move only when I close or compact. A waiting region isn't copied out when its visits become
  few, and nothing is compacted unless I ask.
- A parent that's itself waiting still takes copies from a child that's closed again with no destination.
- If a parent or a destination has no room for all its copies, nothing moves, and the refusal says
  `:parent_full` and names it.
- A value is moved and not duplicated when its object is copied out or kept by compacting, so it may
  be of a unique type.
- An object's memory is given back when its region is freed, or when compacting drops it.
- Compacting covers one open region, which may be the root, and not those nested in it. It keeps an
  object exactly when a variable, a kept object, any object of another open region or any object of a
  waiting region that will survive points at it. Links from dropped objects keep no region waiting.
- Kept objects stay in order and get new Refs, even if nothing is dropped. They print with numbers
  that the region hasn't used before, and their old Refs fail as a copied object's do.
- A refusal to compact gives my budget, and a variable or a surviving region's link that points at an
  object that would be kept.
- A region's limit on objects and links counts what it holds now.
- An old Ref fails with one problem, and in the same words, whether its object was freed, copied out
  or moved by compacting.
- Cycles of waiting regions are freed promptly, even where a far jump of a variable makes that slow,
  and a close may go over the waiting regions that are nested in it.
- The heap keeps its records of regions, variables and crossing links for reuse, along with the lists
  of at most one small freed region. It reserves room for a new region by the size of earlier ones,
  and only the latest small region and the latest large one keep far more than they need.
- If several visits or chains would explain a wait, I may be told of any of them. Which number a new
  region prints with, after several were freed at once, isn't fixed either.
