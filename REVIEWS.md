# Reviews

## 2027-01-09, at 364b0fb
I found two bugs, both of speed, and no wrong answer, lost object or panic. Times are from
`stet build`, with Int values, on a machine that runs bench/ in about three times what README.md gives.

### Bug 1: closing two small regions takes time in proportion to a table that they link to
A table that's waiting links to 100,000 waiting regions. Each request links to the table, and is closed
while a variable holds its result, which is in a region nested in the request.

```stet
var heap = RegionHeap<Int>.new()
table = heap.allocate(heap.open(heap.root()), 0, links: 100_000)
for n in 0..100_000 { heap.link(table, n, heap.allocate(heap.open(table.region), 0)) }
latest = heap.hold(table)
_ = heap.close(table.region)

for _ in 0..30_000 {
  request = heap.open(heap.root())
  heap.link(heap.allocate(request, 0, links: 1), 0, table)
  heap.assign(latest, heap.allocate(heap.open(request), 0, links: 1))
  _ = heap.close(request)
}
```

**Right:** well under a second. README.md says that closing takes a step for each region that it covers
and each that those have links with, and goes over the visits. That's two regions, one more and one
visit. Its slow search is for taking away a link or a variable, and these closes take away neither. Nor
is the table nested in the request, which is the case that NOTES.md allows.

**Seen:** 137 s, of which `close` took all but 0.2 s, or 4.6 ms a call. The answers were right.
- With a table of 10,000 it took 12.6 s.
- With the result in the request itself, and not nested, it took 25 ms.
- It needs no cycle. With the 100,000 regions nested in the root and closed along with the table, it
  took 104 s. It took as long there with the result in a second region that links to the request, and
  `close_together` on the two, even with a second variable on one of the 100,000.

### Bug 2: the cure that README.md gives for far jumps can do nothing
A history of 100,000 waiting regions links both ways. A second variable is left on its oldest entry, and
the cursor then jumps about in the newer half.

```stet
var heap = RegionHeap<Int>.new(), rng = random.new(1)
steps = List.filled_by(100_000, _ => heap.allocate(heap.open(heap.root()), 0, links: 2))
for i in 1..steps.size {
  heap.link(steps[i], 0, steps[i - 1])
  heap.link(steps[i - 1], 1, steps[i])
}

cursor = heap.hold(steps[99_999])
_ = heap.close_together(steps.map(step => step.region))
_ = heap.hold(steps[0])  // This is the second variable.
for _ in 0..30_000 { heap.assign(cursor, steps[50_000 + rng.below(50_000)]) }
```

**Right:** well under a second. README.md says of the slow search, "To avoid that, leave a second
variable on one of them until you're done." That variable leads to every region throughout.

**Seen:** 125 s, against 122 s with no second variable. With the same variable made one line earlier,
before the close, it took 8 ms.

### For the owner to decide
README.md or NOTES.md names each of these, so none is a bug, but each could hurt a user.
- **Compacting goes over every waiting region that the region leads to, even to refuse.** A cache of one
  object, which links to a history of 100,000 that a variable holds anyway, takes 19 ms to compact and
  13 ms to refuse. With a history of one, it's under 1 µs. README.md's example would pay that on every
  request for as long as it's refused.
- **Compacting the root reads every other region's links, even to refuse.** That's 34 ms beside 20
  million links. A cache that takes copies is better kept in a region of its own.
- **Two searches are still quadratic.** 40,000 random jumps of the only variable in a list of 40,000 took
  109 s. Closing 40,000 levels from the inside out, with the deepest held, took 26 s.
- **Another heap's handle is taken for one of this heap's, with no warning.** `get` returned an unrelated
  value, and a close into another heap's region put the copies in this heap's region of that number.
- **A destination can be given objects that nothing points at.** If a waiting visitor is kept only by the
  closing region, what it reaches is copied, and the same close then frees it. In a long-lived cache,
  those copies stay until it's compacted.
- **Copies from one region are listed newest first,** though compacting keeps the order. Nothing promises
  an order among copies, but a caller who evicts from the front of `objects` may expect oldest first.

### What else I tried
All of it was from a separate program that had added the package, and all of it came out right.
- A model of my own, compared after every step, with Text values: 20,000 runs of 700 steps, and 400
  runs with regions of thousands of objects and mixed link counts. They closed up to 12 regions at once,
  with repeats and nesting, into no destination or an open, covered, waiting or freed one. Budgets were
  0, one short, exact and 2^56. They also compacted, and checked `visits` and `why_waiting`.
- A destination with 2^32 - 2 objects. It refuses two copies, takes one, is then full, and compacts.
- Reusing one region's place and one variable's 2^32 times. No old handle came back.
- Link numbers and link counts out of range, and an empty list of regions.
- Two million requests, 5,000 at a time, closing into a cache or the root that's compacted as it grows.
  The program held under 5 MB at the end. Copies of up to 20 million objects, in many shapes, took
  time in proportion.
- bench/ against the commit before destinations. Any difference was less than this machine's noise.

### What's called proved
In a scratch copy, I made `get` ignore whether its region had been freed, so that an old Ref read the
value that took its place. All 688 claims were still proved, and six tests failed. `get` is right as
it's committed, but README.md called that proved, and now says that it's tested.
