# Reviews
Each review describes the commit that it names. Bugs 1 to 4 have since been mended, and so has the
blocked release. The other matters for the owner to decide are as they were.

## 2027-01-09, at 364b0fb
I found two bugs, both of speed, and no wrong answer, lost object or panic. Times are from
`stet build`, with Int values, on a machine that runs bench/ in about three times what README.md gives.

### Bug 1: closing two small regions takes time in proportion to a table that they link to
A table that's waiting links to 100,000 waiting regions. Each request links to the table, and is closed
while a variable holds its result, which is in a region nested in the request.

```stet
var heap = RegionHeap<Int>.new()
table = heap.allocate(heap.open(heap.root()), 0, links: 100_000)
for n in 0..100_000 { heap.link(table, n, heap.allocate(heap.open(table.region), 0)) }
latest = heap.hold(table)
_ = heap.close(table.region)

for _ in 0..30_000 {
  request = heap.open(heap.root())
  heap.link(heap.allocate(request, 0, links: 1), 0, table)
  heap.assign(latest, heap.allocate(heap.open(request), 0, links: 1))
  _ = heap.close(request)
}
```

**Right:** well under a second. README.md says that closing takes a step for each region that it covers
and each that those have links with, and goes over the visits. That's two regions, one more and one
visit. Its slow search is for taking away a link or a variable, and these closes take away neither. Nor
is the table nested in the request, which is the case that NOTES.md allows.

**Seen:** 137 s, of which `close` took all but 0.2 s, or 4.6 ms a call. The answers were right.
- With a table of 10,000 it took 12.6 s.
- With the result in the request itself, and not nested, it took 25 ms.
- It needs no cycle. With the 100,000 regions nested in the root and closed along with the table, it
  took 104 s. It took as long there with the result in a second region that links to the request, and
  `close_together` on the two, even with a second variable on one of the 100,000.

### Bug 2: the cure that README.md gives for far jumps can do nothing
A history of 100,000 waiting regions links both ways. A second variable is left on its oldest entry, and
the cursor then jumps about in the newer half.

```stet
var heap = RegionHeap<Int>.new(), rng = random.new(1)
steps = List.filled_by(100_000, _ => heap.allocate(heap.open(heap.root()), 0, links: 2))
for i in 1..steps.size {
  heap.link(steps[i], 0, steps[i - 1])
  heap.link(steps[i - 1], 1, steps[i])
}

cursor = heap.hold(steps[99_999])
_ = heap.close_together(steps.map(step => step.region))
_ = heap.hold(steps[0])  // This is the second variable.
for _ in 0..30_000 { heap.assign(cursor, steps[50_000 + rng.below(50_000)]) }
```

**Right:** well under a second. README.md says of the slow search, "To avoid that, leave a second
variable on one of them until you're done." That variable leads to every region throughout.

**Seen:** 125 s, against 122 s with no second variable. With the same variable made one line earlier,
before the close, it took 8 ms.

### For the owner to decide
README.md or NOTES.md names each of these, so none is a bug, but each could hurt a user.
- **Compacting goes over every waiting region that the region leads to, even to refuse.** A cache of one
  object, which links to a history of 100,000 that a variable holds anyway, takes 19 ms to compact and
  13 ms to refuse. With a history of one, it's under 1 µs. README.md's example would pay that on every
  request for as long as it's refused.
- **Compacting the root reads every other region's links, even to refuse.** That's 34 ms beside 20
  million links. A cache that takes copies is better kept in a region of its own.
- **Two searches are still quadratic.** 40,000 random jumps of the only variable in a list of 40,000 took
  109 s. Closing 40,000 levels from the inside out, with the deepest held, took 26 s.
- **Another heap's handle is taken for one of this heap's, with no warning.** `get` returned an unrelated
  value, and a close into another heap's region put the copies in this heap's region of that number.
- **A destination can be given objects that nothing points at.** If a waiting visitor is kept only by the
  closing region, what it reaches is copied, and the same close then frees it. In a long-lived cache,
  those copies stay until it's compacted.
- **Copies from one region are listed newest first,** though compacting keeps the order. Nothing promises
  an order among copies, but a caller who evicts from the front of `objects` may expect oldest first.

### What else I tried
All of it was from a separate program that had added the package, and all of it came out right.
- A model of my own, compared after every step, with Text values: 20,000 runs of 700 steps, and 400
  runs with regions of thousands of objects and mixed link counts. They closed up to 12 regions at once,
  with repeats and nesting, into no destination or an open, covered, waiting or freed one. Budgets were
  0, one short, exact and 2^56. They also compacted, and checked `visits` and `why_waiting`.
- A destination with 2^32 - 2 objects. It refuses two copies, takes one, is then full, and compacts.
- Reusing one region's place and one variable's 2^32 times. No old handle came back.
- Link numbers and link counts out of range, and an empty list of regions.
- Two million requests, 5,000 at a time, closing into a cache or the root that's compacted as it grows.
  The program held under 5 MB at the end. Copies of up to 20 million objects, in many shapes, took
  time in proportion.
- bench/ against the commit before destinations. Any difference was less than this machine's noise.

### What's called proved
In a scratch copy, I made `get` ignore whether its region had been freed, so that an old Ref read the
value that took its place. All 688 claims were still proved, and six tests failed. `get` is right as
it's committed, but README.md called that proved, and now says that it's tested.

## 2027-01-09, a second review, at 27d17a7
I found two more bugs, one of speed and one of memory, and no wrong answer, lost object or panic. The
code hasn't changed since the review above, so its two are still open. Figures are from `stet build`.

### Bug 3: each move of the only variable in a balanced tree can take time in proportion to the tree
A complete binary tree of waiting regions is stored as syntax trees often are. Each node links to its
parent, its first child and its next sibling.

```stet
var heap = RegionHeap<Int>.new(), rng = random.new(1)
nodes = List.filled_by(131_071, _ => heap.allocate(heap.open(heap.root()), 0, links: 3))
for i in 1..nodes.size {
  parent = nodes[(i - 1) / 2]
  heap.link(nodes[i], 0, parent)
  if i % 2 == 1 { heap.link(parent, 1, nodes[i]) } else { heap.link(nodes[i - 1], 2, nodes[i]) }
}

cursor = heap.hold(nodes[0])
_ = heap.close_together(nodes.map(node => node.region))
for _ in 0..30_000 { heap.assign(cursor, nodes[rng.below(nodes.size)]) }
```

**Right:** well under a second. README.md says that the search is "a few steps, as when the only variable
moves to a neighbor in a list or anywhere in a balanced tree". This tree is 17 levels deep.

**Seen:** 134 s in one run and 182 s in another, or 4 to 6 ms a move. The answers were right.
- With 8,191 nodes it took 4 s. With 16 children to a node, a move took 7 ms.
- With each parent linking to both its children, and no sibling links, it took 58 ms.
- With that tree's leaves also linked both ways, as in a B+ tree, 30,000 moves among the leaves took 64 s.
- With each node of that tree linking to the top in place of its parent, it took 84 s.
- With a second variable on the top, made before the close, the program above took 3 ms.

### Bug 4: a link to another region can take about ten times the memory that README.md gives
Each of 100,000 open regions has 100 links to others, as a compiler's files might.

```stet
var heap = RegionHeap<Int>.new(), rng = random.new(1)
files = List.filled_by(100_000, _ => heap.allocate(heap.open(heap.root()), 0, links: 100))
for file in files {
  for n in 0..100 { heap.link(file, n, files[rng.below(files.size)]) }
}
```

**Right:** about 170 MB. README.md says, "A link takes 4 bytes, and about 10 more if it leads to another
region that isn't the root. A region takes a few hundred." It gives no cost for a pair of regions. With
each link pointing at its own object the program peaks at 67 MB, and there are 10 million links.

**Seen:** a peak of 1,014 MB resident, which is 95 bytes more for each link. By `runtime.read(:memory)`,
which test/memory.stet uses, it's 147 bytes more.
- By that measure it's 137 bytes with two links to each target, 25 with ten, and 16 with a thousand.
- Each of these links also took 450 ns to make, against 22 ns with a thousand to each target.

### More on bug 2
Making the second variable before the close doesn't always cure it. In that program, start the cursor on
`steps[0]`, hold `steps[99_999]` before the close, and jump about in the older half. That took 40 s.

### For the owner to decide
These are in addition to the list above.
- **An edit through `get` can stop a user's own release.** A program had a heap of a record that holds a
  List, and one claim that relied on the package's. It then got this line in `main`:
  `for n in 0..3 { if edit heap.get(object) is some(page) { page.words.push(n) } }`. Both
  `stet prove --thorough` and `stet release` failed on the package's private `@core.is_sound()`. They
  passed or failed with small changes elsewhere in the program, and the proof took a second once the edit
  was in a function of its own. README.md doesn't mention that, and test/importer.sh's program has no claim.
- **A failed `allocate` drops its value.** The heap is unchanged, but a caller who offers a unique value
  to a region that has begun to wait doesn't get it back. An open file was closed.
- **`visit_count` isn't one step, and README.md only gives its cost for the root.** It took 1.5 ms for a
  region with 100,000 empty children, and 0.4 ms for one with 100,000 visiting regions.
- **A budget doesn't bound the links that a close reads.** Refusing a budget of 1 took 8 ms each time,
  where the visited object had 10 million links and only its last was set.

### What else I tried
All of it was from a separate program that had added the package, and all of it came out right.
- The same 1,000 random runs of 300 steps with eight types of value: Int, an optional that's sometimes
  none, a 4 KB array, a List, a Frozen, a unique record, an empty record and another heap. Every answer
  and message was the same, also when the heap was replaced by a copy of itself along the way. After each
  step, `visits`, `visit_count` and `why_waiting` agreed with a scan, and `get` found nothing that was gone.
- Open files as values. Each was closed by the call that freed or dropped it, and no sooner.
- An 80 MB value that was copied out, compacted and edited 100,000 times. That took 25 ms in all.
- A destination with 2^32 - 2 links. It refuses a copy with two, takes one with one, is then full, and
  compacts.
- Moving the only variable to a neighbor in nine kinds of list, among them rings and lists with an index,
  an owner or a shared table. No kind took over 160 ns a move at 131,071 regions.
- Copies of objects at regular strides or from 2 million nested regions, copies in turn with allocations,
  and objects with up to 100,000 links. Each took time in proportion.

I didn't try the package on any target but this machine's own.
