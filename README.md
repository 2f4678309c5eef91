# regions

This package is a heap of nested regions, for compilers and servers that allocate related objects
together and discard them whole. Discarding a region is usually unsafe, since one forgotten link into it
would dangle. This heap counts the links that cross from one region to another, so it knows whether a
region is still in use without looking inside, and can tell you what's using it.

It's proved that no link dangles, that a closed region is freed as soon as no variable or open region leads
to it, and that moving objects keeps their values and links. The heap's speed, its memory use and the
wording of its messages are among the things that are only tested.
[What's proved, and what's tested](#whats-proved-and-whats-tested) has both lists.

## Getting started
Add the package with `stet add DIR scope/regions`, where DIR is this folder.

Open a *region* for each job, and allocate the job's *objects* in it. An object has a value and a fixed
number of *links*, each of which may point at an object in any region. Your program keeps an object by
holding it in a *variable*. A variable or an outside link that points into a region *visits* it. When the
job is done, close the region, with a *budget* for how many objects may be copied out for its visitors.

```stet
import scope/regions { RegionHeap }

fn main() {
  var heap = RegionHeap<Text>.new()
  request = heap.open(heap.root())
  user = heap.allocate(request, "ann")
  session = heap.allocate(request, "session", links: 1)
  heap.link(session, 0, user)
  _ = heap.allocate(request, "scratch")

  kept = heap.hold(session)  // This variable visits the region.
  match heap.close(request, budget: 8) {
    :freed => Console.print("nobody was visiting")
    :copied(count) => Console.print("{count} objects moved to {heap.target(kept).region}")
    :waiting(refusal) => Console.print("{refusal}")
  }

  heap.release(kept)
}
```

That prints `2 objects moved to the root`. With a budget of 1, it prints this, and the region is
freed at the `release`:

    waiting for 1 visit, since more than the budget of 1 object is reached: variable 0 points at object 1 of region 2

demo/main.stet is a longer example. Build it with `stet build demo/main.stet -o tmp/demo`.

**A `Ref`, which is what `allocate` returns, isn't counted.** It stops finding its object when the region
is freed or compacted, or the object is copied out, and that includes a Ref that you store in a value. To
keep an object, use a link or a `Variable`. A `Region`, a `Ref` and a `Variable` are all *handles*. Use a
handle only with the heap that it came from, since another heap may take it for one of its own.

## Closing
`close(region, budget)` closes a region and those nested in it. `close_together(regions, budget)`
closes several as one, so that links between them aren't visits. Each call ends in one of three ways.

| Outcome | When | What happens |
|-|-|-|
| `:freed` | No variable or surviving region points in. | The regions are freed. |
| `:copied(n)` | The visitors reach `n` objects inside, and `n <= budget`. | Those go to the parent or the destination, every variable and link follows them, and the regions are freed. |
| `:waiting(refusal)` | They reach more, or there's no room for the copies. | Nothing moves. Each region is freed as soon as no variable or open region leads to it, which for an unvisited child may be at once. |

The budget is a number of objects, whatever their size, and is 0 if you leave it out. All the regions
that a request covers share it. A waiting region can be read, changed and linked, but takes no new
objects or children. Close it again to try another budget. Waiting regions that point only at one
another are freed, even if they were closed one at a time.

No order is promised among the copies that one close makes, so don't count on `objects` listing them as
they were allocated.

To send the copies somewhere other than the parent, give either call a `destination`:

```stet
outcome = heap.close(request, budget: 8, destination: cache)
```

It may be any open region that the request doesn't cover, the root included. Its own objects keep their
Refs, and the copies are listed after them. If it has no room for them all, the request waits with
`:parent_full(cache)`. It counts for that one call, so a waiting region doesn't remember it.

Even if there's nothing to copy, a waiting or freed destination fails as allocating in it would. One
that's among the regions to be closed, or is nested in one, fails with `:destination_closing`.

## Compacting
What's copied to a long-lived region piles up there. `compact(region, budget)` keeps the objects that
are still in use, drops the rest and gives their memory back. It works on any open region, the root
included, and doesn't cover those nested in it. Nothing is compacted unless you ask.

```stet
if heap.object_count(connection) > 64 {
  match heap.compact(connection, budget: 8) {
    :compacted(tally) => Console.print("kept {tally.kept} and dropped {tally.dropped}")
    :refused(overrun) => Console.print("{overrun}")
  }
}
```

An object is kept if a variable, a kept object, any object of another open region, or any object of a
waiting region that survives points at it. Links from dropped objects keep no region waiting, so a stale
object and the waiting regions that it's in a cycle with all go in the same call.

| Answer | When | What happens |
|-|-|-|
| `:compacted(tally)` | The kept objects fit the budget. | They stay in order, and every variable and link follows them. They get new Refs, even if nothing is dropped. The region keeps its handle. |
| `:refused(overrun)` | They don't fit. | Nothing changes. `overrun` has the `budget`, and a `visit` to an object that would be kept. |

As for a close, the budget is 0 if you leave it out. A refusal prints like this:

    not compacted, since more than the budget of 1 object is in use: variable 0 points at object 3 of region 2

## The other calls
| Call | What it does |
|-|-|
| `root()`, `open(parent)`, `parent(region)` | Make and walk the nesting. The root never closes. |
| `state(region)` | Says whether it's `:open`, `:waiting` or `:freed`. |
| `allocate(region, value, links)` | Adds an object with that many empty links, and returns its Ref. |
| `objects(region)` | Lists its objects, including those that were copied into it. |
| `object_count(region)` | Counts them in one step, without its children's. |
| `get(object)`, `has(object)`, `link_count(object)` | Read an object. What `get` returns can be edited in place. |
| `link(object, n, target)`, `unlink(object, n)`, `follow(object, n)` | Set, clear and read link `n`. |
| `hold(object)`, `target(variable)`, `assign(variable, object)`, `release(variable)` | Make, read, move and end a variable. |
| `visit_count(region)`, `visits(region)` | Count or list the variables and outside links that point in. |
| `why_waiting(region)` | Returns a chain of links to it from a variable or an open region. |

A misuse, such as a handle to something that's gone, fails with a `Problem` that prints as a sentence, and
leaves the heap as it was. **A failed `allocate` drops the value that you gave it,** so you don't get a
unique value back, and an open file is closed. A region holds up to 2^32 - 1 objects at a time, and as
many links.

You can edit a value in place in a loop, even in a program that has claims of its own to prove:

```stet
for n in 0..3 {
  if edit heap.get(object) is some(page) { page.words.push(n) }
}
```

Your proof then shows, with no help, that the heap is still sound. That takes longer in a function with
many such loops, so if it's slow or gives up, move each edit into a function of its own.

## Comparing
A `Region`, a `Ref` and a `Variable` can each be compared with `==`, kept in a Set and used as a Map's
key. Two handles from one heap are equal exactly when they name the same thing, whatever its value or
target, and a handle to something that's gone never equals one to what took its place. An object
that's copied out, or kept by compacting, gets a new Ref that's unequal to its old one, while a
variable's handle stays the same.

The answers of `close` and `compact`, visits and problems are compared part by part, as in
`outcome == :copied(1)`.

## What's proved, and what's tested
The rules below are proved for any sequence of calls that return. proved.stet has them proved for heaps
of Int, of Text and of a unique record. For another type, your own `stet prove` proves what you rely on.

- **Nothing dangles.** No region is freed while a variable or a surviving region points into it, or a
  region that's nested in it survives. What `follow` and `target` return is always there.
- **Nothing lingers.** Waiting regions are freed as soon as no variable or open region leads to them,
  even if they point at one another. A child counts as leading to its parent. An open region stays open
  until you close it or an ancestor.
- **Other links and values stay put.** `link`, `unlink`, `hold`, `assign` and `release` set the one
  link or variable, and `allocate` adds an object with your value and that many empty links. Every
  other variable, and every other link and value that survives, is as it was. A close that frees or
  waits moves no object, and changes no link or variable.
- **A copy keeps its shape.** Each variable and surviving link leads to the same object as before or to
  its one copy, which has the same value and links. The count in `:copied` is how many objects moved,
  and is never over the budget. After `:copied` or `:freed`, every region that you named is gone.
- **A copy takes exactly what the visitors reach.** With no destination, each object goes to its region's
  nearest ancestor that isn't being closed. A refusal names a visit from outside those regions, and
  `:over_budget` means that the visitors reach more than the budget. This is proved of the step that
  copies, `copy_or_refuse`. That a close hands it your request unchanged is only tested.
- **With a destination, every copy ends up there.** The destination stays open, its own objects keep
  their Refs, and the copies are listed after them.
- **Compacting keeps exactly what's in use.** It drops the region's objects, and frees the waiting
  regions, that nothing leads to but one another. All else stays, and compacting again at once drops no
  object and frees no region. The counts in the answer are right, and `object_count` is the size of
  `objects`.
- **Compacting keeps the shape.** Kept objects are listed in the same order, under new Refs. Each
  variable and surviving link leads to the same object as before, with the same value and links. Open
  regions stay open. Regions that survive keep their handles and parents, and the objects of other
  regions keep their Refs.
- **Compacting is refused exactly when more than the budget is in use,** and then nothing changes. The
  refusal gives the budget, and a variable or another surviving region's link to an object that's in use.
- **Freeing reads no links.** Closing regions that nothing visits ends with `:freed`, and such a close
  reads no link. However much they free, `assign` and `release` read none, and `link` and `unlink` read
  at most four.
- **Old handles stay dead.** Once a region, an object or a variable is gone, `state` and `has` say so
  for good, and `target`, `follow` and the calls that change the heap fail on its handle. `open`,
  `allocate` and `hold` never return one that's dead or in use. So two handles from one heap are equal
  exactly when they name the same thing.
- **Explanations name real links.** Each visit in a refusal, in `visits` or in `why_waiting` is a
  variable or a link that does point at that object.
- **A call that changes the heap succeeds exactly when** its handles and link number are valid, and its
  region is open, has room or isn't the root, as the call requires. A close also needs any destination
  to be open, and not among the regions that it covers. If a call fails, nothing changes.

The rest is only tested:
- That `get` returns none for an object that's gone, and never the value of one that took its place.
- That a close does copy what fits the budget. The proofs don't rule out a `:parent_full` when there's
  room, or one that names the wrong region. That a parent or a destination isn't overfilled is checked
  as each object is copied.
- That `visits` lists all of a region's visits and no others, that visits are counted rightly, and
  that those of `why_waiting` join up into a chain.
- Which `Problem` a call fails with, and how things print.
- That every call returns. Indexes, sums and a few lookups are checked at run time, and panic if
  they're wrong.
- Time and memory. test/scale.stet and test/quick.stet try them at full size, test/memory.stet bounds
  what a heap holds, and test/peak.sh checks the figures for its peak. tests/searching.tests checks that
  closing, compacting and the searches that are called quick don't grow with the heap.

tests/agreement.tests compares the heap, after every step, with a plain one that scans all its links.
tests/tangles.tests checks which regions survive in larger tangles of waiting ones.

## What it costs
Allocating, linking and following a link take nanoseconds, and closing an unvisited region doesn't read its
links. The main thing that can be slow is moving the only variable about a large tangle of waiting regions,
which [Searches](#searches) explains.

A *border* is all the links from one region into another that isn't the root. A region that's nested in
such a region also has a border with it, even with no links.

### Memory
To find the most resident memory that a heap needs, add these up. They allow for lists that have just
doubled, so a heap often takes only half to three quarters of the sum.

| For each | Bytes |
|-|-|
| Region | 300 |
| Object | 2¼ times the size of its value, so 18 for an Int, and whatever the value owns |
| Link, even an empty one | 9 |
| Border, with its first link | 140 more |
| Eight further links in one border, or part of eight | 120 more |
| Variable | 70 |
| Region that's waiting or being closed | 200 more |
| Object in a region whose objects differ in their numbers of links | 9 more |
| Program | 2 million |

Count the most of each that there have been at once, since the heap keeps its records for reuse. Only
objects and links give their memory back, when their region is freed or compacting drops them. Count the
newest region of over 4,096 objects as no smaller than the largest of the last four that closed, since it
reserves that much. While a close copies or a region is compacted, count what moves twice, and add 100
bytes for each such object and each visit, and 40 for each of their links.

So what matters most is how many regions each one links to. Here 100,000 regions each have one Int with
100 links, which comes to 124 MB before any borders.

| The links lead to | Borders | Further eights | Sum | Measured peak |
|-|-|-|-|-|
| Their own region | 0 | 0 | 124 MB | 68 MB |
| The next region | 100,000 | 1.3 million | 294 MB | 184 MB |
| Regions at random | 10 million | 5,000 | 1,524 MB | 1,014 MB |

### Time
Allocating and linking are quickest in a region's last run of objects with one link count. After mixed
counts, a run may take 4,096 objects to be noticed. These times are from test/scale.stet, on one x86-64
core with Int values.

| | |
|-|-|
| Allocate an object and link it | 4 ns, or up to 30 ns in memory that's new to the machine |
| Follow a link | 4 ns |
| Point a link at another region | 35 ns, or up to 500 ns to add one border to millions |
| Open a region, add 20 objects and close it | 90 ns |
| Free a region of 10 million objects | 2 ms, to return the memory |
| Refuse a budget of 10 in that region | 220 ns |
| Copy an object out, as one of a million | 150 ns |
| Compact a region of 10 million objects to 10 | 1 to 2 ms, to return the memory |
| Refuse to compact it to 9 | 150 ns |
| Compact a region of 10 objects | 400 ns |
| Keep an object, as one of a million that each link to the last | 80 ns |
| Move the only variable along a million waiting regions that link both ways | 45 ns a step |

Closing takes a step for each region that it covers, even a nested one that's already waiting, and for
each border into or out of those, however large the regions on the other side are. It drops the values if
they own memory. If it's visited, it also goes over the visits, and at most `budget` objects and their
links. With a destination, it goes over the covered regions and the borders into them once more, to check
that it isn't one of them. Where the destination is doesn't matter. Counting a region's visits goes over
the same regions and borders, and for the root, it takes a step for each of the most regions that there
have ever been.

Compacting goes over the region's visits, at most `budget` objects and their links, each region that it
links to, and the borders of the waiting regions that it leads to. It drops the other values if they
own memory. Compacting the root also reads the links of every other region, at about 1 ns each, and
takes a step for each of the most regions that there have ever been. Keeping 20 million objects that link
at random takes 1.5 µs each.

### Searches
Taking away the link or variable that kept a waiting region starts a search for another (searching.stet).
A close can start one too, if it frees a region, or if one that it covers is only reached by way of other
waiting regions that the covered ones lead to.

**At worst, a search covers the borders of all waiting regions,** and does so again for each doubling of
their number. In a list of 100,000, a far jump of the only variable takes a few milliseconds. These three
are quick, in whatever order you made the links, variables and closes:
- **Moving the only variable to a neighbor,** in a list that links both ways, takes a few steps.
- **Moving the only variable about a balanced tree** takes a few steps for each border on the way back to
  where it was, whichever links lead down, up and across. That's 5 to 10 µs in a binary tree of 131,071
  regions. It holds for any regions that each lead to every other within 1,000 borders, though the way
  that's taken may be twice as long as that between the two farthest apart. It also holds if what moves is
  the only link from an open region.
- **Any jump in any tangle** takes a few steps, if a second variable, or a link from an open region, stays
  put and leads to all of those regions. It doesn't matter where that is, or when you made it.

For the last two, the heap has to learn its way about, which it does after a long search (surveys.stet).
So some moves are slow at first, and may be again after you add regions or change the links among them,
or when an older variable that had stayed put moves. Each time, that adds up to a few tens of passes over
the borders of the waiting regions that lead there, or of those that it last learned if they had more.
For 100,000 regions it's usually a tenth of a second, and can be half of one.

**Moves can be slow when a tangle's only holder is a new waiting request each time.** Say that each request
links to a random node of a large syntax tree, takes over the only variable and is then closed. A move can
then take as long as the worst case, which is milliseconds. A second variable that stays on the tree cures it.

Steps are averages, for closes too. One can grow with the logarithm of the number of waiting regions, and
while searches go on, an occasional call takes two such passes to learn the way again.

### Whole jobs
bench/ has three whole jobs. Build it with `stet build bench/main.stet -o tmp/bench`.

| `tmp/bench` | Job | Time | Memory |
|-|-|-|-|
| `server 2000000` | Requests of 200 objects, some copied out and some left waiting | 2 to 3 s | 70 MB |
| `compiler 100` | Modules of two linked regions, each with a million objects | 3 to 4 s | 50 MB |
| `editor 300` | Undo histories of 20,000 waiting regions, built, walked and freed | 2 to 3 s | 12 MB |

## A guide to the files
Users import only regions.stet. It keeps the objects, and leaves it to graph.stet, which can't see them, to
know which regions lead to which. Each of those two modules is spread over several files.

| Files | What they do |
|-|-|
| regions.stet, variables.stet, closing.stet, compacting.stet, explaining.stet | These have the public calls, each with its claims. |
| copying.stet, links.stet, freeing.stet | These copy objects out, store links and free regions for those calls. |
| arena.stet, layout.stet, cells.stet, cell.stet, forecast.stet | These lay out one region's values and links, and guess its size. |
| graph.stet, crossings.stet, linked_borders.stet, holds.stet | These record the nesting, the borders and the variables. |
| groups.stet, dependents.stet | These find what visits some regions, and what a region leads to. |
| waiting.stet, keepers.stet, searching.stet, removing.stet | These decide when a waiting region is freed. Read keepers.stet first. |
| head_starts.stet, surveys.stet, hints.stet | These only make that quicker. |
| forest.stet, rings.stet, numbering.stet, places.stet | These are general data structures. |
| terms.stet, ancestry.stet, proofs/, proved.stet | terms.stet defines the words of the public claims, and the rest says what holds inside, and why. |

There are four places for tests.
- **A .tests file beside a module,** such as regions.tests, can see that module's private parts.
- **tests/** has tests that use only the public calls. They share tests/helpers.tests.
- **test/** has programs and shell scripts that are built and run for real, to check time, memory and what
  a separate program sees. The programs share test/helpers.stet. test/readme.sh runs the first example
  above. test/importer.sh runs tests/ again from a program that has added the package, and checks that
  such a program can't make up or alter a handle, and doesn't have to repeat the package's proofs.
- **slow/** has a script that takes minutes, so run it by hand. slow/editing.sh proves and releases three
  programs that have a claim and edit values in place.

`stet test` runs the first two kinds, and `stet test --scripts` adds the third. `stet prove --thorough`
proves the claims, which takes about ten minutes on four cores with nothing cached.
