# regions

A heap of nested regions, for compilers and servers that allocate related objects together and
discard them whole. It counts only the links that cross from one region to another, so it knows
whether a region is visited without looking inside, and one forgotten link can't dangle.

Add it with `stet add DIR scope/regions`, where DIR is this folder.

```stet
import scope/regions { RegionHeap }

fn main() {
  var heap = RegionHeap<Text>.new()
  request = heap.open(heap.root())
  user = heap.allocate(request, "ann")
  session = heap.allocate(request, "session", links: 1)
  heap.link(session, 0, user)
  _ = heap.allocate(request, "scratch")

  kept = heap.hold(session)  // This variable visits the region.
  match heap.close(request, budget: 8) {
    :freed => Console.print("nobody was visiting")
    :copied(count) => Console.print("{count} objects moved to {heap.target(kept).region}")
    :waiting(refusal) => Console.print("{refusal}")
  }

  heap.release(kept)
}
```

That prints `2 objects moved to the root`. With a budget of 1, it prints this, and the region is
freed at the `release`:

    waiting for 1 visit, since more than the budget of 1 object is reached: variable 0 points at object 1 of region 2

demo/main.stet is a longer example. Build it with `stet build demo/main.stet -o tmp/demo`.

## Closing
`close(region, budget)` closes a region and those nested in it. `close_together(regions, budget)`
closes several as one, so that links between them aren't visits. Each ends in one of three ways.

| Outcome | When | What happens |
|-|-|-|
| `:freed` | No variable or surviving region points in | The regions are freed. |
| `:copied(n)` | The visitors reach `n` objects inside, and `n <= budget` | Those go to the parent, every variable and link follows them, and the regions are freed. |
| `:waiting(refusal)` | Otherwise | Nothing moves. Each region is freed as soon as no variable or open region leads to it, which for an unvisited child may be at once. |

The budget is a number of objects, and is 0 if you leave it out. A waiting region can be read,
changed and linked, but takes no new objects or children. Close it again to try another budget.
Waiting regions that point only at one another are freed, even if they were closed one at a time.

**A `Ref` isn't counted.** It stops finding its object when the region is freed or the object is
copied out, and that includes a Ref that you store in a value. To keep an object, use a link or a
`Variable`. Use a handle only with the heap that it came from.

## Comparing
A `Region`, a `Ref` and a `Variable` can each be compared with `==`, kept in a Set and used as a Map's
key. Two handles from one heap are equal exactly when they name the same thing, whatever its value or
target, and a handle to something that's gone never equals one to what took its place. An object
that's copied out gets a new Ref, unequal to its old one, while a variable's handle stays the same.

Outcomes, refusals, visits and problems are compared part by part, as in `outcome == :copied(1)`.

## The other calls
| Call | What it does |
|-|-|
| `root()`, `open(parent)`, `parent(region)` | Make and walk the nesting. The root never closes. |
| `state(region)` | Says whether it's `:open`, `:waiting` or `:freed`. |
| `allocate(region, value, links)` | Adds an object with that many empty links, and returns its Ref. |
| `objects(region)` | Lists its objects, including those that were copied into it. |
| `get(object)`, `has(object)`, `link_count(object)` | Read an object. What `get` returns can be edited in place. |
| `link(object, n, target)`, `unlink(object, n)`, `follow(object, n)` | Set, clear and read link `n`. |
| `hold(object)`, `target(variable)`, `assign(variable, object)`, `release(variable)` | Make, read, move and end a variable. |
| `visit_count(region)`, `visits(region)` | Count or list the variables and outside links that point in. |
| `why_waiting(region)` | Returns a chain of links to it from a variable or an open region. |

A misuse, such as a handle to something that's gone, fails with a `Problem` that prints as a
sentence. A region holds up to 2^32 - 1 objects, and as many links.

## What it costs
A link takes 4 bytes, and about 10 more if it leads to another region that isn't the root. A region
takes a few hundred. An object takes nothing beside its value and links if it's in its region's first
or last run of objects with one link count, and otherwise 4 bytes. Allocating and linking are quickest
in the last run. These times are from test/scale.stet, on one x86-64 core with Int values.

| | |
|-|-|
| Allocate an object and link it | 4 ns, or up to 30 ns in memory that's new to the machine |
| Follow a link | 4 ns |
| Point a link at another region | 35 ns |
| Open a region, add 20 objects and close it | 90 ns |
| Free a region of 10 million objects | 2 ms, to return the memory |
| Refuse a budget of 10 in that region | 220 ns |
| Copy an object out, as one of a million | 150 ns |
| Move the only variable along a million waiting regions that link both ways | 45 ns a step |

Closing takes a step for each region and for each region that it has links with, and drops the values
if they own memory. If it's visited, it also goes over the visits and at most `budget` objects.
Taking away the link or variable that kept a waiting region starts a search for another, which is
usually a few steps, and at worst covers the borders of all waiting regions (keepers.stet). Counting
or listing the root's visits takes a step for each of the most regions that there have ever been.

bench/ has three whole jobs. Build it with `stet build bench/main.stet -o tmp/bench`.

| `tmp/bench` | Job | Time | Memory |
|-|-|-|-|
| `server 2000000` | Requests of 200 objects, some copied out and some left waiting | 2 to 3 s | 70 MB |
| `compiler 100` | Modules of two linked regions, each with a million objects | 3 to 4 s | 50 MB |
| `editor 300` | Undo histories of 20,000 waiting regions, built, walked and freed | 2 to 3 s | 12 MB |

## What's proved, and what's tested
These are proved, for a heap of Int and calls that return. The first three are proved of
`close_together`, which `close` just calls.
- A close that ends with `:freed` never reads an object's links.
- A close that frees or waits moves no object, and changes no link or variable.
- The count in `:copied` is never over the budget. That it's the right count is only tested.
- A call that changes the heap succeeds exactly when its handles and link number are valid, and its
  region is open, has room or isn't the root, as the call requires. If it fails, nothing changes.
  One part of that is only tested: that `allocate` always refuses a region that isn't open or has no
  room. Its quick path trusts a count that was worked out earlier. Where an object's links are kept,
  and so how many it has, is only tested too.
- `hold` never returns the handle of a variable that's been released, and `allocate` never returns
  that of an object that's still there.
- Once the heap has marked a region as gone, `open` never returns its handle again, nor `allocate` that
  of an object in it. That every freed region gets that mark is only tested.

The rest is only tested, including that no region is freed while something points into it, that
each is freed as early as it can be, that copies keep their shape, that old handles find nothing, that
handles are always equal exactly when they name the same thing, and that explanations are true.
tests/agreement.tests checks those after every step against a plain heap that scans all its links.
tests/tangles.tests checks which regions survive in larger tangles of waiting ones.
Indexes and sums are checked at run time, and panic if they're wrong.

test/importer.sh runs the tests in tests/ again from a separate program that has added the package. It
also checks that the compiler stops that program from making up a handle or altering one.
