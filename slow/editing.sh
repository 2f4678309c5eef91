#!/bin/sh
# Proves and releases separate programs that have a claim of their own, and edit a value in place in a
# loop. Each has to prove the package's claims for its own type of value, which can take minutes.
# Run it from the package's folder.
set -eu

package=$PWD
work=$(mktemp -d)
trap 'rm -rf "$work"' EXIT

stet new "$work/importer" tool empty >/dev/null
cd "$work/importer"
stet add "$package" scope/regions >/dev/null

# Takes the middle of a main function from standard input.
release() {
  cat >src/main.stet <<END
import scope/regions { Ref, Region, RegionHeap, Tally }

type Pages = RegionHeap<Page>

data Page { title: Text, words: List<Int> = [] }

fn add_page(edit heap: Pages, region: Region, title: Str) -> Ref {
  claim if succeeds { heap.has(result) }

  heap.allocate(region, Page { title }, links: 1)
}

pub fn add_word(edit heap: Pages, object: Ref, word: Int) {
  if edit heap.get(object) is some(page) { page.words.push(word) }
}

fn ensure(holds: Bool) {
  if not holds { panic("that's the wrong answer") }
}

fn main() {
  var heap = Pages.new()
  cache = heap.open(heap.root())
  request = heap.open(heap.root())
  first = add_page(edit heap, request, "first")
$(cat)
  ensure(heap.get(heap.target(variable)) is some(edited) and edited.words == [0, 1, 2])
  heap.release(variable)
}
END
  stet prove --thorough
  stet release
  out/main
}

release <<END
  heap.link(first, 0, add_page(edit heap, request, "second"))
  variable = heap.hold(first)
  for n in 0..3 {
    if edit heap.get(first) is some(page) { page.words.push(n) }
  }

  ensure(heap.close(request, budget: 8, destination: cache) == :copied(2))
  ensure(heap.compact(cache, budget: 8) == :compacted(Tally { kept: 2, dropped: 0 }))
END

release <<END
  variable = heap.hold(first)
  ensure(heap.close(request, budget: 8, destination: cache) == :copied(1))
  ensure(heap.compact(cache, budget: 8) == :compacted(Tally { kept: 1, dropped: 0 }))
  for n in 0..3 {
    if edit heap.get(heap.target(variable)) is some(page) { page.words.push(n) }
  }

END

# README.md suggests this for a function that's too long to prove.
release <<END
  variable = heap.hold(first)
  for n in 0..3 { add_word(edit heap, first, n) }
  ensure(heap.close(request, budget: 8, destination: cache) == :copied(1))
  ensure(heap.compact(cache, budget: 8) == :compacted(Tally { kept: 1, dropped: 0 }))
END
