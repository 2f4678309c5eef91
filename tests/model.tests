// A plain heap, written from SPEC.md, that counts nothing and scans every link to decide anything.
// Regions, objects and variables are positions in its lists, and are never reused. Region 0 is the
// root.

pub data Area { parent: Int?, is_closed: Bool = false, is_freed: Bool = false }
pub data Thing { region: Int, links: List<Int?>, is_dropped: Bool = false }

pub data Model {
  regions: List<Area> = [Area { parent: none }],
  objects: List<Thing> = [],
  variables: List<Int?> = [],
}

pub fn Model.has(self, object: Int) -> Bool {
  not @objects[object].is_dropped and not @regions[@objects[object].region].is_freed
}

pub fn Model.is_within(self, region: Int, tops: [Int]) -> Bool {
  var at = region
  while not tops.has(at) { at = @regions[at].parent else return false }
  true
}

pub fn Model.is_inside(self, object: Int, tops: [Int]) -> Bool {
  @has(object) and @is_within(@objects[object].region, tops)
}

// Returns the target of each variable and outside link that points into the regions.
pub fn Model.visited(self, tops: [Int]) -> List<Int> {
  var targets = @variables.filter_map(target => target)
  for id, object in @objects {
    if @has(id) and not @is_inside(id, tops) { targets += object.links.filter_map(link => link) }
  }

  targets.filter(target => @is_inside(target, tops))
}

pub fn Model.close(edit self, tops: [Int]) {
  for region in 0..@regions.size {
    if @is_within(region, tops) { @regions[region].is_closed = true }
  }

  @free_unneeded()
}

pub fn Model.free_unneeded(edit self) {
  var needed = Set<Int>(), found = 0
  for id, region in @regions {
    if not region.is_closed { needed.add(id) }
  }

  for target in @variables.filter_map(target => target) { needed.add(@objects[target].region) }
  while found < needed.size {
    found = needed.size
    for id, region in @regions {
      if needed.has(id) and region.parent is some(parent) { needed.add(parent) }
    }

    for object in @objects {
      if object.is_dropped or not needed.has(object.region) { continue }
      for target in object.links.filter_map(link => link) { needed.add(@objects[target].region) }
    }
  }

  for id in 0..@regions.size {
    if not needed.has(id) { @regions[id].is_freed = true }
  }
}

// Returns the objects in the regions that their visitors reach without leaving them.
pub fn Model.reached(self, tops: [Int]) -> Set<Int> {
  var reached = Set.of(@visited(tops)), found = 0
  while found < reached.size {
    found = reached.size
    for id in reached.keys() {
      for target in @objects[id].links.filter_map(link => link) {
        if @is_inside(target, tops) { reached.add(target) }
      }
    }
  }

  reached
}

// An object keeps its number when it's copied out, so no link or variable has to change.
pub fn Model.copy_out(edit self, tops: [Int], destination: Int?) {
  for id in @reached(tops) {
    if destination is some(region) {
      @objects[id].region = region
      continue
    }

    while @is_inside(id, tops) {
      @objects[id].region = @regions[@objects[id].region].parent else panic("the root is open")
    }
  }

  @free_unneeded()
}

// Starts with all of a region's objects dropped, and puts back one at a time whichever a variable
// or a surviving object points at. The regions that survive are worked out again each time.
pub fn Model.compacted(self, region: Int) -> Model {
  var trial = copy self
  for edit object in trial.objects {
    if object.region == region { object.is_dropped = true }
  }

  loop {
    var after = copy trial
    after.free_unneeded()
    wanted =
      after.targets().first_where(target => after.objects[target].is_dropped) else return after
    trial.objects[wanted].is_dropped = false
  }
}

// Returns the target of each variable, and of each link of an object that's still there.
fn Model.targets(self) -> List<Int> {
  var targets = @variables.filter_map(target => target)
  for id, object in @objects {
    if @has(id) { targets += object.links.filter_map(link => link) }
  }

  targets
}

pub fn Model.count_in(self, region: Int) -> Size {
  @objects.count(object => object.region == region and not object.is_dropped)
}
