// Variables are how the program itself points into the heap.

part of regions

// Points at an object, keeps that object's region from being freed, and follows the object if it
// moves. Copies of this handle all name the same variable.
pub type Variable { number: u32, generation: u32 }
Variable is Equal

// Makes a variable that points at an object. It lasts until it's released.
pub fn RegionHeap.hold(edit self, object: Ref) -> Variable fails Problem {
  claim succeeds == (old self).has(object)
  claim if fails { identical(self, old self) }
  claim if succeeds {
    not (old self).has_variable(result) and not (old self).variable_expired(result)
  }

  claim if succeeds {
    @held_by(result) == object and @same_variables(old self, result)
  }

  claim @same_links(old self, none)

  number = @core.hold(@core.place_of(object))
  @core.variable_at(number)
}

// Returns the object that a variable points at.
pub fn RegionHeap.target(self, variable: Variable) -> Ref fails Problem {
  claim succeeds == @has_variable(variable)
  claim if succeeds { @held_by(variable) == result }

  // No variable dangles.
  claim if succeeds { @has(result) }

  @core.ref_at(
    @core.graph.held_by(@core.number_of(variable)) else panic("a variable always has a target")
  )
}

// Points a variable at another object.
pub fn RegionHeap.assign(edit self, variable: Variable, object: Ref) fails Problem {
  claim succeeds == ((old self).has_variable(variable) and (old self).has(object))
  claim if fails { identical(self, old self) }
  claim if succeeds { @held_by(variable) == object }
  claim @same_variables(old self, variable) and @same_links(old self, none)
  claim never uses Cells.at

  number = @core.number_of(variable)
  @core.assign(number, @core.place_of(object))
  proof {
    survivors_are_unchanged(old self, self)
    links_are_unchanged(old self, self, none)
  }

  proof links_lead_to_objects(@core)
}

// Ends a variable.
pub fn RegionHeap.release(edit self, variable: Variable) fails Problem {
  claim succeeds == (old self).has_variable(variable)
  claim if fails { identical(self, old self) }
  claim if succeeds { @variable_expired(variable) }
  claim @same_variables(old self, variable) and @same_links(old self, none)
  claim never uses Cells.at

  @core.release(@core.number_of(variable))
  proof {
    survivors_are_unchanged(old self, self)
    links_are_unchanged(old self, self, none)
  }
}

inline fn Core.hold(edit self, place: Place) -> u32 {
  proved require @is_sound() and @contains(place)
  claim @has_set_variable(old self, result, place) and (old @graph).place_of(result) is none
  claim identical(@arenas, old @arenas)
    and (old @variable_generations).is_prefix_of(@variable_generations)

  number = @vacant_variables.pop() else {
    @variable_generations.push(0)
    u32(@variable_generations.size - 1)
  }

  @graph.hold(number, place)
  prove @is_consistent()
  number
}

inline fn Core.assign(edit self, number: u32, place: Place) {
  proved require @is_sound() and @contains(place)
  claim @has_set_variable(old self, number, place)
    and @variable_generations == old @variable_generations

  @move_hold(number, place)
  @free_unreachable()
}

inline fn Core.move_hold(edit self, number: u32, place: Place) {
  proved require @is_consistent() and @contains(place)
  claim @is_consistent()
    and @graph.has_set_hold(old @graph, number, place)
    and @same_pointees(old self)

  @graph.move_hold(number, place)
}

inline fn Core.release(edit self, number: u32) {
  proved require @is_sound() and @graph.place_of(number) is not none
  claim @has_set_variable(old self, number, none)
  claim @variable_generations.size == old @variable_generations.size
  claim every each, generation in old @variable_generations {
    @variable_generations[each] == if each == number { generation + 1 } else { Int(generation) }
  }

  @graph.release(number)
  @variable_generations[number] += 1
  if @variable_generations[number] < last_generation { @vacant_variables.push(number) }
  prove @is_consistent() and @same_pointees(old self)
  @free_unreachable()
}

fn Core.variable_at(self, number: u32) -> Variable {
  Variable { number, generation: @variable_generations[number] }
}

// A vacant place has a generation that this heap hasn't given out, but another heap may have.
fn Core.has_variable(self, variable: Variable) -> Bool {
  @variable_generations.get(variable.number) == variable.generation
    and @graph.held_by(variable.number) is not none
}

fn Core.number_of(self, variable: Variable) -> u32 fails Problem {
  if not @has_variable(variable) { fail :variable_gone(variable) }
  variable.number
}
