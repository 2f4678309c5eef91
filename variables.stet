// Variables are how the program itself points into the heap.

part of regions

// Points at an object, keeps that object's region from being freed, and follows the object if it's
// copied out. Copies of this handle all name the same variable.
pub type Variable { number: u32, generation: u32 }
Variable is Equal

// Makes a variable that points at an object. It lasts until it's released.
pub fn RegionHeap.hold(edit self, object: Ref) -> Variable fails Problem {
  claim succeeds == (old self).has(object)
  claim if fails { identical(self, old self) }
  claim if succeeds { not (old self).core.variable_expired(result) }

  if not @has(object) { fail :object_gone(object) }
  number = @core.vacant_variables.pop() else @core.add_variable()
  @core.graph.hold(number, object.place())
  @core.variable_at(number)
}

// Returns the object that a variable points at.
pub fn RegionHeap.target(self, variable: Variable) -> Ref fails Problem {
  @core.ref_at(
    @core.graph.held_by(@core.number_of(variable)) else panic("a variable always has a target")
  )
}

// Points a variable at another object.
pub fn RegionHeap.assign(edit self, variable: Variable, object: Ref) fails Problem {
  claim succeeds == ((old self).core.has_variable(variable) and (old self).has(object))
  claim if fails { identical(self, old self) }
  claim never uses Cells.at

  number = @core.number_of(variable)
  if not @has(object) { fail :object_gone(object) }
  @core.graph.move_hold(number, object.place())
  @core.free_unreachable()
}

// Ends a variable.
pub fn RegionHeap.release(edit self, variable: Variable) fails Problem {
  claim succeeds == (old self).core.has_variable(variable)
  claim if fails { identical(self, old self) }
  claim if succeeds { @core.variable_expired(variable) }
  claim never uses Cells.at

  number = @core.number_of(variable)
  @core.graph.release(number)
  @core.variable_generations[number] += 1
  if @core.variable_generations[number] < last_generation { @core.vacant_variables.push(number) }
  @core.free_unreachable()
}

fn Core.add_variable(edit self) -> u32 {
  number = u32(@variable_generations.size)
  @variable_generations.push(0)
  number
}

fn Core.variable_at(self, number: u32) -> Variable {
  Variable { number, generation: @variable_generations[number] }
}

// A vacant place has a generation that this heap hasn't given out, but another heap may have.
fn Core.has_variable(self, variable: Variable) -> Bool {
  @variable_generations.get(variable.number) == variable.generation
    and @graph.held_by(variable.number) is not none
}

fn Core.number_of(self, variable: Variable) -> u32 fails Problem {
  if not @has_variable(variable) { fail :variable_gone(variable) }
  variable.number
}
