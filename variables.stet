// Variables are how the program itself points into the heap. Each is kept as a cell of a hidden
// region that's never closed, so borders count it as they do any other link.

part of regions

// Points at an object, keeps that object's region from being freed, and follows the object if it's
// copied out. Copies of this handle all name the same variable.
pub type Variable { cell: u32, generation: u32 }
Variable is Equal

// Makes a variable that points at an object. It lasts until it's released.
pub fn RegionHeap.hold(edit self, object: Ref) -> Variable fails Problem {
  tested claim succeeds == (old self).has(object)
  tested claim if fails { identical(self, old self) }
  tested claim if succeeds { not (old self).variable_expired(result) }

  if not @has(object) { fail :object_gone(object) }
  cell = @vacant_variables.pop() else @add_variable()
  @point(variables_slot, cell, object)
  @variable_at(cell)
}

// Returns the object that a variable points at.
pub fn RegionHeap.target(self, variable: Variable) -> Ref fails Problem {
  cell = @variable_cell(variable)
  @target_of(@region_at(variables_slot), cell) else panic("a variable always has a target")
}

// Points a variable at another object.
pub fn RegionHeap.assign(edit self, variable: Variable, object: Ref) fails Problem {
  tested claim succeeds == ((old self).has_variable(variable) and (old self).has(object))
  tested claim if fails { identical(self, old self) }

  cell = @variable_cell(variable)
  if not @has(object) { fail :object_gone(object) }
  @point(variables_slot, cell, object)
  @free_unreachable()
}

// Ends a variable.
pub fn RegionHeap.release(edit self, variable: Variable) fails Problem {
  tested claim succeeds == (old self).has_variable(variable)
  tested claim if fails { identical(self, old self) }
  tested claim if succeeds { @variable_expired(variable) }

  cell = @variable_cell(variable)
  @overwrite(variables_slot, cell, :empty)
  @variable_generations[cell] += 1
  if @variable_generations[cell] < last_generation { @vacant_variables.push(cell) }
  @free_unreachable()
}

fn RegionHeap.add_variable(edit self) -> u32 {
  cell = u32(@variable_generations.size)
  @variable_generations.push(0)
  @arenas[variables_slot].cells.push(Cell.of(:empty))
  cell
}

fn RegionHeap.variable_at(self, cell: u32) -> Variable {
  Variable { cell, generation: @variable_generations[cell] }
}

// A vacant cell has a generation that this heap hasn't given out, but another heap may have.
fn RegionHeap.has_variable(self, variable: Variable) -> Bool {
  @variable_generations.get(variable.cell) == variable.generation
    and @arenas[variables_slot].cells[variable.cell].link() != :empty
}

fn RegionHeap.variable_cell(self, variable: Variable) -> u32 fails Problem {
  if not @has_variable(variable) { fail :variable_gone(variable) }
  variable.cell
}
