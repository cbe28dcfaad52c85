// A record only holds its values and the id of its *shape*, which is its names in order. Each
// different shape is kept once, so two records have the same names just if they have the same id.

pub type ShapeId = u32
pub type SequenceId = u32

pub data RepeatedName { name: Text }

// A shape is never dropped or changed, since plans depend on them.
pub type Shapes {
  pub readonly all: List<List<Text>>,
  ids: Map<List<Text>, ShapeId>,
  // Each shape's names again, for finding one quickly.
  indexes: List<Set<Text>>,
  // The shapes of the records that a call has spread, if there were several.
  pub readonly sequences: List<List<ShapeId>>,
  sequence_ids: Map<List<ShapeId>, SequenceId>,
}
  claim every names, id in @ids { id < @all.size and @all[id] == names }
  // No shape is kept twice.
  claim every id, names in @all { @ids.get(names) is some(found) and found == id }
  // No record holds a name twice.
  claim every names in @all { names.all_distinct(name => name) }
  claim every sequence, id in @sequence_ids { id < @sequences.size and @sequences[id] == sequence }
  // Nor is any sequence kept twice.
  claim every id, sequence in @sequences {
    @sequence_ids.get(sequence) is some(found) and found == id
  }

pub fn Shapes.new() -> Shapes {
  Shapes { all: [], ids: Map(), indexes: [], sequences: [], sequence_ids: Map() }
}

// Returns the shape with these names, and adds it if it's new.
pub fn Shapes.add(edit self, names: [Text]) -> ShapeId fails RepeatedName {
  claim succeeds == names.all_distinct(name => name)
  claim if succeeds { result < @all.size and @all[result] == names }
  claim @extends(old self)

  if @ids.get(names) is some(id) { return id }

  var index = Set<Text>()
  for name in names {
    if not index.add(name) { fail RepeatedName { name } }
  }

  id = u32(@all.size)
  @ids[names] = id
  @all.push(copy names)
  @indexes.push(index)
  id
}

pub fn Shapes.find_sequence(self, sequence: [ShapeId]) -> SequenceId? {
  claim if result is some(id) { id < @sequences.size and @sequences[id] == sequence }
  claim if result is none {
    every each in @sequences { each != sequence }
  }

  try @sequence_ids.get(sequence)
}

pub fn Shapes.add_sequence(edit self, sequence: [ShapeId]) {
  claim any each in @sequences { each == sequence }
  claim @extends(old self)

  if @sequence_ids.has(sequence) { return }
  @sequence_ids[sequence] = u32(@sequences.size)
  @sequences.push(copy sequence)
}

pub spec fn Shapes.extends(self, earlier: Shapes) -> Bool {
  earlier.all.is_prefix_of(@all) and earlier.sequences.is_prefix_of(@sequences)
}

// Which of a shape's fields has that name.
pub fn Shapes.position(self, shape: ShapeId, name: Str) -> Int? { @indexes[shape].position(name) }
