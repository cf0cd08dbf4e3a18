// How the callee tables are searched, and how they learn and discard. Both sides run this code.
part of call_graph

inline fn Table.start(self) -> Size { Int(@base) + 1 }

inline fn Table.end(self) -> Size { @start() + @size }

inline fn CallGraph.weight_of(self, callees: Table, edge: EdgeId) -> u16 {
  place = @edges[edge].place
  @entries[Int(callees.base) + place].weight * u16(place != 0)
}

inline fn CallGraph.find(self, listed: [Entry], callee: Function) -> Size? {
  claim result == listed.find_where(entry => @is_for(entry, callee))

  listed.find_where(
    entry => entry.tag == u16.wrap(callee) and @edges[entry.edge].function == callee
  )
}

// Counts a call that wasn't the usual one after `top`, and returns its edge.
inline fn CallGraph.learn_unusual(
  edit self,
  top: EdgeId,
  ruled_out: EdgeId,
  place: Size,
) -> EdgeId {
  claim @has_same_callees(old self)
  claim top < @edges.size and result == @entry(@edges[top].function, place).edge

  caller = @edges[top].function
  usual = @edges[top].usual
  edit callees = @tables[caller]
  edit entry = @entries[callees.base + place]
  edge = entry.edge
  entry.weight += 1
  callees.total += 1

  // The guess is dropped once other callees are likelier than it is.
  hit = u64(@edges[top].usual_odds.chance)
  goes_on = certain - u64(@edges[top].end_odds.chance)
  is_poor = (usual == root) | ((usual != ruled_out) & (hit * certain < (certain - hit) * goes_on))
  @edges[top].usual = if is_poor { edge } else { usual }
  callees.usual = if is_poor { edge } else { usual }
  if callees.total >= max_total { @age(caller) }
  edge
}

// Makes an edge, and an entry for it with no weight yet. Returns its place.
fn CallGraph.add_edge(edit self, caller: Function, callee: Function) -> u8 {
  proved require callee != no_callee
  claim @extends(old self) and @tables.size == old @tables.size
  claim if (old self).is_valid() {
    @is_valid()
      and @has_place(caller, result)
      and @entry(caller, result).edge == old @edges.size
      and @edges.size == old @edges.size + 1
      and @edges[old @edges.size].function == callee
  }

  // The callee takes a new place, or else that of the rarest entry in a full table.
  claim if (old self).is_valid() {
    not (old self).has_place(caller, result) or (old self).may_discard(caller, result)
  }

  // Every other entry of every table stays as it was.
  claim every other in 0..@tables.size {
    every at in 1..=capacity {
      if (old self).is_valid()
          and (old self).has_place(other, at)
          and not (other == caller and at == result) {
        @has_place(other, at) and @entry(other, at) == (old self).entry(other, at)
      }
    }
  }

  place = if @tables[caller].size == capacity { @discard_rarest(caller) } else { @lengthen(caller) }
  @entries[Int(@tables[caller].base) + place] = Entry {
    edge: u32(@edges.size),
    tag: u16.wrap(callee),
  }

  @edges.push(Edge { function: callee, usual: @tables[callee].usual, place })
  place
}

// Returns the new place at the table's end.
fn CallGraph.lengthen(edit self, caller: Function) -> u8 {
  claim caller < @tables.size == old @tables.size
    and result == @tables[caller].size == (old @tables)[caller].size + 1
  claim every other in 0..@tables.size { other == caller or @tables[other] == (old @tables)[other] }
  claim if (old self).has_rooms() and result <= capacity { @has_rooms() }
  claim every other in 0..@tables.size {
    every at in 1..=capacity {
      if (old self).has_rooms() and (old self).has_place(other, at) {
        @entry(other, at) == (old self).entry(other, at)
      }
    }
  }

  edit callees = @tables[caller]
  if callees.size == 0 or (callees.size >= first_room and callees.size.is_power_of_two()) {
    start = @entries.size
    @entries.grow_by(max(2 * Int(callees.size), first_room), Entry {})
    @entries.copy_items(callees.start(), start, callees.size)
    callees.base = u32(start - 1)
  }

  callees.size += 1
  callees.size
}

// Returns the place that it frees. Of callees that are as rare, it discards the oldest.
fn CallGraph.discard_rarest(edit self, caller: Function) -> u8 {
  claim if (old self).is_valid() and (old self).has_place(caller, capacity) {
    (old self).may_discard(caller, result)
      and @edges.size == old @edges.size
      and every edge in 0..@edges.size {
        edge == (old self).entry(caller, result).edge or @edges[edge] == (old @edges)[edge]
      }
  }

  edit callees = @tables[caller]
  var least = u64.max_value()
  listed = @entries[callees.start()..callees.start() + capacity]
  for done, entry in listed {
    invariant every at in 0..done { least <= listed[at].rank() }
    invariant if done == 0 {
      least == u64.max_value()
    } else {
      any at in 0..done { least == listed[at].rank() }
    }

    least = min(least, entry.rank())
  }

  callees.total -= u16(least >> 32)
  replace(edit @edges[u32.wrap(least)].place, 0)
}

inline fn Entry.rank(self) -> u64 {
  claim result == (Int(@weight) << 32) + @edge

  (u64(@weight) << 32) | u64(@edge)
}

fn CallGraph.age(edit self, caller: Function) {
  claim @has_same_callees(old self)

  edit callees = @tables[caller]
  for edit entry in @entries[callees.start()..callees.end()] {
    callees.total -= entry.weight / 2
    entry.weight -= entry.weight / 2
  }
}

// Whether each entry that an earlier graph had is still in its place, or could be discarded.
spec fn CallGraph.keeps_entries_of(self, before: CallGraph) -> Bool {
  every caller in 0..before.tables.size {
    every place in 1..=capacity {
      if before.has_place(caller, place) and not before.may_discard(caller, place) {
        @has_place(caller, place) and @entry(caller, place).edge == before.entry(caller, place).edge
      }
    }
  }
}

// Whether a table is full, and this is its rarest entry, or the oldest of those that are as rare.
spec fn CallGraph.may_discard(self, caller: Int, place: Int) -> Bool {
  rarest = @entry(caller, place)
  @has_place(caller, place) and @has_place(caller, capacity) and every at in 1..=capacity {
    other = @entry(caller, at)
    rarest.weight < other.weight or (rarest.weight == other.weight and rarest.edge <= other.edge)
  }
}
