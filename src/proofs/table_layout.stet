// How the callee tables are laid out, for the call graph's claims.
part of call_graph

spec fn CallGraph.has_place(self, caller: Int, place: Int) -> Bool {
  0 <= caller < @tables.size and 1 <= place <= @tables[caller].size
}

spec fn CallGraph.entry(self, caller: Int, place: Int) -> Entry {
  callees = @tables.get(caller) else return Entry {}
  @entries.get(callees.base + place) else Entry {}
}

// Each entry's edge knows its place, and no edge is in two tables.
pub spec fn CallGraph.is_valid(self) -> Bool {
  @has_rooms() and every caller in 0..@tables.size {
    every place in 1..=capacity {
      edge = @entry(caller, place).edge
      if @has_place(caller, place) {
        edge < @edges.size and @edges[edge].place == place and every other in 0..@tables.size {
          other == caller or not @has_place(other, place) or @entry(other, place).edge != edge
        }
      }
    }
  }
}

// Each table has its own stretch of the entries.
spec fn CallGraph.has_rooms(self) -> Bool {
  every caller in 0..@tables.size {
    callees = @tables[caller]
    callees.size <= capacity
      and (callees.size > 0 or callees.base == 0)
      and callees.last_room() < @entries.size
      and every other in 0..@tables.size {
        other == caller
          or callees.last_room() <= @tables[other].base
          or @tables[other].last_room() <= callees.base
      }
  }
}

spec fn Table.last_room(self) -> Int {
  @base
    + if @size == 0 {
      0
    } else if @size <= 4 {
      4
    } else if @size <= 8 {
      8
    } else if @size <= 16 {
      16
    } else {
      32
    }
}

pub spec fn CallGraph.has_edges(self, stack: [EdgeId]) -> Bool {
  every edge in stack { edge < @edges.size }
}

// Whether an earlier graph's edges still stand for the same functions, as stacks hold on to them.
pub spec fn CallGraph.extends(self, before: CallGraph) -> Bool {
  @edges.size >= before.edges.size
    and every edge in 0..before.edges.size { @edges[edge].function == before.edges[edge].function }
}

// Whether only weights, odds and guesses have changed.
spec fn CallGraph.has_same_callees(self, before: CallGraph) -> Bool {
  @edges.size == before.edges.size
    and @entries.size == before.entries.size
    and @tables.size == before.tables.size
    and (every at in 0..@edges.size {
      @edges[at].function == before.edges[at].function
        and @edges[at].place == before.edges[at].place
    })
    and (every at in 0..@entries.size { @entries[at].edge == before.entries[at].edge })
    and every at in 0..@tables.size {
      @tables[at].base == before.tables[at].base and @tables[at].size == before.tables[at].size
    }
}
