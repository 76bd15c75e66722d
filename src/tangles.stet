// Groups the doubtful files by the entries that they compete for.
import graph
import ./choices { PoolId, Pools }
import ./inventory { EntryId }
import ./recovery { ItemId }
import ./shortlist { Shortlist }

// Either each of the files can have one of the entries, or there are too many files, and any of
// them could be left over. Such a crowd keeps its entries, even if other files fit them too.
pub data Tangle { files: List<ItemId> = [], entries: List<EntryId> = [] }

pub fn group(files: [ItemId], lists: SideTable<ItemId, Shortlist>, pools: Pools) -> List<Tangle> {
  var links = Links {}
  for id in files { links.add_file(id, lists[id].choices.parts, pools) }

  is_crowded = links.find_crowds()
  var joined = graph.UnionFind()
  for (start, end) in links.edges {
    if is_crowded[start] == is_crowded[end] { _ = joined.union(start, end) }
  }

  var tangles = Map<Size, Tangle>()
  for (entry, node) in links.entries.map((entry, node) => (entry, node)).sorted() {
    tangles.get_or_insert(joined.find(node), Tangle {}).entries.push(entry)
  }

  for id, node in links.files {
    tangles.get_or_insert(joined.find(node), Tangle {}).files.push(id)
  }

  tangles.values()
}

// A graph that leads from each file to its pools, and from each pool to its entries. The maps give
// the number of each one's node.
type Links {
  files: Map<ItemId, Int> = Map(),
  pools: Map<PoolId, Int> = Map(),
  entries: Map<EntryId, Int> = Map(),
  edges: List<(Int, Int)> = [],
}

fn Links.node_count(self) -> Int { @files.size + @pools.size + @entries.size }

fn Links.add_file(edit self, id: ItemId, parts: [PoolId], pools: Pools) {
  node = @node_count()
  @files[id] = node
  for pool in parts {
    pool_node = @add_pool(pool, pools.members(pool))
    @edges.push((node, pool_node))
  }
}

fn Links.add_pool(edit self, pool: PoolId, members: [EntryId]) -> Int {
  if @pools.get(pool) is some(known) { return known }
  node = @node_count()
  @pools[pool] = node
  for entry in members {
    next = @node_count()
    @edges.push((node, @entries.get_or_insert(entry, next)))
  }

  node
}

// Gives as many files as possible an entry each, as a maximum flow. Returns whether each node can
// be reached from a file that's left over, by taking another file's entry and so on.
fn Links.find_crowds(self) -> List<Bool> {
  (source, sink) = (@node_count(), @node_count() + 1)
  ends = @files.map((_, node) => (source, node)) + @entries.map((_, node) => (node, sink))
  capacities = List.filled(@edges.size, u32.max_value()) + List.filled(ends.size, u32(1))
  network = graph.Network.from_edges(sink + 1, @edges + ends)
    else panic("a graph that fits in memory has under 2^30 edges")
  network.max_flow(source, sink, capacities).is_source_side
}
