// The nodes that have been loaded so far, and the loads that are under way.
//
// Entries are only ever added, and each comes after its parent. A node that's gone leaves its entry
// behind. So an index is a lasting id, and a walk up the tree is a loop that ends, however deep the
// tree is.
import text_search
import unicode

part merging

pub type Id = Size

// What's known of a node before it has a place in the hierarchy.
pub data Description { key: Text, label: Text, is_branch: Bool }

// Tells a request from all the others, including those for the same branch.
pub type RequestNumber = Size

// Where a node stands with loading its children. A load is `queued` until the caller collects its
// request, and then `requested` until the answer. `leaf` and `gone` are cases too, since those
// nodes can never load, and so this one field rules out asking for them.
//
// `loaded` says that the children are here and no load is under way. A refresh takes the branch
// through `queued` and `requested` again, while its entry's `has_loaded` stays true.
pub type Load = leaf | unloaded | queued | requested(RequestNumber) | failed(Text) | loaded | gone

// Which only children share their parent's row: all of them, those that are branches, or none.
pub type Folding = everything | branches | off

table Folding.joins(self, is_branch: Bool) -> Bool {
  :everything | _    => true
  :branches   | true => true
  _           | _    => false
}

pub data Entry {
  key: Text,
  label: Text,
  // The label without case or accents, so that a keystroke doesn't have to fold every label again.
  search_label: Text,
  parent: Id?,
  // The keys from the top level down to this node.
  path: ProofOnly<List<Text>>,
  // Where this node is among its siblings.
  position: ProofOnly<Size>,
  load: Load,
  // Whether children have ever arrived, so that any further load is a refresh.
  has_loaded: Bool = false,
  // Whether the branch was refreshed after its request was handed out, so that another must follow.
  asks_again: Bool = false,
  children: List<Id> = [],
}

pub type Hierarchy {
  pub readonly folding: Folding,
  pub readonly entries: List<Entry>,
  pub readonly roots: List<Id>,
  // The branches that are loading, but that the caller hasn't been asked about yet. One that's gone
  // stays until its turn, so that a merge doesn't have to search the queue.
  pub readonly wanted: Deque<Id>,
  pub readonly next_number: RequestNumber,
  // The branches that have been asked for, by parent and key, so that a refresh doesn't have to
  // search their siblings. One that's gone stays until another takes its place.
  asked: Map<(Id?, Text), Id> = Map(),
}
  claim are_linked(@entries) and are_children(@entries, @roots, none)
  claim every id, entry in @entries {
    if entry.parent is none and entry.load is not :gone { @roots.get(entry.position) == id }
  }
  claim have_distinct_keys(@entries)
  // Only a loaded branch has children.
  claim every entry in @entries { entry.has_loaded or entry.children.size == 0 }
  claim every entry in @entries {
    match entry.load {
      :leaf | :unloaded | :failed(_) => not entry.has_loaded and not entry.asks_again
      :loaded => entry.has_loaded and not entry.asks_again
      :queued => not entry.asks_again
      :requested(_) | :gone => true
    }
  }
  claim every entry in @entries { entry.search_label == text_search.fold(entry.label) }
  claim every entry in @entries { entry.path == path_at(@entries, entry.parent) + [entry.key] }
  claim every entry in @entries {
    if entry.load is :requested(number) { number < @next_number }
  }
  // Each queued branch is asked about once, and no other branch is.
  claim @wanted.items().all_distinct(id => id)
  claim every id in @wanted { id < @entries.size and @entries[id].load is :queued | :gone }
  claim every id, entry in @entries {
    if entry.load is :queued { @wanted.has(id) }
  }
  claim every name, id in @asked {
    id < @entries.size and @entries[id].parent == name.0 and @entries[id].key == name.1
  }
  claim every id, entry in @entries {
    if entry.was_asked_for() { @asked.get((entry.parent, entry.key)) == id }
  }

pub fn Hierarchy.new(folding: Folding, next_number: RequestNumber = 0) -> Hierarchy {
  Hierarchy { folding, entries: [], roots: [], wanted: Deque(), next_number }
}

fn new_entry(node: Description, parent: Id?, above: ProofOnly<List<Text>>, at: Size) -> Entry {
  // Some file systems store Korean and Japanese names decomposed, which isn't how they're typed.
  label = unicode.nfc(node.label)
  Entry {
    key: node.key,
    search_label: text_search.fold(label),
    label,
    parent,
    path: proof_only(above + [node.key]),
    position: proof_only(at),
    load: if node.is_branch { :unloaded } else { :leaf },
  }
}

pub fn Hierarchy.has(self, id: Id) -> Bool { id < @entries.size and @entries[id].load is not :gone }

// Returns the keys from the top level down to a node.
pub fn Hierarchy.path_of(self, id: Id) -> List<Text> {
  claim terminates
  claim result == @entries[id].path

  var path: List<Text> = [@entries[id].key], at = id
  while @entries[at].parent is some(parent) {
    invariant path_at(@entries, @entries[at].parent) + path.reversed() == @entries[id].path

    path.push(@entries[parent].key)
    at = parent
  }

  path.reverse()
  path
}

// With no parent, this is the top level.
pub fn Hierarchy.children_of(self, parent: Id?) -> [Id] {
  if parent is some(id) { @entries[id].children } else { @roots }
}

// Finds a child by its key. With no parent, it looks at the top level.
pub fn Hierarchy.find_child(self, parent: Id?, key: Str) -> Id? {
  claim if result is some(id) {
    @has(id) and @entries[id].parent == parent and @entries[id].key == key
  }

  @children_of(parent).first_where(id => @entries[id].key == key)
}

// Finds the branch at a path, if its children have ever been asked for. It may be gone.
fn Hierarchy.find_asked(self, path: [Text]) -> Id? {
  claim if result is some(id) { id < @entries.size and @entries[id].path == path }
  claim every id, entry in @entries {
    if entry.was_asked_for() and entry.path == path { result == id }
  }

  prove every id, entry in @entries {
    every size in 1..=path.size {
      if entry.was_asked_for() and entry.path == path { @has_asked_at(path[..size]) }
    }
  } by {
    ancestors_were_asked_for(self, id, size)
  }

  var found: Id? = none
  for at, key in path {
    invariant (found is none) == (at == 0) and path_at(@entries, found) == path[..at]
    invariant every id, entry in @entries {
      if entry.was_asked_for() and entry.path == path[..at] { found == id }
    }

    prove every entry in @entries {
      if entry.was_asked_for() and entry.path == path[..at + 1] {
        entry.parent == found and entry.key == key
      }
    }

    found = try @asked.get((found, key))
  }

  found
}

spec fn Hierarchy.has_asked_at(self, path: [Text]) -> Bool {
  any entry in @entries { entry.was_asked_for() and entry.path == path }
}

proof fn ancestors_were_asked_for(tree: Hierarchy, id: Id, size: Int) {
  require id < tree.entries.size
  claim if tree.entries[id].was_asked_for() and 1 <= size <= tree.entries[id].path.size {
    tree.has_asked_at(tree.entries[id].path[..size])
  }

  decreases id

  if tree.parent_of(id) is some(parent) { ancestors_were_asked_for(tree, parent, size) }
}

// Returns the only child that shares a node's row, if it has one.
pub fn Hierarchy.folded_child(self, id: Id) -> Id? {
  children = @entries[id].children
  if children.size == 1 and @folding.joins(@entries[children[0]].load is not :leaf) {
    children[0]
  } else {
    none
  }
}

// Returns the parent whose row a node shares, if there is one.
pub fn Hierarchy.folded_parent(self, id: Id) -> Id? {
  parent = try @entries[id].parent
  if @folded_child(parent) == id { parent } else { none }
}

// Asks for a branch's children, unless they're here or on their way.
pub fn Hierarchy.want_children(edit self, id: Id) {
  if @entries[id].load is :unloaded | :failed(_) { @queue(id) }
}

// Asks again for the children of the branch at a path, if they've been asked for before.
pub fn Hierarchy.refresh(edit self, path: [Text]) {
  id = @find_asked(path) else return
  match @entries[id].load {
    :loaded | :failed(_) => @queue(id)
    :requested(_) => @entries[id].asks_again = true
    :queued | :leaf | :unloaded | :gone => {}
  }
}

fn Hierarchy.queue(edit self, id: Id) {
  require @entries[id].load is :unloaded | :failed(_) | :loaded

  entry = @entries[id]
  if entry.load is :unloaded { @asked[(entry.parent, entry.key)] = id }
  @entries[id].load = :queued
  @wanted.push_back(id)
}

// Returns the branch that has been queued the longest, and a new number for its request.
pub fn Hierarchy.take_wanted(edit self) -> (Id, RequestNumber)? {
  while @wanted.pop_front() is some(id) {
    if @entries[id].load is :gone { continue }
    number = @next_number
    @next_number += 1
    @entries[id].load = :requested(number)
    return (id, number)
  }

  none
}

pub fn Hierarchy.is_loading(self, id: Id) -> Bool {
  @entries.get(id) is some(entry) and entry.load is :queued | :requested(_)
}

pub fn Hierarchy.awaits(self, id: Id, number: RequestNumber) -> Bool {
  @entries.get(id)?.load == :requested(number)
}

// Ends a branch's request, so that the children that it brought can be merged.
pub fn Hierarchy.finish_load(edit self, id: Id) {
  require @entries[id].load is :requested(_)

  @end_request(id, :loaded)
}

// A branch that has children already keeps them.
pub fn Hierarchy.fail_load(edit self, id: Id, reason: Str) {
  require @entries[id].load is :requested(_)

  @end_request(id, if @entries[id].has_loaded { :loaded } else { :failed(reason) })
}

fn Hierarchy.end_request(edit self, id: Id, take outcome: Load) {
  proved require @entries.get(id)?.load is some(:requested(_))
  proved require outcome is :loaded or (outcome is :failed(_) and not @entries[id].has_loaded)

  asks_again = replace(edit @entries[id].asks_again, false)
  @entries[id].has_loaded = outcome is :loaded
  @entries[id].load = outcome
  if asks_again { @queue(id) }
}

// Whether the links up and the links down agree.
spec fn are_linked(entries: [Entry]) -> Bool {
  every id, entry in entries {
    (entry.load is not :gone or entry.children.size == 0)
      and are_children(entries, entry.children, id)
      and if entry.parent is some(parent) {
        parent < id and (entry.load is :gone or entries[parent].children.get(entry.position) == id)
      }
  }
}

spec fn have_distinct_keys(entries: [Entry]) -> Bool {
  every id, entry in entries {
    every other_id, other in entries {
      if entry.parent == other.parent and entry.key == other.key {
        id == other_id or entry.load is :gone or other.load is :gone
      }
    }
  }
}

pub spec fn Entry.was_asked_for(self) -> Bool {
  @load is :queued | :requested(_) | :failed(_) | :loaded
}

// Whether the branch at a path, if it was ever asked for, has a request to come. Nothing else
// changes.
pub spec fn is_refreshed(before: Hierarchy, after: Hierarchy, path: [Text]) -> Bool {
  after.next_number == before.next_number
    and after.roots == before.roots
    and after.entries.size == before.entries.size
    and every id, entry in before.entries {
      identical(
        after.entries[id],
        if entry.path != path or not entry.was_asked_for() {
          entry
        } else if entry.load is :requested(_) {
          Entry { ..entry, asks_again: true }
        } else {
          Entry { ..entry, load: :queued }
        },
      )
    }
}

spec fn are_children(entries: [Entry], ids: [Id], parent: Id?) -> Bool {
  every at, id in ids {
    id < entries.size
      and entries[id].load is not :gone
      and entries[id].parent == parent
      and entries[id].position == at
  }
}

pub spec fn Entry.is_made_from(self, node: Description, parent: Id?) -> Bool {
  @parent == parent
    and @key == node.key
    and @label == unicode.nfc(node.label)
    and (@load is :leaf) == not node.is_branch
}

// The path of a node, or an empty one for what's above the top level.
pub spec fn path_at(entries: [Entry], node: Id?) -> [Text] {
  if node is some(id) and id < entries.size { entries[id].path } else { [] }
}

// Whether a change did no more than queue some loads.
pub spec fn only_queues(before: Hierarchy, after: Hierarchy) -> Bool {
  after.next_number == before.next_number
    and after.entries.size == before.entries.size
    and every id, entry in before.entries {
      identical(after.entries[id], entry)
        or (entry.load is :unloaded | :failed(_)
          and identical(after.entries[id], Entry { ..entry, load: :queued }))
    }
}

// Whether every node of `before` is in `after`, with the same path and the same parent.
pub spec fn extends(before: [Entry], after: [Entry]) -> Bool {
  before.size <= after.size and every id, entry in before {
    after[id].parent == entry.parent and after[id].key == entry.key and after[id].path == entry.path
  }
}

// Whether `upper` is on the way from the top level down to `id`, counting `id` itself.
pub spec fn Hierarchy.leads_to(self, upper: Id, id: Id) -> Bool {
  decreases id

  upper == id or (@entries.get(id)?.parent is some(parent) and @leads_to(upper, parent))
}

pub spec fn Hierarchy.is_gone(self, id: Id) -> Bool {
  id < @entries.size and @entries[id].load is :gone
}

pub spec fn Hierarchy.first_wanted(self) -> Id? { @wanted.items().first_where(id => @has(id)) }

// The queue as it will be once this branch's request has been answered.
pub spec fn Hierarchy.wanted_after(self, id: Id) -> [Id] {
  if @entries.get(id)?.asks_again == true { @wanted.items() + [id] } else { @wanted.items() }
}

pub spec fn Hierarchy.parent_of(self, id: Id) -> Id? { @entries.get(id)?.parent }

pub spec fn Hierarchy.is_child(self, id: Id, parent: Id?) -> Bool {
  id < @entries.size and @entries[id].parent == parent
}

// Whether a node was delivered ahead of its sibling.
pub spec fn Hierarchy.is_before(self, id: Id, sibling: Id) -> Bool {
  id < @entries.size
    and sibling < @entries.size
    and @entries[id].position < @entries[sibling].position
}

// Whether `id` is the parent of `child`, or is inside that parent. Everything is inside the top
// level.
pub spec fn Hierarchy.is_within_parent_of(self, id: Id, child: Id) -> Bool {
  if @parent_of(child) is some(parent) { @leads_to(parent, id) }
}

// Whether nodes are in the order of an outline. Each comes straight after its parent or something
// else inside its parent, and siblings come in the order they were delivered.
pub spec fn Hierarchy.is_in_order(self, nodes: [Id]) -> Bool {
  every at, id in nodes {
    (if at == 0 { @parent_of(id) is none } else { @is_within_parent_of(nodes[at - 1], id) })
      and every earlier in 0..at {
        if @parent_of(nodes[earlier]) == @parent_of(id) { @is_before(nodes[earlier], id) }
      }
  }
}
