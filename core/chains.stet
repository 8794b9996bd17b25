// Opening a chain of only children, one link after another as they're loaded. The proof that this
// stops is in chain_lemmas.stet.

part of outline

// A cycle can't be told from a long chain, so an answer that makes a chain this long doesn't open
// its new link.
const chain_limit = 32

// Opens a branch and the only children that are folded after it, as far as they're loaded.
pub fn Outline.open_chain(edit self, id: Id) {
  claim terminates
  claim if @tree.has(id) { @has_opened(id) }
  claim only_queues(old @tree, @tree) and @tree.wanted.size <= old @tree.wanted.size + 1
  claim filter_shields(old self, self) and closes_nothing(old self, self)
  claim hides_nothing(old self, self) and @is_blank() == (old self).is_blank()

  var next: Id? = id
  while next is some(link) {
    invariant @tree.wanted.size <= old @tree.wanted.size + if next is none { 1 } else { 0 }
    invariant next == id or @has_opened(id) or not @tree.has(id)
    invariant only_queues(old @tree, @tree)
    decreases if next is some(pending) { @tree.entries.size - pending } else { 0 }

    @open_link(link)
    next = @tree.folded_child(link)
  }
}

// Opens the link that a branch's first load has added to a chain, if that chain is being opened.
pub fn Outline.continue_chain(edit self, id: Id) {
  claim only_queues(old @tree, @tree)
  claim filter_shields(old self, self) and closes_nothing(old self, self)
  claim hides_nothing(old self, self) and @is_blank() == (old self).is_blank()
  claim if (old self).is_collapsed() { identical(self, old self) }
  claim @tree.wanted.items() == old @tree.wanted.items()
    or has_lengthened_chain(old @tree, @tree, id, old @tree.wanted.items())

  if not @is_opened_as_chain(id) { return }
  link = @tree.folded_child(id) else return
  length = @open_length_to(link) else return
  if length < chain_limit { @open_link(link) }
  proof keeps_place_in_chain(old @tree, @tree, link)
}

fn Outline.open_link(edit self, link: Id) {
  @open(link)
  if @search is none and @opened.has(link) { @opened_as_chain.add(link) }
}

// Under a filter there are no reveals, so all that's opened is opened as a chain.
fn Outline.is_opened_as_chain(self, id: Id) -> Bool {
  if @search is some(search) { search.opened.has(id) } else { @opened_as_chain.has(id) }
}

// Counts the nodes from the top of a node's chain down to it. Returns none if a link above it is
// closed, which cuts the chain short.
fn Outline.open_length_to(self, id: Id) -> Int? {
  claim if result is some(length) { length == place_in_chain(@tree, id) }

  var link = id, length = 1
  while @tree.folded_parent(link) is some(parent) {
    invariant place_in_chain(@tree, link) + length == place_in_chain(@tree, id) + 1

    if not @is_listed(link) { return none }
    link = parent
    length += 1
  }

  length
}
