// Many doubly linked lists over one range of numbered items, each of which is in one list at most.
// Adding or removing an item takes constant time, and never allocates.

// Marks the end of a list. It keeps a link half the size that an optional would.
const end = u32.max_value()

// The first item's `previous` is the last item, so a list needs only one number of its own.
type Link { previous: u32 = end, next: u32 = end }

pub type Lists { firsts: List<u32> = [], links: List<Link> = [] }

pub fn Lists.new() -> Lists { Lists {} }

// Makes room for the lists that are numbered below count. New ones are empty.
pub fn Lists.grow_lists(edit self, count: Size) { @firsts.grow_to(count, end) }

// Makes room for the items that are numbered below count.
pub fn Lists.grow_items(edit self, count: Size) {
  require count <= end

  @links.grow_to(count, Link {})
}

pub fn Lists.first(self, list: Int) -> u32? { unless_end(@firsts[list]) }

pub fn Lists.after(self, item: u32) -> u32? { unless_end(@links[item].next) }

fn unless_end(item: u32) -> u32? {
  if item == end { none } else { item }
}

// Adds an item, which must be in no list, to the end of this one.
pub fn Lists.push(edit self, list: Int, item: u32) {
  first = @first(list) else {
    @firsts[list] = item
    @links[item] = Link { previous: item }
    return
  }

  last = @links[first].previous
  @links[item] = Link { previous: last }
  @links[last].next = item
  @links[first].previous = item
}

// Takes an item out of the list, which it must be in.
pub fn Lists.remove(edit self, list: Int, item: u32) {
  Link { previous, next } = @links[item]
  first = @firsts[list]
  if item == first { @firsts[list] = next } else { @links[previous].next = next }
  @links[unless_end(next) else first].previous = previous
}

// Moves an item to the end of another list. If the two are the same, it keeps its place.
pub fn Lists.move(edit self, item: u32, from: Int, to: Int) {
  if from == to { return }
  @remove(from, item)
  @push(to, item)
}

// Returns a copy of a list's items, in order.
pub fn Lists.items(self, list: Int) -> List<u32> {
  var items = List<u32>(), next = @first(list)
  while next is some(item) {
    items.push(item)
    next = @after(item)
  }

  items
}
