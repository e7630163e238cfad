// Many doubly linked lists over one range of numbered items, each of which is in one list at most.
// Adding or removing an item takes constant time, and never allocates.

// Marks the end of a list. It keeps a link half the size that an optional would.
const end = u32.max_value()

// The first item's `previous` is the last item, so a list needs only one number of its own.
type Link { previous: u32 = end, next: u32 = end }

// For proofs: the list that an item is in, and a number that grows along that list.
spec data Seat { list: Int, order: Int }

// The home of an item that's in no list.
pub const nowhere = -1

pub type Lists {
  firsts: List<u32> = [],
  links: List<Link> = [],
  seats: ProofOnly<List<Seat>> = proof_only([]),
}
  claim @seats.size == @links.size and @links.size <= end
  claim every list in 0..@firsts.size { @has_ends(list) }
  claim every item in 0..@seats.size { @is_linked(item) }
  claim every a in 0..@seats.size {
    every b in 0..@seats.size { @skips_nothing(a, b) }
  }

pub fn Lists.new() -> Lists {
  claim result.list_count() == 0 and result.item_count() == 0

  Lists {}
}

// Makes room for the lists that are numbered below count. New ones are empty.
pub fn Lists.grow_lists(edit self, count: Size) {
  claim @list_count() == max(count, (old self).list_count())

  @firsts.grow_to(count, end)
}

// Makes room for the items that are numbered below count.
pub fn Lists.grow_items(edit self, count: Size) {
  require count <= end

  claim @item_count() == max(count, (old self).item_count())
  claim every item: u32 { @home(item) == (old self).home(item) }

  @seats =
    proof_only(@seats + range_list(@links.size, count).map(_ => Seat { list: nowhere, order: 0 }))

  @links.grow_to(count, Link {})
}

pub fn Lists.first(self, list: Int) -> u32? {
  claim list >= 0
  claim if result is some(item) { @home(item) == list }
  claim every other: u32 { @is_left(result, other) == (@home(other) == list) }

  unless_end(@firsts[list])
}

pub fn Lists.after(self, item: u32) -> u32? {
  proved require @home(item) != nowhere

  claim if result is some(next) { @home(next) == @home(item) }
  claim every other: u32 {
    @is_left(result, other) == (@is_left(item, other) and other != item)
  }

  unless_end(@links[item].next)
}

pub fn Lists.before(self, list: Int, item: u32) -> u32? {
  proved require list != nowhere and @home(item) == list

  claim if result is some(previous) {
    @home(previous) == list and previous != item and @is_left(previous, item)
  }

  if item == @firsts[list] { none } else { @links[item].previous }
}

fn unless_end(item: u32) -> u32? {
  if item == end { none } else { item }
}

// Adds an item to the end of a list.
pub fn Lists.push(edit self, list: Int, item: u32) {
  proved require @home(item) == nowhere

  claim list >= 0 and @is_moved(old self, item, list) and @keeps_order(old self)

  first = @first(list) else {
    @firsts[list] = item
    @links[item] = Link { previous: item }
    @seats = proof_only(@seats.with_item_at(item, Seat { list, order: 0 }))
    return
  }

  last = @links[first].previous
  @links[item] = Link { previous: last }
  @links[last].next = item
  @links[first].previous = item
  @seats = proof_only(@seats.with_item_at(item, Seat { list, order: @seats[last].order + 1 }))
}

// Makes an item the first of its list. Those that were ahead of it go to the end, in order.
pub fn Lists.rotate_to(edit self, list: Int, item: u32) {
  proved require list != nowhere and @home(item) == list

  claim @is_moved(old self, item, list)

  first = @firsts[list]
  if item == first { return }
  last = @links[first].previous
  @links[last].next = first
  @links[@links[item].previous].next = end
  @firsts[list] = item

  spec lap = @seats[last].order - @seats[first].order + 1
  spec order = @seats[item].order
  @seats = proof_only(
    @seats.map(seat => {
      if seat.list == list and seat.order < order {
        Seat { list, order: seat.order + lap }
      } else {
        seat
      }
    })
  )
}

// Takes an item out of its list.
pub fn Lists.remove(edit self, list: Int, item: u32) {
  proved require list != nowhere and @home(item) == list

  claim @is_moved(old self, item, nowhere) and @keeps_order(old self)

  Link { previous, next } = @links[item]
  first = @firsts[list]
  if item == first { @firsts[list] = next } else { @links[previous].next = next }
  @links[unless_end(next) else first].previous = previous
  @seats = proof_only(@seats.with_item_at(item, Seat { list: nowhere, order: 0 }))
}

// Moves an item to the end of another list. If the two are the same, it keeps its place.
pub fn Lists.move(edit self, item: u32, from: Int, to: Int) {
  proved require from != nowhere and @home(item) == from

  claim @is_moved(old self, item, to) and @keeps_order(old self)

  if from == to { return }
  @remove(from, item)
  @push(to, item)
}

// Returns a copy of a list's items, in order.
pub fn Lists.items(self, list: Int) -> List<u32> {
  claim every item: u32 { result.has(item) == (@home(item) == list) }

  var items = List<u32>(), next = @first(list)
  while next is some(item) {
    invariant if next is some(ahead) { @home(ahead) == list }
    invariant every other: u32 {
      items.has(other) == (@home(other) == list and not @is_left(next, other))
    }

    items.push(item)
    next = @after(item)
  }

  items
}

pub spec fn Lists.list_count(self) -> Int { @firsts.size }

pub spec fn Lists.item_count(self) -> Int { @seats.size }

// The list that an item is in.
pub spec fn Lists.home(self, item: Int) -> Int {
  if 0 <= item < @seats.size { @seats[item].list } else { nowhere }
}

// Whether a walk that's about to visit `next` has yet to visit an item.
pub spec fn Lists.is_left(self, next: u32?, item: Int) -> Bool {
  next is some(ahead)
    and @home(item) != nowhere
    and @home(item) == @home(ahead)
    and @seats[ahead].order <= @seats[item].order
}

// This item is now in this list, and every other is where it was.
pub spec fn Lists.is_moved(self, before: Lists, item: u32, list: Int) -> Bool {
  @list_count() == before.list_count()
    and @item_count() == before.item_count()
    and @home(item) == list
    and every other: u32 { other == item or @home(other) == before.home(other) }
}

// Nothing has got ahead of an item that's still in the same list.
pub spec fn Lists.keeps_order(self, before: Lists) -> Bool {
  every item: u32 {
    every ahead: u32 {
      if @home(item) == before.home(item) and @is_left(ahead, item) { before.is_left(ahead, item) }
    }
  }
}

spec fn Lists.has_ends(self, list: Int) -> Bool {
  first = @firsts.get(list) else return false
  if first == end { return true }
  last = @links.get(first)?.previous else return false
  @home(first) == list and @home(last) == list and @links.get(last)?.next == end
}

// The item and its neighbors point at each other.
spec fn Lists.is_linked(self, item: Int) -> Bool {
  list = @home(item)
  if list == nowhere { return true }
  first = @firsts.get(list) else return false
  Link { previous, next } = @links.get(item) else return false
  @is_left(first, item)
    and (item == first or (@home(previous) == list and @links.get(previous)?.next == item))
    and @links.get(if next == end { first } else { next })?.previous == item
    and (next == end or (@is_left(u32(item), next) and not @is_left(next, item)))
}

// Whatever is later in a's list is also at or after its next item.
spec fn Lists.skips_nothing(self, a: Int, b: Int) -> Bool {
  link = @links.get(a) else return true
  a == b or not @is_left(u32(a), b) or @is_left(link.next, b)
}
