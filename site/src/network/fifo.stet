// A line of items that leave from the front. It's here because, in this page's profile, a Deque's
// pop_front took more than half of the simulation's time.

// The items before `gone` have left, and are cleared away once they're half of the list.
pub type Fifo<T> { slots: List<T> = [], gone: Size = 0 }
  claim @gone <= @slots.size

pub fn Fifo.new<T: Owned>() -> Fifo<T> { Fifo {} }

pub fn Fifo.items(self) -> [T] { @slots[@gone..] }

pub fn Fifo.size(self) -> Size { @slots.size - @gone }

pub fn Fifo.is_empty(self) -> Bool { @gone == @slots.size }

pub fn Fifo.first(self) -> read T? { @slots.get(@gone) }

pub fn Fifo.last(self) -> read T? {
  if @is_empty() { none } else { @slots.last() }
}

pub fn Fifo.push_back(edit self, take item: T) {
  claim identical(@items(), old @items() + [item])

  @slots.push(item)
}

pub fn Fifo.pop_back(edit self) -> T? {
  claim match result {
    some(item) => identical(old @items(), @items() + [item])
    none => old @is_empty() and @is_empty()
  }

  if @is_empty() { none } else { @slots.pop() }
}

pub fn Fifo.pop_front<T: Copy + Owned>(edit self) -> T? {
  claim match result {
    some(item) => identical(old @items(), [item] + @items())
    none => old @is_empty() and @is_empty()
  }

  item = copy try @first()
  @gone += 1
  if @gone >= 32 and @gone * 2 >= @slots.size {
    @slots.remove_range(0, @gone)
    @gone = 0
  }

  item
}
