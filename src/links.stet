// How a channel was declared. Stages and channels are numbered in the order of their declarations.

pub type Positive = Int where it >= 1

// What a stage does with a channel.
pub type Action = reading | writing

// A writer or a reader is always a stage's number. A reader's position in `readers` is its seat.
pub data Link {
  name: Text,
  writer: Size,
  readers: List<Size>,
  item_bytes: Positive,
  size: Positive,
}

pub fn Link.bytes(self) -> Int { @size * @item_bytes }

// Returns the bytes of `memory_cap` that these channels leave, or none if they don't fit in it.
pub fn bytes_left(links: [Link], memory_cap: Size) -> Size? {
  claim (result is none) == (total_bytes(links) > memory_cap)
  claim if result is some(rest) { rest == memory_cap - total_bytes(links) }

  var left = memory_cap
  for link in links {
    if link.size > left / link.item_bytes { return none }
    left -= link.size * link.item_bytes
  }

  left
}

pub spec fn total_bytes(links: [Link]) -> Int { links.sum(link => link.size * link.item_bytes) }
