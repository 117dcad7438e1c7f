fn link(item_bytes: Positive, size: Positive) -> Link {
  Link { name: "", writer: 0, readers: [0], item_bytes, size }
}

expect bytes_left([link(8, 2), link(3, 1)], 19) == 0
expect bytes_left([link(8, 2), link(3, 1)], 18) is none
expect bytes_left([link(Int.max_value(), Int.max_value())], Size.largest()) is none
