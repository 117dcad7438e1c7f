test "a circle is reported the same way whichever stage blocked last" {
  links = [
    Link { name: "raw", writer: 0, readers: [1], item_bytes: 8, size: 1 },
    Link { name: "means", writer: 0, readers: [1], item_bytes: 8, size: 1 },
  ]

  var waits: List<Wait> = [:for_room(0, 0, 1), :for_items(1, 0, 1)]
  waits.rotate_left(each(0, 1))
  trouble = Trouble.out_of_memory(name_circle(waits, ["fork", "join"], links), "raw")
  expect "{trouble}"
    == "the memory cap keeps raw from growing: fork is writing raw, join is reading means"
}
