type Seat = Int where 0 <= it <= 2
type Step = offer(List<Text>) | take_one(Seat) | take_many(Seat, u8) | look(Seat, u8) | vacate(Seat)

test "a backlog agrees with a list for each reader, and holds only the longest" (
  steps: List<Step>,
  last_seat: Seat,
) {
  size = 5
  seats = last_seat + 1
  var backlog = Backlog<Text>.new(seats)
  var queues = Map.of(List.filled_by(seats, seat => seat), seat => (seat, List<Text>()))
  for step in steps {
    match step {
      :offer(items) => {
        (count, awaited) = backlog.offer(items, size)
        for _, edit queue in queues { queue.extend(items[..count]) }
        first_full = queues.keys().first_where(seat => queues[seat].size == size)
        expect if count == items.size {
          awaited is none
        } else {
          awaited is not none and awaited == first_full
        }
      }
      :take_one(seat) => if edit queues.get(seat) is some(queue) {
        expect backlog.take_one(seat) == queue.first()
        queue.remove_range(0, min(1, queue.size))
      }
      :take_many(seat, wanted) => if edit queues.get(seat) is some(queue) {
        var items = List<Text>()
        count = backlog.take_many(seat, edit items, wanted)
        expect items == queue.first_items(wanted) and count == items.size
        queue.remove_range(0, count)
      }
      :look(seat, wanted) => if queues.get(seat) is some(queue) {
        expect backlog.look(seat, wanted) == queue.first_items(wanted)
        expect backlog.count_unread(seat) == queue.size
      }
      :vacate(seat) => if seat < seats {
        backlog.vacate(seat)
        queues.retain((other, _) => other != seat)
      }
    }

    longest = queues.map((_, queue) => queue.size).max() else 0
    expect backlog.ring.size == longest and longest <= size
  }
}
