import ./sender { Sender }

type Side = left | right
type Step = push(Side) | fill(Side) | pop(Side) | move_all(Side) | clear(Side)
type Capacity = u32 where it <= 6

test "queues in a pool behave like separate lists" (capacity: Capacity, steps: List<Step>) {
  var pool = Pool.new(capacity, 2), sender = Sender.new(1)
  var queues = [Queue.new(0), Queue.new(1)]
  var lists: List<List<Cell>> = [[], []]
  for step in steps {
    room = Int(capacity) - lists.sum(list => list.size)
    match step {
      :push(side) | :fill(side) => for _ in 0..if step is :fill(_) { room } else { min(room, 1) } {
        cell = sender.cut("x")[0]
        pool.push(edit queues[Int(side)], cell)
        lists[Int(side)].push(cell)
      }
      :pop(side) => {
        edit list = lists[Int(side)]
        expect pool.pop(edit queues[Int(side)]) == list.first()
        if not list.is_empty() { list.remove(0) }
      }
      :move_all(side) => {
        (from, to) = (Int(side), 1 - Int(side))
        queues.edit_two(from, to, (edit source, edit target) => {
          pool.move_all(edit source, edit target)
        })

        moved = replace(edit lists[from], [])
        lists[to].append(moved)
      }
      :clear(side) => {
        pool.clear(edit queues[Int(side)])
        lists[Int(side)].clear()
      }
    }

    expect pool.used == lists.sum(list => list.size)
  }

  for at, list in lists {
    for cell in list { expect pool.pop(edit queues[at]) == cell }
    expect pool.pop(edit queues[at]) is none
  }
}
