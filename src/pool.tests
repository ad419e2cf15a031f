import ./sender { Sender }

type Side = left | right
type Step = push(Side) | fill(Side) | pop(Side) | move_all(Side) | clear(Side)
type Capacity = u32 where it <= 6

fn Pool.pop_with_source(edit self, edit queue: Queue) -> (Cell, Source)? {
  source = try @first_source(queue)
  (try @pop(edit queue), source)
}

test "queues in a pool behave like separate lists" (capacity: Capacity, steps: List<Step>) {
  var pool = Pool.new(capacity, 2), sender = Sender.new(1)
  var queues = [Queue.new(0), Queue.new(1)]
  var lists: List<List<(Cell, Source)>> = [[], []]
  for step in steps {
    room = Int(capacity) - lists.sum(list => list.size)
    match step {
      :push(side) | :fill(side) => for _ in 0..if step is :fill(_) { room } else { min(room, 1) } {
        cell = sender.cut("x")[0]
        source = Source.max_value() - Source(cell.sequence)
        pool.push(edit queues[Int(side)], cell, source)
        lists[Int(side)].push((cell, source))
      }
      :pop(side) => {
        edit list = lists[Int(side)]
        expect pool.pop_with_source(edit queues[Int(side)]) == list.first()
        if list.is_empty() {
          expect pool.pop(edit queues[Int(side)]) is none
        } else {
          list.remove(0)
        }
      }
      :move_all(side) => {
        (from, to) = (Int(side), 1 - Int(side))
        queues.edit_two(from, to, (edit source, edit target) => {
          pool.move_all(edit source, edit target)
        })

        moved = replace(edit lists[from], [])
        lists[to].append(moved)
      }
      :clear(side) => {
        pool.clear(edit queues[Int(side)])
        lists[Int(side)].clear()
      }
    }

    expect pool.used == lists.sum(list => list.size)
  }

  for at, list in lists {
    for entry in list { expect pool.pop_with_source(edit queues[at]) == entry }
    expect pool.pop(edit queues[at]) is none
  }
}
