// All the orders that the planner has in hand, with the newest first.
import json { Json }
import ./example { example_order }
import ./order { Order }
import ./revising { fits_shipments }

pub data Filed { id: Int, order: Order }

pub data Book { orders: List<Filed>, next_id: Int } where orders.size > 0

pub Book is Json

// Returns none unless the text is a book, all of whose orders agree with their shipments.
pub fn read_book(text: Str) -> Book? {
  book = try json.try_decode<Book>(text)
  if book.orders.all(filed => fits_shipments(filed.order)) { book } else { none }
}

pub fn first_book() -> Book {
  Book { orders: [Filed { id: 1, order: example_order() }], next_id: 2 }
}

pub fn blank_order() -> Order { Order { sizes: List.filled_by(9, at => "{36 + at}") } }

// Returns the newest order if this one is gone, as it is once another tab has deleted it.
pub fn Book.find(self, id: Int) -> Filed {
  claim @orders.has(result) and (result.id == id or every filed in @orders { filed.id != id })

  @orders[@orders.find_where(filed => filed.id == id) else 0]
}

// Whether this book has each of the other's shipments, under the same order's id.
pub fn Book.has_shipments_of(self, other: Book) -> Bool {
  other.orders.all(theirs => theirs.order.shipments.all(shipment => {
    @orders.any(filed => filed.id == theirs.id and filed.order.shipments.has(shipment))
  }))
}

pub fn Book.add(edit self, take order: Order) -> Int {
  claim @orders == [Filed { id: result, order: old order }] + old @orders
  claim result == old @next_id and @next_id == result + 1

  @orders.insert(0, Filed { id: @next_id, order })
  @next_id += 1
  @next_id - 1
}

pub fn Book.put(edit self, id: Int, order: Order) {
  // What's saved has to be readable again.
  require fits_shipments(order)

  // A change to one order never touches another.
  claim @orders.size == (old @orders).size
    and every at, was in old @orders { was.id == id or @orders[at] == was }
  claim if any was in old @orders { was.id == id } { @find(id).order == order }

  if @orders.find_where(filed => filed.id == id) is some(at) { @orders[at].order = order }
}

// A blank order takes the place of the last one, so that there's always one to show.
pub fn Book.delete(edit self, id: Int) {
  claim every filed in old @orders { @orders.has(filed) == (filed.id != id) }

  if @orders.all(filed => filed.id == id) { _ = @add(blank_order()) }
  @orders = @orders.filter(filed => filed.id != id)
}
