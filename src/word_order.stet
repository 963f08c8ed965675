// Works out the word order that the player's own guesses suggest, and finds the lines that break
// it.
import ./reading { ReadLine, Reading }
import ./sense { Sense }

pub table Kind | label: Str {
  number       | "a number"
  larger       | "a larger number"
  smaller      | "a smaller number"
  goods        | "goods"
  person       | "a person"
  link         | "“from” or “to”"
  marker       | "“total” or “less”"
}

// One kind of word that comes somewhere before another on a line.
pub data Order { first: Kind, second: Kind }

pub data Sighting { tablet: Size, line: Size, order: Order }

// `opposite` is a line that has the same two kinds the other way round.
pub data Oddity { here: Sighting, opposite: Sighting }

// Returns at most one oddity for each line. Where two orders compete, the rarer one is odd, or both
// if they're as common as each other.
pub fn oddities(readings: [Reading]) -> List<Oddity> {
  seen = sightings(readings)
  var found = seen.filter_map(here => {
    reversed = Order { first: here.order.second, second: here.order.first }
    against = seen.filter(other => other.order == reversed)
    if against.size < seen.count(other => other.order == here.order) { return none }
    Oddity { here, opposite: try against.first() }
  })

  found.dedup_by(oddity => (oddity.here.tablet, oddity.here.line))
  found
}

fn sightings(readings: [Reading]) -> List<Sighting> {
  var seen = List<Sighting>()
  for tablet, read_as in readings {
    for line, words in read_as.lines {
      for order in orders_in(words) { seen.push(Sighting { tablet, line, order }) }
    }
  }

  seen
}

fn orders_in(line: ReadLine) -> Set<Order> {
  senses = line.cells.filter_map(cell => cell.sense)
  var orders = Set<Order>()
  for index, first in senses {
    for second in senses[index + 1..] {
      if order_of(first, second) is some(order) { orders.add(order) }
    }
  }

  orders
}

fn order_of(first: Sense, second: Sense) -> Order? {
  if first is :number(a) and second is :number(b) {
    if a > b { return Order { first: :larger, second: :smaller } }
    if a < b { return Order { first: :smaller, second: :larger } }
  }

  order = Order { first: kind_of(first), second: kind_of(second) }
  if order.first == order.second { none } else { order }
}

table kind_of(word: Sense) -> Kind {
  :number(_)      => :number
  :goods(_)       => :goods
  :person(_)      => :person
  :from or :to    => :link
  :total or :less => :marker
}
