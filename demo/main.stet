// A program that uses the package. It keeps a million bus trips as packed columns, and asks about
// them without unpacking any.
import guardbits { PackedInts }
import random

const trip_count = 1_000_000
const seats = 40

// Makes up a value below `limit` for each trip.
fn column(edit rng: random.Rng, limit: Int) -> PackedInts {
  PackedInts.of(List.filled_by(trip_count, _ => rng.below(limit)))
}

fn main() {
  var rng = random.new(7)
  hours = column(edit rng, 24)
  children = column(edit rng, 16)
  var adults = column(edit rng, 32)
  Console.print("{hours.size} hours of {hours.width()} bits take {hours.byte_size()} bytes")

  // A test gives a selection, which can be combined with others, and used on any column.
  rush_hour = hours.between(7, 9).union(hours.between(16, 18))
  Console.print("{rush_hour.count()} rush-hour trips carried {adults.total_at(rush_hour)} adults")
  Console.print("{adults.matching(children).count()} trips had as many children as adults")

  seated = adults.saturating_add(children, cap: seats)
  Console.print(
    "{seated.total()} riders had a seat, and {seated.equal_to(seats).count()} trips were full"
  )

  for crowd in [31, 90] {
    adults.set(0, crowd)
    Console.print("With a trip of {crowd} adults, their lanes are {adults.width()} bits wide")
  }
}
