// Why no two swapped setups make the same cord, though they're never compared with each other.
part of swap

proof fn sameness_survives_swap(
  surface: Surface,
  swap: Swap,
  first: [Color],
  second: [Color],
  first_swapped: [Color],
  second_swapped: [Color],
) {
  require is_swap_of(swap, first, first_swapped), is_swap_of(swap, second, second_swapped)
  claim if looks_the_same(surface, first_swapped, second_swapped) {
    looks_the_same(surface, first, second)
  }
}
