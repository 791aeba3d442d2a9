// The player's hand, which is the same in the playroom and with a basket: the moves that it makes,
// and its grip on what it drags. moving.stet puts these to use.
import ./rules/vector { Vector }

// The last three are done to what's selected.
pub type Move = select_at(Vector) | select_next(is_onward: Bool) | move_to(Vector) | turn | remove

// `at` is the middle of what's selected. `minds_ring` is true of a basket's balloon or bucket, or a
// marked one, which has to stay outside the ring round the mat.
pub data Selection { at: Vector, size: Vector, minds_ring: Bool }

// The choice after the current one, or the one before it, going round at either end.
pub fn next_among<T: Equal + Copy>(choices: [T], current: T?, is_onward: Bool) -> T? {
  if choices.is_empty() { return none }
  position = choices.find_where(choice => choice == current)
  (step, outside) = if is_onward { (1, -1) } else { (-1, choices.size) }
  choices[((position else outside) + step).floor_mod(choices.size)]
}

expect [none, some(1), some(3)].map(it => next_among([1, 2, 3], it, true) else 0) == [1, 2, 1]
expect [none, some(1), some(3)].map(it => next_among([1, 2, 3], it, false) else 0) == [3, 3, 2]

// Each has its own grip, since a pointer can stay down while the room changes.
pub type Owner = playroom | basket

// `offset` runs from the pointer to the middle of what it holds.
pub data Grip { pointer: Int, offset: Vector }

pub var grips = Map<Owner, Grip>()

pub fn hold(owner: Owner, grip: Grip) { @grips[owner] = grip }

// Ends a drag, though its pointer may still be down.
pub fn let_go(owner: Owner) { _ = @grips.swap_remove(owner) }

pub fn drop(pointer: Int) { @grips.retain((_, grip) => grip.pointer != pointer) }
