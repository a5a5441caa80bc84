part of four_suits

// The shares are right if each number's path leads through them, as in proofs/offsets.stet.

spec fn Shares.is_right(self) -> Bool {
  opaque

  @game.count() <= max_count and every number in 0..@game.count() { @leads(@first_row, number, 0) }
}

spec fn Shares.leads(self, row: Int, number: Int, at: Int) -> Bool {
  opaque

  decreases max(3 - at, 0)

  if at >= 3 { return true }
  branch = @branches.get(row + category_at(@game, number, at)) else return false
  share = rest_for(@game, number, at) - rest_for(@game, number, at + 1)
  has_share(branch, @starts, index_for(@game, number, at), share)
    and @leads(branch.next_row, number, at + 1)
}

spec fn has_share(branch: Branch, starts: [Count], index: Int, share: Int) -> Bool {
  if not (0 <= index <= too_many) { return false }
  start = starts.get(branch.start + (index & Int(branch.mask))) else return false
  start + index * branch.ways == share
}

// Whether a branch has an option's polynomial.
spec fn is_made_from(branch: Branch, starts: [Count], option: ShapeOption) -> Bool {
  opaque

  if branch.mask == 0 {
    option.is_line()
      and branch.ways == option.ways[0]
      and branch.start < starts.size
      and starts[branch.start] == option.offset
  } else {
    branch.mask == u16.max_value()
      and branch.ways == 0
      and branch.start + option.holdings <= min(starts.size, max_entries)
      and every index in 0..option.holdings { starts[branch.start + index] == option.start(index) }
  }
}

proof fn branch_has_shares(branch: Branch, starts: [Count], option: ShapeOption, index: Int) {
  require is_made_from(branch, starts, option), 0 <= index < option.holdings

  claim has_share(branch, starts, index, option.start(index))
}

spec fn Shares.extends(self, other: Shares) -> Bool {
  @game == other.game
    and starts_with(@branches, other.branches)
    and starts_with(@starts, other.starts)
}

proof fn still_leads(before: Shares, after: Shares, row: Int, number: Int, at: Int) {
  require after.extends(before), before.leads(row, number, at)

  decreases max(3 - at, 0)
  claim after.leads(row, number, at)

  if at < 3 {
    branch = before.branches[row + category_at(before.game, number, at)]
    still_leads(before, after, branch.next_row, number, at + 1)
  }
}

// Whether a position's rows lead each number on, if the shape that it has left is below `end`.
spec fn Shares.are_rows(self, rows: [i32], at: Int, end: Int) -> Bool {
  opaque

  every number in 0..@game.count() {
    left = left_for(@game, number, at)
    not (0 <= left < min(end, rows.size)) or @leads(rows[left], number, at)
  }
}

proof fn still_are_rows(before: Shares, after: Shares, rows: [i32], at: Int, end: Int) {
  require after.extends(before), before.are_rows(rows, at, end)

  claim after.are_rows(rows, at, end)

  prove every number in 0..before.game.count() {
    left = left_for(before.game, number, at)
    not (0 <= left < min(end, rows.size)) or after.leads(rows[left], number, at)
  } by {
    left = left_for(before.game, number, at)
    if 0 <= left < min(end, rows.size) { still_leads(before, after, rows[left], number, at) }
  }
}

spec fn Shares.has_branch(self, shape_0: Int, option: ShapeOption, next: [i32]) -> Bool {
  next_row = next.get(next.size - 1 - option.shape) else return false
  branch = @branches.get(shape_0 + option.shape) else return false
  branch.next_row == next_row and is_made_from(branch, @starts, option)
}

spec fn Shares.has_row(
  self,
  row: Int,
  options: [ShapeOption],
  first_category: Int,
  next: [i32],
) -> Bool {
  opaque

  every option in options { @has_branch(row + first_category, option, next) }
}

proof fn row_leads(
  shares: Shares,
  row: Int,
  options: [ShapeOption],
  next_rows: [i32],
  number: Int,
  at: Int,
) {
  spec game = shares.game
  spec (left, first_category) =
    (left_for(game, number, at), game.category(game.deck.group_at(at), 0))

  require is_number(game, number), 0 <= at < game.size(), 0 <= left < next_rows.size
  require has_option(game, number, at, options)
  require shares.has_row(row, options, first_category, next_rows[..left + 1])
  require shares.are_rows(next_rows, at + 1, game.shapes.count)

  claim shares.leads(row, number, at)

  unfold has_option(game, number, at, options)
  numbers.step_of_number(game, number, at)
  option = options[option_for(game, number, at, options)]
  branch = shares.branches[row + first_category + option.shape]
  branch_has_shares(branch, shares.starts, option, index_for(game, number, at))
}

// What the loop over a position's rows needs, once it has made one or had none to make.
proof fn adding_node(
  shares: Shares,
  at: Int,
  options: [List<ShapeOption>],
  left: Int,
  before: [i32],
  after: [i32],
  next_rows: [i32],
) {
  spec game = shares.game
  spec first_category = game.category(game.deck.group_at(at), 0)

  require game.count() <= max_count, 0 <= at < game.size(), has_options(game, at, options)
  require 0 <= left < options.size, before.size == options.size, after.size == options.size
  require shares.are_rows(before, at, left),
    every other in 0..left { after[other] == before[other] }
  require next_rows.size == options.size, shares.are_rows(next_rows, at + 1, game.shapes.count)
  require options[left].is_empty()
    or shares.has_row(after[left], options[left], first_category, next_rows[..left + 1])

  claim shares.are_rows(after, at, left + 1)

  prove every number in 0..game.count() {
    left_for(game, number, at) != left or shares.leads(after[left], number, at)
  } by {
    if left_for(game, number, at) == left {
      row_leads(shares, after[left], options[left], next_rows, number, at)
    }
  }
}

proof fn first_row_leads(before: Shares, after: Shares, rows: [i32]) {
  spec game = before.game

  require game.count() <= max_count, before.are_rows(rows, 0, game.shapes.count)
  require after.extends(before),
    rows.size == game.shapes.count,
    after.first_row == rows[rows.size - 1]

  claim after.is_right()

  still_are_rows(before, after, rows, 0, game.shapes.count)
}

proof fn starting_number(tables: FourSuits, number: Int) {
  require tables.is_right(), is_number(tables.game, number)

  claim tables.shares.game == tables.game
    and tables.shares.leads(tables.shares.first_row, number, 0)
  claim rest_for(tables.game, number, 0) == number
  claim rest_for(tables.game, number, 3) == index_for(tables.game, number, 3)

  numbers.ends_of_number(tables.game, number)
}
