// Lemmas about the definitions in quadrants.stet.
part of quadrants

pub proof fn one_more_turn(before: Offset, after: Offset, offset: Offset, turns: Int) {
  require turns >= 0, is_turned_back(before, offset, turns)
  require after.scale == before.scale,
    after.x == before.y,
    divides(before.scale, after.y + before.x)
  claim is_turned_back(after, offset, turns + 1)

  prove every spoke: Point { lands(spoke, after) == lands(turn(spoke, turns + 1), offset) } by {
    turns_add(spoke, turns)
    divides_sum(before.scale, after.y + before.x, -(spoke.y + after.y))
    prove divides(before.scale, -(spoke.y + after.y)) == divides(before.scale, spoke.y + after.y)
  }
}

proof fn turns_add(spoke: Point, turns: Int) {
  require turns >= 0
  claim turn(spoke, turns + 1) == turn(turn(spoke, 1), turns)

  if turns > 0 { turns_add(spoke, turns - 1) }
}

pub proof fn turned_spokes_land(list: [Point], turned: Offset, offset: Offset, turns: Int) {
  require all_land(list, turned), is_turned_back(turned, offset, turns)
  claim all_land(turn_all(list, turns), offset)
}
