// Why a door's swing only has to be held against a rectangle's nearest corner.
part of room

proof fn is_no_nearer(dx: Int, dy: Int, across: Int, forward: Int) {
  require (0 <= dx <= across and 0 <= dy <= forward) or (0 <= dx <= forward and 0 <= dy <= across)
  claim dx * dx + dy * dy <= across * across + forward * forward
}
