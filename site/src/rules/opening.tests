// A page test makes its first move after this many seconds on the air.
pub const seconds_to_first_move = 1

// The page's plaza at that moment.
pub fn at_first_move(crowd: u32) -> Plaza {
  var square = plaza_for(crowd)
  square.leave_alone(seconds_to_first_move * ticks_per_second)
  square
}
