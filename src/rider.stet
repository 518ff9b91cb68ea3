// One rider's records, and the rules for changing them. Other modules can't write their fields.
import bytes { Bytes }
import time { Date }
import ./load { Cap, Load }

pub type Rider {
  pub readonly cap: Cap,
  pub readonly load: Load,  // As it was at the end of `load_date`.
  pub readonly load_date: Date,
}

pub Rider is Bytes

pub fn Rider.new(cap: Cap, starting_load: Load, today: Date) -> Rider {
  Rider { cap, load: starting_load, load_date: today }
}
