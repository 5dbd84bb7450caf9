// What's in each friend's hamper: one thing of every kind.

// `joy` is the points for each minute out, `packing_time` is in minutes, and `room` is how many
// things can rest on it at once.
pub table Kind | joy: Int | packing_time: Int | room: Int {
  blanket      | 1        | 4                 | 4
  plate        | 1        | 1                 | 1
  knife        | 1        | 1                 | 0
  cake         | 6        | 3                 | 1
  candles      | 3        | 2                 | 0
  flask        | 1        | 2                 | 0
  cup          | 3        | 1                 | 0
  chess        | 4        | 4                 | 0
  kite         | 2        | 3                 | 0
}

// The kind that this one rests on, or none if it goes on the grass.
pub fn Kind.base(self) -> Kind? {
  match self {
    :blanket | :kite => none
    :plate | :knife | :flask | :cup | :chess => :blanket
    :cake => :plate
    :candles => :cake
  }
}

// The kind that has to be out for as long as this one is.
pub fn Kind.need(self) -> Kind? {
  match self {
    :cake => :knife
    :cup => :flask
    :blanket | :plate | :knife | :candles | :flask | :chess | :kite => none
  }
}

// Everything earns pleasure while it's out, and takes time to pack.
claim every kind: Kind { kind.joy >= 1 and kind.packing_time >= 1 }
