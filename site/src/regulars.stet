// Made-up customers, so that there's someone to argue with before a friend has played.
import ./friend { Friend }
import ./fruit { blend }
import ./line { Line, Weights }

pub const regulars: List<Friend> = [
  Friend {
    name: "The painter",
    line: Line { weights: Weights { shape: 0, size: 0, color: 80, rind: 20 }, pivot: blend(45) },
  },
  Friend {
    name: "The porter",
    line: Line { weights: Weights { shape: 0, size: 100, color: 0, rind: 0 }, pivot: blend(55) },
  },
  Friend {
    name: "The juggler",
    line: Line { weights: Weights { shape: 75, size: 25, color: 0, rind: 0 }, pivot: blend(50) },
  },
]
