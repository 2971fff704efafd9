import ./builder { Builder, doubling_pairs, pair_schema, schema_of }
import ./checking { no_limits }

// Returns the depth and the expanded size, or fails with the slots on the path and the problem.
fn measure(schema_text: Str, file: [u8], limits: Limits = no_limits) -> (Int, Int) {
  schema = schema_of(schema_text)
  accepted = check(schema, file, limits) catch rejection {
    :bad_object(path, _, problem) = rejection else panic("the header is right")
    fail Refused { slots: path.map(step => step.slot), problem }
  }

  (accepted.depth, accepted.expanded_size)
}

type Refused { slots: List<Int>, problem: Problem }

test "a file that shares and wastes nothing expands to its own size" {
  var built = Builder {}
  names = built.list([built.string("a"), built.string("bcd")])
  file = built.with_root(built.table(1, [names, 77]))
  expect measure(`table A = 1 { names: [string], n: u32 } root A`, file) == (3, file.size)
}

test "a shared object counts once for each path, and is examined once" {
  schema = schema_of(pair_schema)
  file = doubling_pairs(50)
  accepted = check(schema, file, no_limits)
  expect accepted.depth == 50 and accepted.expanded_size == 8 + 16 * ((1 << 50) - 1)
  expect accepted.examined.size == 50
}

test "the size limit is exact" {
  file = doubling_pairs(3)
  expect measure(pair_schema, file, Limits { ..no_limits, max_size: 120 }) == (3, 120)
  expect measure(pair_schema, file, Limits { ..no_limits, max_size: 119 }) fails Refused {
    slots: [1],
    problem: :past_max_size(119),
  }

  expect measure(pair_schema, file, Limits { ..no_limits, max_size: 0 }) fails Refused {
    slots: [],
    problem: :past_max_size(0),
  }
}

test "a size that would overflow is too large for even the highest limit" {
  expect measure(pair_schema, doubling_pairs(59)) == (59, Int.max_value() - 7)
  expect measure(pair_schema, doubling_pairs(each(60, 61, 64, 65, 128, 1000))) fails Refused {
    problem: :past_max_size(_),
    ..,
  }
}

test "depth follows the longest path, even if a shorter one got there first" {
  var built = Builder {}
  shared_pair = built.table(1, [built.table(1, [0, 0]), 0])
  file = built.with_root(built.table(1, [shared_pair, built.table(1, [0, shared_pair])]))
  expect measure(pair_schema, file, Limits { ..no_limits, max_depth: 4 }) == (4, 8 + 6 * 16)
  expect measure(pair_schema, file, Limits { ..no_limits, max_depth: 3 }) fails Refused {
    slots: [1, 1],
    problem: :past_max_depth(3),
  }
}

test "an object that passes both limits is rejected for its size" {
  limits = Limits { max_size: 8 + 16, max_depth: 1 }
  expect measure(pair_schema, doubling_pairs(2), limits) fails Refused {
    slots: [0],
    problem: :past_max_size(24),
  }
}

test "a long chain doesn't use up the stack" {
  var built = Builder {}, below = u32(0)
  for _ in 0..200_000 { below = built.table(1, [0, below]) }
  expect measure(pair_schema, built.with_root(below)) == (200_000, 8 + 16 * 200_000)
}

test "a cycle is refused" {
  var single = Builder {}
  expect measure(pair_schema, single.with_root(single.table(1, [0, single.next()]))) fails Refused {
    slots: [1],
    problem: :cycle(0),
  }

  var built = Builder {}
  first = built.table(1, [0, built.next() + 16])
  _ = built.table(1, [first, 0])
  expect measure(pair_schema, built.with_root(built.table(1, [first, 0]))) fails Refused {
    slots: [0, 1, 0],
    problem: :cycle(1),
  }
}

test "an offset back to an object of the wrong kind is rejected for its tag" {
  var built = Builder {}
  file = built.with_root(built.table(1, [built.next()]))
  expect measure(`table A = 1 { name: string } root A`, file) fails Refused {
    slots: [0],
    problem: :defect(:wrong_tag(_)),
  }
}

const two_lists = `table A = 1 { a: [B], b: [C] } table B = 2 {} table C = 3 {} root A`

test "an object that passed as one type is examined again as another" {
  var built = Builder {}
  list = built.list([built.table(2, [])])
  expect measure(two_lists, built.with_root(built.table(1, [list, list]))) fails Refused {
    slots: [1, 0],
    problem: :defect(:wrong_tag(_)),
  }
}

test "an object may be shared as two types that it really has" {
  var built = Builder {}
  empty = built.list([])
  schema = schema_of(two_lists)
  file = built.with_root(built.table(1, [empty, empty]))
  accepted = check(schema, file, no_limits)
  expect accepted.expanded_size == 8 + 16 + 8 + 8
  expect accepted.examined.map(ref => ref.at) == [empty, empty, 16] and accepted.object_count == 2
}

test "a list that holds itself is a cycle, though its type changes at each level" {
  var built = Builder {}
  file = built.with_root(built.table(1, [built.list([built.next()])]))
  limits = Limits { ..no_limits, max_depth: each(2, 3, 100) }
  expect measure(`table A = 1 { a: [[[string]]] } root A`, file, limits) fails Refused {
    slots: [0, 0],
    problem: :cycle(1),
  }
}

test "a cycle is found where it closes, even if that's at a list of another type" {
  var built = Builder {}
  folder = built.table(1, [built.next() + 16, 0])
  list = built.list([folder])
  schema = `table Folder = 1 { files: [File]?, folders: [Folder]? } table File = 2 {} root Folder`
  expect measure(schema, built.with_root(built.table(1, [0, list]))) fails Refused {
    slots: [1, 0, 0],
    problem: :cycle(1),
  }
}

test "what can't be reached isn't checked or counted" {
  var built = Builder {}
  _ = built.table(1, [built.next(), 0xffff_ffff])
  expect measure(pair_schema, built.with_root(built.table(1, [0, 0]))) == (1, 24)
}

const two_strings = `table A = 1 { a: string, b: string } root A`

test "an object inside another is refused, whichever is reached first" {
  var built = Builder {}
  outer = built.string(concat(["S", [0, 0, 0, 1, 0, 0, 0], "x"]))
  inner = outer + 8
  expect measure(two_strings, built.with_root(built.table(1, [inner, inner]))) == (2, 42)
  expect measure(two_strings, built.with_root(built.table(1, [outer, inner]))) fails Refused {
    slots: [1],
    problem: :overlap(8),
  }

  expect measure(two_strings, built.with_root(built.table(1, [inner, outer]))) fails Refused {
    slots: [1],
    problem: :overlap(16),
  }
}

test "an object that runs one byte into its parent is refused" {
  var built = Builder {}
  text = built.string("abc")
  var file = built.with_root(built.table(1, [text, text]))
  expect measure(two_strings, file) == (2, 46)
  file[text + 4] += 1
  expect measure(two_strings, file) fails Refused { slots: [0], problem: :overlap(19) }

  // A limit isn't blamed, since raising it wouldn't help.
  limits = Limits { max_size: 8 + 16, max_depth: 1 }
  expect measure(two_strings, file, limits) fails Refused { slots: [0], problem: :overlap(19) }
}

const grown_pair = `table Pair = 1 { +left: Pair?, +right: Pair?, +on: bool } root Pair`

test "what follows a short table is no part of it" {
  var built = Builder {}
  root = built.table(1, List.filled(each(0..=2), u32(0)))
  expect measure(grown_pair, built.with_root(root)) == (1, 25)

  // As offsets, these would make a cycle, and the last isn't a bool.
  for _ in 0..3 { built.bytes.put_le32(root) }
  expect measure(grown_pair, built.with_root(root)) == (1, 25)
}

test "each table has its own length, and one may start where a short one ends" {
  var built = Builder {}
  empty = built.table(1, [])
  file = built.with_root(built.table(1, [built.table(1, [empty]), empty]))
  expect measure(grown_pair, file) == (3, 8 + 4 * 17)
}

test "missing fields count toward the size limit" {
  var built = Builder {}
  empty = built.table(1, [])
  file = built.with_root(built.table(1, [empty, empty]))
  expect measure(grown_pair, file, Limits { ..no_limits, max_size: 59 }) == (2, 59)
  expect measure(grown_pair, file, Limits { ..no_limits, max_size: 58 }) fails Refused {
    slots: [1],
    problem: :past_max_size(58),
  }

  expect measure(grown_pair, file, Limits { ..no_limits, max_size: 41 }) fails Refused {
    slots: [0],
    problem: :past_max_size(41),
  }

  expect measure(grown_pair, file, Limits { ..no_limits, max_size: 24 }) fails Refused {
    slots: [],
    problem: :past_max_size(24),
  }
}

test "an added field that's stored is checked like any other" {
  var built = Builder {}
  expect measure(grown_pair, built.with_root(built.table(1, [built.next()]))) fails Refused {
    slots: [0],
    problem: :cycle(0),
  }

  bad_bool = built.with_root(built.object('T', 1, [0, 0, 0, 0, 0, 0, 0, 0, 2]))
  expect measure(grown_pair, bad_bool) fails Refused {
    slots: [],
    problem: :defect(:not_bool(2, 2)),
  }
}
