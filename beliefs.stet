// Keeps the decoder's belief in each bit, which starts as its scaled total and ends as a guess.

part of min_sum

type Row = [i16; lanes]

// The belief in each bit of a column, turned so that `row` starts at the lane in `turns`. It's
// stored twice over, so that a single load can read it at any other turn.
type Column { row: [i16; 2 * lanes] }

type Beliefs { columns: List<Column>, turns: List<u8> }

simd fn initial_beliefs(graph: Graph, totals: [Int], scale: Scale) -> Beliefs {
  proved require is_laid_out(graph) and totals.size == graph.block_bits()
  proved require scale.fits(0) and every total in totals { scale.fits(total) }
  claim result.start_as(graph, totals) and result.is_whole()
  claim never panics

  var columns = List<Column>()
  columns.reserve(graph.column_count())
  padding = graph.padding()
  for column in 0..graph.column_count() {
    invariant columns.size == column
    invariant every at, each in columns {
      every lane in 0..32 {
        each.row[32 + lane] == each.row[lane]
          and each.row[lane].sign() == first_sign(totals, graph.place(at, lane))
      }
    }

    start = column * graph.width - padding
    var row = [i16(0); lanes]
    if scale.down == 0 and 0 <= start <= totals.size - lanes {
      // These totals fit in `scaling.scaled_width` bits, so nothing wraps.
      for lane in 0..lanes {
        invariant starts_as(row, min(lane, graph.width), graph, totals, column)

        proof shift_keeps_sign(scale, totals[start + lane])
        row[lane] = i16.wrap(totals[start + lane]) <<% (scale.up & 15)
      }
    } else {
      for lane in 0..graph.width {
        row[lane] = if start + lane < 0 {
          i16.max_value()  // Padding is certain to be 0.
        } else {
          scale.apply(totals.get(start + lane) else 0)
        }
      }
    }

    for lane in graph.width..lanes {
      invariant starts_as(row, lane, graph, totals, column)

      row[lane] = row[lane - graph.width]
    }

    var twice = [i16(0); 2 * lanes]
    for lane in 0..lanes { twice[lane] = row[lane] }
    for lane in 0..lanes { twice[lanes + lane] = row[lane] }
    columns.push(Column { row: twice })
  }

  Beliefs { columns, turns: List.filled(columns.size, 0) }
}

// Stores the beliefs in the bits that a layer reaches by an edge, in the order of its checks.
inline fn Beliefs.set(edit self, edge: Edge, belief: Row) {
  proved require @is_whole() and edge.column < @columns.size
  claim @is_whole() and @differ_only_in(old self, [edge])
  claim every lane in 0..32 { @reached(edge, lane) == belief[lane] }

  edit column = @columns[edge.column]
  for lane in 0..lanes { column.row[lane] = belief[lane] }
  for lane in 0..lanes { column.row[lanes + lane] = belief[lane] }
  @turns[edge.column] = u8(edge.shift)
}

simd fn read_guess(beliefs: Beliefs, edit guess: Guess) {
  proved require beliefs.is_whole() and guess.has_columns(beliefs.columns.size)
  claim has_signs(guess, beliefs, beliefs.columns.size)
  claim never panics

  for at, column in beliefs.columns {
    turn = beliefs.turns[at]
    prove every lane in 0..32 {
      beliefs.at(at, lane) == column.row[(lane + 32 - Int(turn)) % 32]
    }

    guess.ones[at] = unturned(masks.bitmask_x32(lane => column.row[lane] < 0), turn)
    guess.unknown[at] = unturned(masks.bitmask_x32(lane => column.row[lane] == 0), turn)
  }
}

// Takes a word that starts at the lane `turn`, and returns one that starts at lane 0.
inline fn unturned(word: u32, turn: u8) -> u32 {
  proved require turn < 32
  claim every lane in 0..32 {
    has_bit32(result, lane) == has_bit32(word, (lane + 32 - Int(turn)) % 32)
  } by bits

  word.rotate_left(turn)
}
