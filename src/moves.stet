// Finds the moves in a drift that the director is warned of. Nothing here affects the drift itself.
import ./drift { Passage }

// A larger move may be what's left of a change of key, once a step of the scale is taken out of it.
const max_small_move = 30

// How far the drift of the passage at a position is from the last one that's known before it.
pub data Move { passage: Size, cents: Int }

spec fn is_move_from(passages: [Passage], earlier: Int, move: Move) -> Bool {
  0 <= earlier < move.passage < passages.size
    and passages[earlier].drift is some(from)
    and passages[move.passage].drift is some(to)
    and move.cents == to - from
    and every between in earlier + 1..move.passage { passages[between].drift is none }
}

pub fn find_large(passages: [Passage]) -> List<Move> {
  // These are all of the moves of more than 30 cents, and no others, each once and in order.
  claim every move: Move {
    every earlier in 0..passages.size {
      if is_move_from(passages, earlier, move) and move.cents.abs() > 30 { result.has(move) }
    }
  }

  claim every move in result {
    move.cents.abs() > 30
      and any earlier in 0..passages.size { is_move_from(passages, earlier, move) }
  }

  claim every at in 1..result.size { result[at - 1].passage < result[at].passage }

  var moves = List<Move>()
  for at, passage in passages {
    to = passage.drift else continue
    from = passages[..at].last_where(it => it.drift is not none)?.drift else continue
    if (to - from).abs() > max_small_move { moves.push(Move { passage: at, cents: to - from }) }
  }

  moves
}
