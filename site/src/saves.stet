// What is saved of a hearing, and which saves can be reopened.
import json { Json }
import ./court/hearing { Move }

// A save holds only moves, and a strike names its answer by line. So this goes up whenever the same
// moves would give other lines, kinds of answer or rulings. edition.tests watches for that.
pub const current_edition = 1

// Why a save can't be reopened.
pub type Obstacle = other_edition | unreadable

// Saves from before there were editions have none. An obstacle is found on reading, and isn't
// saved.
pub data Progress {
  edition: Int? = none,
  has_begun: Bool = false,
  moves: List<Move> = [],
  obstacle: Obstacle? = none,
}

pub Progress is Json { skip obstacle }

pub const fresh_start = Progress { edition: current_edition }

// As much as can be read of any edition's save, whose moves may be unknown to this one.
data Cover { edition: Int? = none, moves: json.RawJson? = none }
Cover is Json

// Of a save that can't be reopened, this gives just the obstacle, so there is nothing to replay.
pub fn read_save(text: Str) -> Progress {
  // Only this edition's saves are reopened, and those just as they were saved.
  claim if json.try_decode<Cover>(text)?.edition == current_edition
      and json.try_decode<Progress>(text) is some(saved) {
    result == saved
  } else {
    not result.has_begun and result.moves.is_empty()
  }

  unreadable = Progress { obstacle: :unreadable }
  cover = json.try_decode<Cover>(text) else return unreadable
  if cover.edition == current_edition { return json.try_decode<Progress>(text) else unreadable }
  if has_no_moves(cover) { fresh_start } else { Progress { obstacle: :other_edition } }
}

// A later edition might keep its moves under another name.
fn has_no_moves(cover: Cover) -> Bool {
  moves = cover.moves else return cover.edition is none
  json.try_decode<List<Move>>(moves.text())?.is_empty() == true
}

pub type Step = begin(wants_cross: Bool) | play(Move)

// Cross-examination is saved as the hearing's first move. A page from before there was any then
// refuses the save, where it would have skipped a new field and replayed a different hearing.
pub fn Progress.add(edit self, step: Step) {
  // No step costs a move to a hearing that can be reopened, even if another tab has begun it. Nor
  // does such a hearing gain cross-examination.
  claim if old @obstacle is none {
    @edition == old @edition
      and @obstacle is none
      and @moves == match step {
        :play(move) => old @moves + [move]
        :begin(true) if not old @has_begun and old @moves.is_empty() => [Move.allow_cross]
        :begin(_) => old @moves
      }
  }

  claim if step is :begin(_) { @has_begun and @obstacle is none }
  claim if step is :begin(wants_cross) and old @obstacle is not none {
    @edition == current_edition
      and if wants_cross { @moves == [Move.allow_cross] } else { @moves.is_empty() }
  }

  match step {
    :begin(wants_cross) => {
      if @obstacle is not none { self = fresh_start }
      if wants_cross and not @has_begun and @moves.is_empty() { @moves.push(:allow_cross) }
      @has_begun = true
    }
    :play(move) => @moves.push(move)
  }
}
