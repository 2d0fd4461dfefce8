import random { Rng }

// Deals numbers in a random order, and each about as often as the others.
pub type Deck { cards: List<Size>, pile: List<Size> = [] }

pub fn Deck.new(take cards: List<Size>) -> Deck { Deck { cards } }

pub spec fn Deck.is_below(self, end: Int) -> Bool {
  (every card in @cards { card < end }) and every card in @pile { card < end }
}

// Returns the numbers in `from..to`.
pub fn numbers(from: Size, to: Size) -> List<Size> {
  require from <= to

  List.filled_by(to - from, at => from + at)
}

// Offers cards until one is accepted, and returns false if none is. A card that's refused stays on
// the pile for next time.
pub fn Deck.deal(edit self, edit rng: Rng, accept: fn(Size) -> Bool) -> Bool {
  for at in reverse 0..@pile.size {
    if accept(@pile[at]) {
      _ = @pile.remove(at)
      return true
    }
  }

  rng.shuffle(edit @cards)
  for at, card in @cards {
    if accept(card) {
      @pile = @cards[at + 1..] + @cards[..at] + @pile
      return true
    }
  }

  false
}
