// Which pieces are still to be placed, and which towns a placement should be for.
import ./items { Item, Piece }
import ./plan { Plan, Spot }
import ./towns { Town, all_towns }

pub fn all_pieces(plan: Plan) -> List<Piece> {
  claim every piece: Piece { result.has(piece) == plan.has_piece(piece) }

  var pieces = List<Piece>()
  for id, item in plan.items {
    invariant every piece: Piece {
      pieces.has(piece) == (plan.has_piece(piece) and not _rest.has(piece.item))
    }

    pieces.append(pieces_of(id, item))
  }

  pieces
}

fn pieces_of(id: Int, item: Item) -> List<Piece> {
  claim every piece: Piece {
    result.has(piece) == (piece.item == id and piece.part < item.parts)
  }

  var pieces = List<Piece>()
  for part in 0..item.parts { pieces.push(Piece { item: id, part }) }

  pieces
}

// The editions that should have this piece, and don't yet.
pub fn towns_lacking(plan: Plan, piece: Piece) -> List<Town> {
  claim every town: Town { result.has(town) == is_owed(plan, piece, town) }

  item = plan.items.get(piece.item) else return []
  all_towns.filter(town => item.must_run_in(town) and plan.count(piece, town) == 0)
}

pub spec fn is_owed(plan: Plan, piece: Piece, town: Town) -> Bool {
  item = plan.items.get(piece.item) else return false
  item.kind != :filler and item.towns.has(town) and plan.count(piece, town) == 0
}

// The towns that the designer most likely means, on putting this piece in this slot. A story or an
// ad goes where it's lacking, and a filler plugs the slot's holes.
pub fn likely_towns(plan: Plan, piece: Piece, spot: Spot) -> List<Town> {
  // It never offers a story or an ad to a town that it isn't for.
  claim if plan.items.get(piece.item) is some(item) and item.kind != :filler {
    every town in result { item.towns.has(town) }
  }

  // While any town lacks it, it goes to just those, so placing it completes it and repeats nothing.
  claim if any town: Town { is_owed(plan, piece, town) } {
    every town: Town { result.has(town) == is_owed(plan, piece, town) }
  }

  item = plan.items.get(piece.item) else return []
  needy = if item.kind == :filler { towns_empty_at(plan, spot) } else { towns_lacking(plan, piece) }
  if needy.is_empty() { all_towns.filter(town => item.may_run_in(town)) } else { needy }
}

fn towns_empty_at(plan: Plan, spot: Spot) -> List<Town> {
  all_towns.filter(town => plan.slot(spot).pieces[town] is none)
}
