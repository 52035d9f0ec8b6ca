// Which pieces are still to be placed, and which towns a placement should be for.
import ./items { Piece }
import ./plan { Plan, Spot }
import ./towns { Town, all_towns }

pub fn all_pieces(plan: Plan) -> List<Piece> {
  plan.items
    .map((id, item) => List.filled_by(item.parts, part => Piece { item: id, part }))
    .flatten()
}

// The editions that should have this piece, and don't yet.
pub fn towns_lacking(plan: Plan, piece: Piece) -> List<Town> {
  item = plan.items.get(piece.item) else return []
  all_towns.filter(town => item.must_run_in(town) and plan.count(piece, town) == 0)
}

// The towns that the designer most likely means, on putting this piece in this slot. A story or an
// ad goes where it's lacking, and a filler plugs the slot's holes.
pub fn likely_towns(plan: Plan, piece: Piece, spot: Spot) -> List<Town> {
  item = plan.items.get(piece.item) else return []
  needy = if item.kind == :filler { towns_empty_at(plan, spot) } else { towns_lacking(plan, piece) }
  if needy.is_empty() { all_towns.filter(town => item.may_run_in(town)) } else { needy }
}

fn towns_empty_at(plan: Plan, spot: Spot) -> List<Town> {
  all_towns.filter(town => plan.slot(spot).pieces[town] is none)
}
