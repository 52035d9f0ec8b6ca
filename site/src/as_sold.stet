// The proof that an ad raises no flag when it's put in empty space, as it was sold.
import ./flags { Flag, is_true }
import ./items { Item, Part, Piece }
import ./names { is_same_name }
import ./plan { Plan, Spot }
import ./towns { Town }

pub spec fn raises_no_flag(before: Plan, after: Plan) -> Bool {
  every flag: Flag {
    if is_true(after, flag) { is_true(before, flag) }
  }
}

pub spec fn is_as_sold(plan: Plan, ad: Item, spot: Spot) -> Bool {
  plan.has_spot(spot)
    and ad.size == plan.frame(spot).shape
    and (plan.pages[spot.page].is_color or not ad.is_sold_in_color)
    and if ad.section is some(section) { is_same_name(plan.pages[spot.page].section, section) }
}

// Whether the plans differ only in that these towns, which lacked the ad, have it in this slot.
pub spec fn is_placed(before: Plan, after: Plan, id: Int, towns: [Town], spot: Spot) -> Bool {
  after.is_set_up_as(before) and every piece: Piece {
    every town: Town {
      every other: Spot {
        after.prints(piece, town, other)
          == if piece == Piece { item: id } and towns.has(town) {
            other == spot
          } else {
            before.prints(piece, town, other)
          }
      }
    }
  }
}

pub proof fn placing_raises_no_flag(
  before: Plan,
  after: Plan,
  id: Int,
  ad: Item,
  towns: [Town],
  spot: Spot,
) {
  require before.items.get(id) == ad and ad.kind == :ad and is_as_sold(before, ad, spot)
  require every town in towns { ad.towns.has(town) }
  require is_placed(before, after, id, towns, spot)
  claim raises_no_flag(before, after)

  prove every flag: Flag {
    if is_true(after, flag) { is_true(before, flag) }
  } by {
    if flag.item == id and towns.has(flag.town) {
      ad_as_sold_has_no_flag(after, flag, ad, spot)
    } else {
      flags_follow_slots(before, after, flag)
    }
  }
}

proof fn ad_as_sold_has_no_flag(plan: Plan, flag: Flag, ad: Item, spot: Spot) {
  require plan.items.get(flag.item) == ad and ad.kind == :ad and ad.towns.has(flag.town)
  require is_as_sold(plan, ad, spot)
  require every other: Spot {
    plan.prints(Piece { item: flag.item }, flag.town, other) == (other == spot)
  }

  claim not is_true(plan, flag)

  piece = Piece { item: flag.item }
  prove every index, page in plan.pages {
    every at, slot in page.slots {
      (slot.pieces[flag.town] == piece)
        == plan.prints(piece, flag.town, Spot { page: index, slot: at })
    }
  }

  prove every index, page in plan.pages {
    every at, slot in page.slots {
      (slot.pieces[flag.town] == piece) == (index == spot.page and at == spot.slot)
    }
  }

  prove plan.count(piece, flag.town) == 1
}

// An item's flags in an edition depend only on where it runs there.
proof fn flags_follow_slots(before: Plan, after: Plan, flag: Flag) {
  require after.is_set_up_as(before)
  require every part: Part {
    every spot: Spot {
      after.prints(Piece { item: flag.item, part }, flag.town, spot)
        == before.prints(Piece { item: flag.item, part }, flag.town, spot)
    }
  }

  claim is_true(after, flag) == is_true(before, flag)

  runs_alike(before, after, Piece { item: flag.item, part: 0 }, flag.town)
  runs_alike(before, after, Piece { item: flag.item, part: 1 }, flag.town)
  runs_alike(before, after, Piece { item: flag.item, part: 2 }, flag.town)
}

pub proof fn runs_alike(before: Plan, after: Plan, piece: Piece, town: Town) {
  require after.is_set_up_as(before)
  require every spot: Spot {
    after.prints(piece, town, spot) == before.prints(piece, town, spot)
  }

  claim every index, page in before.pages {
    every at, slot in page.slots {
      (after.pages[index].slots[at].pieces[town] == piece) == (slot.pieces[town] == piece)
    }
  }

  claim every index, page in before.pages {
    after.pages[index].count(piece, town) == page.count(piece, town)
  }

  claim every index, page in before.pages {
    after.pages[index].has(piece, town) == page.has(piece, town)
  }

  claim after.count(piece, town) == before.count(piece, town)
  claim after.page_of(piece, town) == before.page_of(piece, town)

  prove every index, page in before.pages {
    every at, slot in page.slots {
      spot = Spot { page: index, slot: at }
      after.prints(piece, town, spot) == (slot.pieces[town] == piece)
        and before.prints(piece, town, spot) == (slot.pieces[town] == piece)
    }
  }
}
