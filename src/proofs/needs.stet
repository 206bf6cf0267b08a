// Why a hand holds a combination just if it meets the needs that are searched for.
part of counting

spec fn Need.is_met(self, game: Game, hand: [Card]) -> Bool {
  rules.times_held(game, hand, @shape, @size) >= @times
}

// The plane has just the hands that meet the need.
spec fn marks_need(plane: Plane, game: Game, sorted: Sorted, need: Need) -> Bool {
  opaque

  every deal: Deal {
    if deal.is_in(game, sorted) {
      has_bit(plane[deal.word], deal.bit) == need.is_met(game, deal.hand)
    }
  }
}

proof fn groups_meet_need(plane: Plane, game: Game, sorted: Sorted, need: Need) {
  require need.fits(game), need.shape is :set | :flush | :suited_set
  require marks_started(
    plane,
    group_links(sorted, need.shape),
    need.size,
    game.hand_size - need.size + 1,
    need.times,
  )
  claim marks_need(plane, game, sorted, need)

  prove every deal: Deal {
    if deal.is_in(game, sorted) {
      has_bit(plane[deal.word], deal.bit) == need.is_met(game, deal.hand)
    }
  } by {
    groups_are_found(game, sorted, deal.word, deal.bit, deal.hand, need)
  }
}

proof fn runs_ignore_order(keys: [Int], others: [Int], ranks: Int, wrap: Wrap, size: Int) {
  require is_permutation(keys, others)
  claim if rules.has_run(keys, ranks, wrap, size) { rules.has_run(others, ranks, wrap, size) }

  permutation_has_same_items(keys, others)
}

proof fn run_meets_need(plane: Plane, game: Game, sorted: Sorted, need: Need, deal: Deal) {
  spec links = if need.shape == :run { sorted.ranks } else { sorted.cards }

  require need.fits(game), need.shape is :run | :suited_run, deal.is_in(game, sorted)
  require marks_true_runs(plane, game, links, need.size)

  claim has_bit(plane[deal.word], deal.bit) == need.is_met(game, deal.hand)

  rules.dealt_cards_are_listed(game, deal.hand)
  keys = keys_for(need.shape, deal.hand)
  line = Line { game, links, word: deal.word, bit: deal.bit, keys: ascending(keys) }
  line_is_marked(plane, line, need.size)
  runs_ignore_order(keys, ascending(keys), game.ranks.size, game.wrap, need.size)
}

proof fn line_is_marked(plane: Plane, line: Line, size: Int) {
  require marks_true_runs(plane, line.game, line.links, size), line.is_valid()
  claim has_bit(plane[line.word], line.bit) == line.has_run(size)
}

proof fn runs_meet_need(plane: Plane, game: Game, sorted: Sorted, need: Need) {
  require need.fits(game), need.shape is :run | :suited_run
  require marks_true_runs(
    plane,
    game,
    if need.shape == :run { sorted.ranks } else { sorted.cards },
    need.size,
  )
  claim marks_need(plane, game, sorted, need)

  prove every deal: Deal {
    if deal.is_in(game, sorted) {
      has_bit(plane[deal.word], deal.bit) == need.is_met(game, deal.hand)
    }
  } by {
    run_meets_need(plane, game, sorted, need, deal)
  }
}

proof fn groups_need_cards(keys: [Int], size: Int) {
  require 1 <= size, lists.is_ascending(keys)
  decreases keys.size
  claim rules.groups(keys, size) * size <= keys.size

  if keys.size > 0 {
    end = keys.find_where(key => key != keys[0]) else keys.size
    rules.first_group(keys, end, size)
    groups_need_cards(keys[end..], size)
  }
}

proof fn run_needs_cards(keys: [Int], ranks: Int, wrap: Wrap, suit: Int, start: Int, size: Int) {
  require 0 <= start < ranks, 1 <= size, rules.has_run_from(keys, ranks, wrap, suit, start, size)
  claim size <= keys.size, size <= ranks

  pigeonhole(
    range_list(start, start + size),
    rank => 256 * suit + (if rank < ranks { rank } else { rank - ranks }),
    keys,
  )
}

proof fn met_needs_are_possible(game: Game, hand: [Card], need: Need) {
  require game.lacks_wild_cards(), game.can_deal(hand), 1 <= need.times, need.is_met(game, hand)
  claim need.is_in_reach(game)

  keys = keys_for(need.shape, hand)
  if need.shape is :run | :suited_run {
    prove every key in keys {
      if rules.has_run_from(keys, game.ranks.size, game.wrap, key / 256, key % 256, need.size) {
        need.size <= keys.size and need.size <= game.ranks.size
      }
    } by {
      run_needs_cards(keys, game.ranks.size, game.wrap, key / 256, key % 256, need.size)
    }
  } else {
    rules.groups_ignore_order(ascending(keys), keys, need.size)
    groups_need_cards(ascending(keys), need.size)
  }
}

// A hand holds the combination just if there are needs, and it meets them all.
spec fn decides(needs: [Need], game: Game, combination: Combination) -> Bool {
  opaque

  every hand: Hand {
    if game.can_deal(hand.cards) {
      rules.holds(game, hand.cards, combination) == meets_all(game, hand.cards, needs)
    }
  }
}

spec fn meets_all(game: Game, hand: [Card], needs: [Need]) -> Bool {
  needs.size > 0 and every need in needs { need.is_met(game, hand) }
}

proof fn needs_decide(game: Game, combination: Combination, needs: [Need], kept: [Need]) {
  require game.lacks_wild_cards(), needs.size == combination.parts.size
  require every at, part in combination.parts {
    needs[at].shape == part.shape
      and needs[at].size == part.size
      and needs[at].times == rules.rivals(combination.parts, part)
  }

  require if every need in needs { need.is_in_reach(game) } {
    (every need in needs { kept.has(need) }) and every need in kept { needs.has(need) }
  } else {
    kept.size == 0
  }

  claim decides(kept, game, combination)

  prove every hand: Hand {
    if game.can_deal(hand.cards) {
      rules.holds(game, hand.cards, combination) == meets_all(game, hand.cards, kept)
    }
  } by {
    prove every need in needs {
      if need.is_met(game, hand.cards) { need.is_in_reach(game) }
    } by {
      met_needs_are_possible(game, hand.cards, need)
    }
  }
}

spec fn needs_at(places: [Int], all: [Need]) -> [Need] {
  places.map(place => all.get(place) else Need { shape: :set, size: 1, times: 0 })
}

proof fn this_hand_is_decided(needs: [Need], game: Game, combination: Combination, hand: Hand) {
  require decides(needs, game, combination), game.can_deal(hand.cards)
  claim rules.holds(game, hand.cards, combination) == meets_all(game, hand.cards, needs)
}

proof fn verdict_is_right(counter: Counter, sorted: Sorted, work: Workspace, at: Int, deal: Deal) {
  spec game = counter.game

  require 0 <= at < game.combinations.size,
    deal.is_in(game, sorted),
    work.met.size == counter.needs.size
  require every place, need in counter.needs { marks_need(work.met[place], game, sorted, need) }

  claim counter.credits(work, at, deal.word, deal.bit)
    == rules.holds(game, deal.hand, game.combinations[at])

  places = counter.needs_by_combination[at]
  needs = needs_at(places, counter.needs)
  this_hand_is_decided(needs, game, game.combinations[at], Hand { cards: deal.hand })
}
