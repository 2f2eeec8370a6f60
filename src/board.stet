// What someone holds now, and what they're waiting to get back.
import server/backend { Now, User }
import ./access { own_task }
import ./almanac { Almanac }
import ./days_off { DaysOff }
import ./state { State }
import ./summaries { Summary, is_summary_of, summarize }

// Each of the user's open tasks is in just one of these, with the earliest due date first.
pub data Board {
  holding: List<Summary> = [],
  waiting: List<Summary> = [],
  upcoming: List<Summary> = [],
}

type Pile = holding | waiting | upcoming
data Card { pile: Pile, due: Int, summary: Summary }

export query mine(user: User, db: State, now: Now) -> Board {
  claim succeeds and is_pile(result.holding, :holding, db, user.id, now)
  claim succeeds and is_pile(result.waiting, :waiting, db, user.id, now)
  claim succeeds and is_pile(result.upcoming, :upcoming, db, user.id, now)

  almanac = Almanac(db, user)
  var cards = access.open_ids(db, user).map(id => card_for(db, user, almanac, id, now))
  cards.sort_by(card => card.due)
  board = Board {
    holding: those_in(:holding, cards),
    waiting: those_in(:waiting, cards),
    upcoming: those_in(:upcoming, cards),
  }

  proof dealt_is_pile(board.holding, :holding, cards, db, user.id, now)
  proof dealt_is_pile(board.waiting, :waiting, cards, db, user.id, now)
  proof dealt_is_pile(board.upcoming, :upcoming, cards, db, user.id, now)
  board
}

fn card_for(db: State, user: User, almanac: Almanac, id: Str, now: Moment) -> Card {
  claim if almanac.is_of(db.spells) and pile_of(db, user.id, id) is not none {
    succeeds and result.summary.id == id and is_card_of_saved_task(result, db, user.id, now)
  }

  task = access.task(db, user, id)
  pile: Pile = if task.last_turn().holder == user.id {
    :holding
  } else if task.lead == user.id or task.was_held_or_passed_by(user.id) {
    :waiting
  } else {
    :upcoming
  }

  off = almanac.days_off(db.spells, task)
  summary = summarize(db, user, id, task, off, now)
  prove if almanac.is_of(db.spells) { is_summary_of_saved_task(summary, db, user.id, now) } by {
    unfold is_summary_of_saved_task(summary, db, user.id, now)
  }

  Card { pile, due: task.due, summary }
}

fn those_in(pile: Pile, cards: [Card]) -> List<Summary> {
  claim identical(result, cards.filter(card => card.pile == pile).map(card => card.summary))

  // That `filter` would make one more copy of each card.
  var dealt = List<Summary>()
  for card in cards {
    if card.pile == pile { dealt.push(card.summary) }
  }

  dealt
}

export query holding_count(user: User, db: State) -> Int {
  claim succeeds
    and result == access.open_ids(db, user).count(id => pile_of(db, user.id, id) == :holding)

  holders = access.open_ids(db, user).map(id => copy access.task(db, user, id).last_turn().holder)
  holders.count(holder => holder == user.id)
}

// ## What a board has to show

// Where a task belongs on a person's board, if it's one of theirs and is open.
spec fn pile_of(db: State, person: Str, id: Str) -> Pile? {
  task = try own_task(db, person, id)
  if task.closing is not none { return none }
  if task.turns[task.turns.size - 1].holder == person { return :holding }
  is_owed = task.lead == person
    or any turn in task.turns { turn.holder == person or turn.passed_by == person }
  if is_owed { :waiting } else { :upcoming }
}

// There's a true card for each saved task that belongs here, and for no other. None is there twice,
// and the earliest due date is first.
spec fn is_pile(cards: [Summary], pile: Pile, db: State, person: Str, now: Moment) -> Bool {
  has_no_others = every card in cards {
    pile_of(db, person, card.id) == pile and is_summary_of_saved_task(card, db, person, now)
  }

  misses_none = every id: Text {
    if pile_of(db, person, id) == pile { cards.any(card => card.id == id) }
  }

  is_in_order = every later, card in cards {
    every earlier in 0..later {
      cards[earlier].id != card.id and due_of(db, cards[earlier].id) <= due_of(db, card.id)
    }
  }

  has_no_others and misses_none and is_in_order
}

spec fn due_of(db: State, id: Str) -> Int { db.task(id)?.due else 0 }

spec fn is_card_of_saved_task(card: Card, db: State, person: Str, now: Moment) -> Bool {
  pile_of(db, person, card.summary.id) == card.pile
    and card.due == due_of(db, card.summary.id)
    and is_summary_of_saved_task(card.summary, db, person, now)
}

spec fn is_summary_of_saved_task(summary: Summary, db: State, person: Str, now: Moment) -> Bool {
  opaque

  own_task(db, person, summary.id) is some(task)
    and DaysOff(db.spells, task) returns _
    and is_summary_of(summary, summary.id, task, DaysOff(db.spells, task), now)
}

spec fn are_by_due(cards: [Card]) -> Bool {
  every later, card in cards {
    every earlier in 0..later {
      cards[earlier].summary.id != card.summary.id and cards[earlier].due <= card.due
    }
  }
}

proof fn dealt_is_pile(
  dealt: [Summary],
  pile: Pile,
  cards: [Card],
  db: State,
  person: Str,
  now: Moment,
) {
  require identical(dealt, cards.filter(card => card.pile == pile).map(card => card.summary))
  require are_by_due(cards)
  require every card in cards { is_card_of_saved_task(card, db, person, now) }
  require every id: Text {
    if pile_of(db, person, id) is not none { cards.any(card => card.summary.id == id) }
  }

  claim is_pile(dealt, pile, db, person, now)

  piled = cards.filter(card => card.pile == pile)
  prove are_by_due(piled)
  prove every i, summary in dealt { is_summary_of_saved_task(summary, db, person, now) } by {
    card_has_saved_summary(piled[i], summary, db, person, now)
  }
}

proof fn card_has_saved_summary(card: Card, summary: Summary, db: State, person: Str, now: Moment) {
  require identical(card.summary, summary) and is_card_of_saved_task(card, db, person, now)
  claim is_summary_of_saved_task(summary, db, person, now)
}
