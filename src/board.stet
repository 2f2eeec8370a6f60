// What someone holds now, and what they're waiting to get back.
import server/backend { Now, User }
import ./access { own_task }
import ./model { Task }
import ./state { State }
import ./summaries { Summary, is_summary_of, summarize }

// Each of the user's open tasks is in just one of these, with the earliest due date first.
pub data Board {
  holding: List<Summary> = [],
  waiting: List<Summary> = [],
  upcoming: List<Summary> = [],
}

export query mine(user: User, db: State, now: Now) -> Board {
  claim succeeds and is_pile(result.holding, :holding, db, user.id, now)
  claim succeeds and is_pile(result.waiting, :waiting, db, user.id, now)
  claim succeeds and is_pile(result.upcoming, :upcoming, db, user.id, now)

  tasks = access.open_tasks(db, user).sorted_by(((_, task)) => task.due)
  board = deal(db, user, tasks, now)
  proof dealt_is_pile(board.holding, :holding, tasks, db, user.id, now)
  proof dealt_is_pile(board.waiting, :waiting, tasks, db, user.id, now)
  proof dealt_is_pile(board.upcoming, :upcoming, tasks, db, user.id, now)
  board
}

fn deal(db: State, user: User, tasks: [(Text, Task)], now: Moment) -> Board {
  proved require every item in tasks { item.1.closing is none }
  claim are_cards_of(result.holding, those_in(:holding, tasks, user.id), now)
  claim are_cards_of(result.waiting, those_in(:waiting, tasks, user.id), now)
  claim are_cards_of(result.upcoming, those_in(:upcoming, tasks, user.id), now)

  var board = Board {}
  for done, (id, task) in tasks {
    invariant are_cards_of(board.holding, those_in(:holding, tasks[..done], user.id), now)
    invariant are_cards_of(board.waiting, those_in(:waiting, tasks[..done], user.id), now)
    invariant are_cards_of(board.upcoming, those_in(:upcoming, tasks[..done], user.id), now)

    summary = summarize(db, user, id, task, now)
    if task.last_turn().holder == user.id {
      board.holding.push(summary)
    } else if task.lead == user.id or task.was_held_by(user.id) {
      board.waiting.push(summary)
    } else {
      board.upcoming.push(summary)
    }
  }

  board
}

export query holding_count(user: User, db: State) -> Int {
  claim succeeds and result == those_in(:holding, access.open_tasks(db, user), user.id).size

  access.open_tasks(db, user).count(((_, task)) => task.last_turn().holder == user.id)
}

// ## What a board has to show

type Pile = holding | waiting | upcoming

// Where one of a person's tasks belongs. A closed one is on nobody's board.
spec fn pile_of(task: Task, person: Str) -> Pile? {
  if task.closing is not none { return none }
  if task.turns[task.turns.size - 1].holder == person { return :holding }
  is_owed = task.lead == person or any turn in task.turns { turn.holder == person }
  if is_owed { :waiting } else { :upcoming }
}

// There's a true card for each saved task that belongs here, and for no other. None is there twice,
// and the earliest due date is first.
spec fn is_pile(cards: [Summary], pile: Pile, db: State, person: Str, now: Moment) -> Bool {
  has_no_others = every card in cards {
    own_task(db, person, card.id) is some(task)
      and pile_of(task, person) == pile
      and is_summary_of(card, card.id, task, now)
  }

  misses_none = every id: Text {
    if own_task(db, person, id) is some(task) and pile_of(task, person) == pile {
      cards.any(card => card.id == id)
    }
  }

  is_in_order = every later, card in cards {
    every earlier in 0..later {
      cards[earlier].id != card.id and due_of(db, cards[earlier].id) <= due_of(db, card.id)
    }
  }

  has_no_others and misses_none and is_in_order
}

spec fn due_of(db: State, id: Str) -> Int { db.task(id)?.due else 0 }

spec fn those_in(pile: Pile, tasks: [(Text, Task)], person: Str) -> [(Text, Task)] {
  tasks.filter(it => pile_of(it.1, person) == pile)
}

spec fn are_cards_of(cards: [Summary], tasks: [(Text, Task)], now: Moment) -> Bool {
  cards.size == tasks.size and every i, card in cards {
    card.id == tasks[i].0 and is_summary_of(card, card.id, tasks[i].1, now)
  }
}

spec fn are_by_due(tasks: [(Text, Task)]) -> Bool {
  every later, item in tasks {
    every earlier in 0..later {
      tasks[earlier].0 != item.0 and tasks[earlier].1.due <= item.1.due
    }
  }
}

proof fn dealt_is_pile(
  cards: [Summary],
  pile: Pile,
  tasks: [(Text, Task)],
  db: State,
  person: Str,
  now: Moment,
) {
  require are_cards_of(cards, those_in(pile, tasks, person), now)
  require are_by_due(tasks)
  require every item in tasks {
    own_task(db, person, item.0) is some(own) and identical(own, item.1)
  }

  require every id: Text {
    if own_task(db, person, id) is some(own) and own.closing is none { tasks.any(it => it.0 == id) }
  }

  claim is_pile(cards, pile, db, person, now)

  prove are_by_due(those_in(pile, tasks, person))
}
