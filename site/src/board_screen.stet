// The first screen: what the user holds now, and what they're waiting to get back.
import icons { Icon }
import ../../src/board
import ../../src/summaries { Summary }
import ./layout { Shell }
import ./new_task_screen { NewTaskLink }
import ./task_card { TaskCard }

view BoardScreen() at "/" in Shell {
  live mine = await Server.board.mine()

  <main class="flow">
    <header>
      <h1>
        match @mine.holding.size {
          0 => "Nobody is waiting on you"
          count => "It's your move on {count.with_noun("task", "tasks")}"
        }
      </h1>
      <NewTaskLink/>
    </header>
    <div class="board">
      <Pile id="holding" title="You hold" summaries={@mine.holding}>
        <Icon name={icons.coffee}/>
        <p>"When someone passes you a task, it lands here."</p>
      </Pile>
      <div class="stack others">
        <Pile id="waiting" title="Waiting to get back" summaries={@mine.waiting}>
          <Icon name={icons.hourglass}/>
          <p>"The tasks that you lead or have passed on wait here while someone else has them."</p>
        </Pile>
        if not @mine.upcoming.is_empty() {
          <Pile id="upcoming" title="Hasn't reached you yet" summaries={@mine.upcoming}/>
        }
      </div>
    </div>
  </main>
}

// The children are drawn if there are no tasks.
view Pile(title: Str, summaries: [Summary], children: view(), ...div) {
  <div class="stack pile" ...>
    <h2>{title} <span class="count">"{summaries.size}"</span></h2>
    for summary in summaries { <TaskCard summary={summary}/> }
    if summaries.is_empty() { <div class="empty">children()</div> }
  </div>
}
