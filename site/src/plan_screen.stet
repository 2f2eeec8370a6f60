// Changing a task's plan. For anyone but its lead the query is refused, and they get the error
// page.
import editing { Draft }
import router
import ../../src/faces
import ../../src/plans
import ../../src/summaries
import ./layout { Shell }
import ./plan_fields { PlanFields }

view PlanScreen(id: Text) at "/tasks/{id}/plan" in Shell {
  live plan = await Server.plans.one(id)
  live summary = await Server.summaries.one(id)
  live colleagues = await Server.faces.colleagues()
  var draft = Draft.of(@plan)

  live on_task = @summary.parts.map(part => part.person)
  live others = @colleagues.filter(person => @on_task.all(it => it.id != person.id))
  live fixed =
    @summary.parts.filter(part => part.turns > 0 or part.person.is_me).map(part => part.person.id)

  <title>"Edit the plan"</title>
  <main class="flow narrow">
    <hgroup>
      <h1>"Edit the plan"</h1>
      <p>"Everyone on the task will see your changes in its history."</p>
    </hgroup>
    <form
      class="stack"
      edits={edit @draft}
      key={id}
      on.submit={
        await Server.plans.update(id, form)
        router.push("/tasks/{id}")
      }
    >
      <PlanFields
        plan={edit @draft}
        start={@summary.start}
        zone={@summary.zone}
        people={@on_task + @others}
        fixed={@fixed}
      />
      <footer>
        <button type="button" on.click={router.push("/tasks/{id}")}>"Cancel"</button>
        <button class="primary">"Save the plan"</button>
      </footer>
    </form>
  </main>
}
