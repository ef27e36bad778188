// The screens where an engineer adds a dam, and changes or removes one.
import calls
import editing { Draft }
import router
import widgets/dialog
import widgets/toasts
import ../../src/dams { Details }
import ../../src/people
import ./dam_fields { DamFields }
import ./layout { Shell }

view NewDamScreen() at "/dams/new" in Shell {
  live listed = await Server.dams.list()
  live everyone = await Server.people.list()
  var draft = Draft<Details>.blank()

  <title>"Add a dam"</title>
  <h1>"Add a dam"</h1>
  <form
    class="card long-form"
    edits={edit @draft}
    key={1}
    on.submit={
      _ = await Server.dams.add(form)
      toasts.show("The dam has been added.", kind: :success)
      router.push("/dams")
    }
  >
    <DamFields dam={edit @draft} others={@listed} everyone={@everyone}/>
    <footer>
      <button type="button" on.click={router.push("/dams")}>"Cancel"</button>
      <button class="primary">"Add dam"</button>
    </footer>
  </form>
}

view EditDamScreen(id: Text) at "/dams/{id}" in Shell {
  live dam = await Server.dams.one(id)
  live listed = await Server.dams.list()
  live everyone = await Server.people.list()
  live decision = calls.deciding_on(@dam)
  var draft = Draft.of(@dam)

  fn remove() {
    detail = "It leaves every open roll call, and the dams above it will lead to the one below it."
    if not await dialog.confirm(
      "Remove {@dam.name}?",
      detail: detail,
      accept: "Remove",
      is_destructive: true,
    ) {
      return
    }

    await Server.dams.remove(id, @decision.seen)
    router.push("/dams")
  }

  <title>{@dam.name}</title>
  <header class="long-form">
    <h1>{@dam.name}</h1>
    <button class="ghost danger" on.click={await remove()}>"Remove dam"</button>
  </header>
  <form
    class="card long-form"
    edits={edit @draft}
    key={id}
    on.submit={
      await Server.dams.change(id, form)
      toasts.show("The dam has been saved.", kind: :success)
      router.push("/dams")
    }
  >
    <DamFields
      dam={edit @draft}
      others={@listed.filter(other => other.id != id)}
      everyone={@everyone}
    />
    <footer>
      <button type="button" on.click={router.push("/dams")}>"Cancel"</button>
      <button class="primary">"Save"</button>
    </footer>
  </form>
}
