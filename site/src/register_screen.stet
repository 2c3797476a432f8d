// Where the lead registers new sherds.
import widgets/toasts
import ../../share/sherd { SherdNumber }
import ../../src/sherds
import ./layout { Field, Shell }

view RegisterScreen() at "/register" in Shell {
  live next_number = await Server.sherds.next_number()

  // Only this lead's own saves move it on, so that it can't change while they measure a sherd.
  var suggested = @next_number

  <title>"Register sherds"</title>
  <header>
    <hgroup>
      <h1>"Register sherds"</h1>
      <p>"Give each its number, and the share of a full rim that it carries."</p>
    </hgroup>
    <a class="button ghost" href="/sherds">"See the register"</a>
  </header>
  <div class="columns">
    <div><NewSherdForm next_number={@suggested} on.save={@suggested = @next_number}/></div>
    <div><PastedListForm on.save={@suggested = @next_number}/></div>
  </div>
}

view NewSherdForm(next_number: SherdNumber?, on.save) {
  // Sherds come by the bag, so these two carry over to the next one.
  var context = ""
  var tray = ""

  <form
    class="card"
    on.submit={
      // allow(unchecked-edit): this only adds a sherd, and the number is only a suggestion.
      number = await Server.sherds.register(form)
      await on.save()
      form.reset()
      Window.focus("new-rim")
      toasts.show("Sherd {number} is registered.", kind: :success)
    }
  >
    <h2>"One at a time"</h2>
    <div class="field-pair">
      <Field label="Sherd number" name="number" inputmode="numeric" value={next_number} required/>
      <Field
        label="Rim (%)"
        id="new-rim"
        name="rim"
        inputmode="decimal"
        placeholder="0 if it has none"
        required
      />
      <Field label="Found in" name="context" placeholder="Trench or context" value={edit @context}/>
      <Field label="Kept in" name="tray" placeholder="Tray or box" value={edit @tray}/>
    </div>
    <Field label="Description" name="description" placeholder="Fabric, slip, decoration"/>
    <footer><button class="primary">"Register"</button></footer>
  </form>
}

view PastedListForm(on.save) {
  <form
    class="card"
    on.submit={
      count = await Server.sherds.register_list(form)
      await on.save()
      form.reset()
      toasts.show("Registered {count.with_noun("sherd", "sherds")}.", kind: :success)
    }
  >
    <h2>"A whole list"</h2>
    <p class="muted">
      "Paste from a spreadsheet, or type with commas. The columns are number, rim, found in, kept in and description, and the last three are optional. Put straight double quotation marks around a typed cell that has a comma."
    </p>
    <div>
      <label>
        "One sherd to a row"
        <textarea
          name="list"
          class="pasted"
          placeholder="101, 12.5, Pit 4, Tray A, Red slip\n102, 0, Pit 4"
          required
        ></textarea>
      </label>
    </div>
    <footer><button>"Register them all"</button></footer>
  </form>
}
