// The register of sherds.
import ../../share/sherd { percent }
import ../../src/sherds
import ./layout { Field, Shell }

view SherdsScreen() at "/sherds" in Shell {
  live rows = await Server.sherds.list()

  <h1>"Sherds"</h1>
  <form
    on.submit={
      await Server.sherds.register(form)
      form.reset()
    }
  >
    <Field label="Sherd number" name="number" inputmode="numeric" required/>
    <Field label="Rim (%)" name="rim" inputmode="decimal" required/>
    <button class="primary">"Register"</button>
  </form>
  <ul class="list">
    for row in @rows key row.number { <li>"{row.number}: {percent(row.rim)}"</li> }
  </ul>
}
