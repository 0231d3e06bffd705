// The platform team's list of features.
import ../../src/features
import ./layout { Field, Shell }

view FeaturesScreen() at "/features" in Shell {
  live listed = await Server.features.list()

  <title>"Features"</title>
  <h1>"Features"</h1>
  <ul class="list">
    for feature in @listed { <li>{feature.wording.name}</li> }
  </ul>
  <form
    on.submit={
      _ = await Server.features.add(form)
      form.reset()
    }
  >
    <Field label="Name" name="name" required/>
    <select name="kind" aria-label="Kind">
      <option value="existing">"We have it"</option>
      <option value="proposed">"We might add it"</option>
    </select>
    <button class="primary">"Add"</button>
  </form>
}
