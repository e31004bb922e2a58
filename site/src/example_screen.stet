// The made-up restaurant, which anyone may look at.
import ../../share/example
import ./evening { Evening }
import ./layout { Heading, Layout }

view ExampleScreen() at "/example" in Layout {
  live plan = example.plan()

  <title>"An example evening"</title>
  <main class="flow">
    <Heading
      title="An example evening"
      subtitle="A made-up restaurant, with eight courses and forty guests."
    >
      <a class="button" href="/">"Go to your own plan"</a>
    </Heading>
    <Evening plan={@plan} is_saved={false}/>
  </main>
}
