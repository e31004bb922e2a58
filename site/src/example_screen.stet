// The made-up restaurant, which anyone may look at.
import widgets/tabs
import ../../share/example
import ../../share/trial { Change }
import ./evening { Evening }
import ./layout { Heading, Layout }
import ./workbench { Workbench }

table Showing | label: Str {
  evening     | "The evening"
  what_if     | "What if"
}

view ExampleScreen(edit showing: Showing = :evening) at "/example" in Layout {
  live plan = example.plan()
  var trying: List<Change> = []

  <title>"An example evening"</title>
  <main class="flow">
    <Heading
      title="An example evening"
      subtitle="A made-up restaurant, with eight courses and forty guests."
    >
      <a class="button" href="/">"Go to your own plan"</a>
    </Heading>
    <tabs.Tabs
      id="example"
      aria-label="Example"
      items={Showing.all}
      selected={@showing}
      on.select={@showing = value}
    >
      view label(tab) { {tab.label} }
    </tabs.Tabs>
    <tabs.Panel id="example" class="stack">
      match @showing {
        :evening => <Evening plan={@plan} is_saved={false}/>
        :what_if => <Workbench saved={@plan} changes={edit @trying}/>
      }
    </tabs.Panel>
  </main>
}
