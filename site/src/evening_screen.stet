// The first screen.
import ../../src/planning
import ./layout { Heading, Shell }

view EveningScreen() at "/" in Shell {
  live plan = await Server.planning.current()

  <title>"The evening"</title>
  <Heading title="The evening" subtitle="A piece is busy from plating until it's washed."/>
  <a href="/pieces">{@plan.pieces.size.with_noun("piece", "pieces")}</a>
}
