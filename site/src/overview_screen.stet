// The first screen.
import ./layout { Shell }

view OverviewScreen() at "/" in Shell {
  <title>"Overview"</title>
  <main class="flow">
    <h1>"Overview"</h1>
  </main>
}
