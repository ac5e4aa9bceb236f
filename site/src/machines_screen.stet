// The first screen.
import ./layout { Shell }

view MachinesScreen() at "/" in Shell {
  <main class="flow"><h1>"Machines"</h1></main>
}
