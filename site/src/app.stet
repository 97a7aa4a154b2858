// A board that tracks contributors' answers to a license change.
import ./state
import ./views/columns { Columns }

view Page() {
  <main class="page">
    <h1>{state.project.title}</h1>
    <Columns/>
  </main>
}
