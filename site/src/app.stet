import ./views/plan { Plan }

view Page() {
  <main class="app"><Plan/></main>
}
