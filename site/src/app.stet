import ./views/chart { Chart }

view Page() {
  <main>
    <h1>"Voyages of the Floor Sweeper"</h1>
    <Chart/>
  </main>
}
