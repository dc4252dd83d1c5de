import ./views/canvas { Canvas }

view Page() {
  <main>
    <h1>"Voyages of the Floor Sweeper"</h1>
    <Canvas shown={:sea} style.width="960px"/>
  </main>
}
