import ./views/timeline { Timeline }

view Page() {
  <main>
    <h1>"Salmon Feed Pulse Planner"</h1>
    <Timeline/>
  </main>
}
